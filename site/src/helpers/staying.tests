// Steps for the tests that stay a week.
import test_tabs { BrowserTab, css, wait }
import ./playing { figure, open_night, skip_to_dawn }

// The first changes of nights 1 to 7, which begin 4.5 s apart.
const orders: List<List<Text>> = [
  ["stove", "alarm clock", "curtains"],
  ["gramophone", "stove", "top hat", "mirror"],
  ["nightstand", "stove", "lantern", "dress form"],
  ["stove", "cello", "quilt", "top hat", "lamp"],
  ["bathtub", "portrait", "seascape", "rubber duck", "armchair"],
  ["basin", "dresser", "teddy bear", "gramophone", "wardrobe", "vase"],
  ["top hat", "bathtub", "fern", "birdcage", "alarm clock", "teapot", "dresser"],
]

pub fn start_week(number: Int = 1) -> BrowserTab {
  tab = open_night(number)
  tab.set_frame_rate(4)
  tab.click("Stay a week")
  tab
}

// The night's number, the day, the goal, the candles, the total and any total to beat.
pub fn standing(tab: BrowserTab) -> Text {
  figures = ["day", "goal", "candles", "total"].map(name => figure(tab, name))
  dared = tab.texts(css("#target")).map(target => "{target} to beat")
  (tab.texts(css(".eyebrow")) + figures + dared).join(", ")
}

pub fn result(tab: BrowserTab) -> Text { tab.texts(css(".result")).join(" and ") }

// Puts the lights out, and catches the first changes for 99 each.
pub fn catch_quickly(tab: BrowserTab, number: Int, count: Int) {
  tab.click("Lights out")
  for earlier, label in orders[number - 1][..count] {
    wait(if earlier == 0 { 1500ms } else { 4500ms })
    tab.press_in(label, "enter")
  }
}

pub fn pass_quickly(tab: BrowserTab, number: Int) {
  catch_quickly(tab, number, orders[number - 1].size)
  skip_to_dawn(tab)
}

pub fn fail_at_once(tab: BrowserTab) {
  tab.click("Lights out")
  skip_to_dawn(tab)
}

pub fn lose(tab: BrowserTab) {
  for _ in 0..2 {
    fail_at_once(tab)
    tab.click("Next night")
  }

  fail_at_once(tab)
}

// Passes night 1 for 277, with catches that earn 90, 93 and 94, and stops at its dawn.
pub fn pass_monday(tab: BrowserTab) {
  tab.click("Lights out")
  for (pause, label) in [(10s, "stove"), (2s, "alarm clock"), (3s, "curtains")] {
    wait(pause)
    tab.press_in(label, "enter")
  }

  skip_to_dawn(tab)
}

// The summary's announcement, and then its rows.
pub fn summary(tab: BrowserTab) -> List<Text> {
  tab.texts(css(".outcome :is(h2, p), .summary tbody tr"))
}

// How the summary compares the total with a dare.
pub fn verdict(tab: BrowserTab) -> List<Text> { tab.texts(css(".margin")) }

// What's beside "Stay a week".
pub fn invitation(tab: BrowserTab) -> List<Text> { tab.texts(css(".invitation > *")) }

pub fn notices(tab: BrowserTab) -> List<Text> { tab.texts(css(".notice")) }

pub fn left_notice(number: Int) -> Text {
  "You left night {number} before dawn, so you failed it. A candle went out."
}

// The standing after `reach_tuesday`.
pub const tuesday = "Night no. 2, Tuesday, 4 catches, 3, 277"

pub fn reach_tuesday() -> BrowserTab {
  tab = start_week()
  pass_monday(tab)
  tab.click("Next night")
  tab
}

// This also notices if a week that's been saved stops being read. It began on night 9998.
pub fn save_week_at_sunday(tab: BrowserTab, target: Int? = none) {
  tab.store(
    :local,
    "week",
    concat([
      `{"nights":[{"day":"monday","number":9998,"catches":0,"score":0,"outcome":"left"},`,
      `{"day":"monday","number":9999,"catches":3,"score":0,"outcome":"woke_him"},`,
      `{"day":"monday","number":1,"catches":9,"score":891,"outcome":"passed"},`,
      `{"day":"tuesday","number":2,"catches":4,"score":396,"outcome":"passed"},`,
      `{"day":"wednesday","number":3,"catches":4,"score":396,"outcome":"passed"},`,
      `{"day":"thursday","number":4,"catches":5,"score":495,"outcome":"passed"},`,
      `{"day":"friday","number":5,"catches":5,"score":495,"outcome":"passed"},`,
      `{"day":"saturday","number":6,"catches":6,"score":594,"outcome":"passed"}],`,
      `"number":7,"to_beat":0`,
      if target is some(figure) { ",\"target\":{figure}}" } else { "}" },
    ]).utf8(),
  )
}
