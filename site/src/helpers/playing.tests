// Steps for the page's tests. By default they play night 1, whose changes begin at these times:
//
//      0.0 s  stove         large   downstairs  went out
//      4.5 s  alarm clock   small   upstairs    turned from yellow to red
//      9.0 s  curtains      large   upstairs    drew themselves shut
//     13.5 s  basin         medium  upstairs    turned from green to yellow
//     18.0 s  top hat       small   attic       shrank
//     22.5 s  seascape      medium  downstairs  gained a ship
//     27.0 s  round window  medium  attic       crept to the left
//     31.5 s  cake          small   downstairs  shrank
//     36.0 s  cello         large   attic       lost its bow
import test_tabs { BrowserTab, css, open_blank_tab, open_tab, wait }

// Sound would move a test to Chromium, which is slower than the simulated browser.
pub fn open_address(address: Str) -> BrowserTab {
  tab = open_tab(address)
  if tab.is_visible("Mute") { tab.click("Mute") }
  tab.set_frame_rate(5)
  tab
}

pub fn open_night(number: Int = 1) -> BrowserTab { open_address("/?night={number}") }

// A small phone, on which the panel has to be scrolled.
pub fn open_on_phone(number: Int = 1) -> BrowserTab {
  tab = open_blank_tab()
  tab.add_touch_screen()
  tab.resize(375, 620)
  tab.set_frame_rate(5)
  tab.visit("/?night={number}")
  tab
}

// The phone whose first screen has to show the controls and the figures.
pub fn open_on_tall_phone() -> BrowserTab {
  tab = open_on_phone()
  tab.resize(390, 760)
  tab
}

pub fn start_night(number: Int = 1) -> BrowserTab {
  tab = open_night(number)
  tab.click("Lights out")
  tab
}

// Puts the lights out by key, which leaves the pointer alone. The house is at rest every four
// seconds.
pub fn play_until(time: Duration, tab: BrowserTab) -> BrowserTab {
  tab.press_in("Lights out", "enter")
  wait(time)
  tab
}

pub fn piece(label: Str, inside: Str = "") -> Text { css(".piece[aria-label='{label}'] {inside}") }

pub fn night_number(tab: BrowserTab) -> Int {
  tab.texts(css(".eyebrow"))[0].strip_prefix("Night no. ")?.to_int() else panic("it has no number")
}

// What the panel gives as the "score", say.
pub fn figure(tab: BrowserTab, name: Str) -> Text { tab.texts(css("dd#{name}")).join(" and ") }

// What the panel says at night of the catches, and of the false alarms.
pub fn tallies(tab: BrowserTab) -> List<Text> { tab.texts(css(".panel h3")) }

// Part of dawn's chart by "size" or by "floor".
pub fn in_chart(by: Str, inside: Str) -> Text { css("figure[aria-label$='{by}'] {inside}") }

// That chart's rows, such as "Large 10.0 s 1/2".
pub fn chart(tab: BrowserTab, by: Str) -> List<Text> { tab.texts(in_chart(by, "li")) }

pub fn number_in(tab: BrowserTab, target: Str, attribute: Str) -> F64 {
  tab.attribute(target, attribute)?.to_float() else panic("the attribute isn't a number")
}

// Where the round window's left edge is. It creeps from -15 to -165.
pub fn window_edge(tab: BrowserTab) -> F64 {
  number_in(tab, piece("round window", inside: "rect"), "x")
}

// The color of the alarm clock's case. It turns from yellow, #f5c84cff, to red, #e85d55ff.
pub fn clock_color(tab: BrowserTab) -> Text? {
  tab.attribute(piece("alarm clock", inside: "polygon:nth-of-type(5)"), "fill")
}

pub fn skip_to_dawn(tab: BrowserTab) {
  tab.click("Pause")
  tab.click("Skip to dawn")
}

// Catches the stove after 10 s, the alarm clock after 7.5 s, the curtains after 6 s and the top hat
// after 2 s, and misses the basin. The night ends at 20 s, before the other four begin.
pub fn catch_four() -> BrowserTab {
  tab = start_night()
  for (pause, label) in [(10s, "stove"), (2s, "alarm clock"), (3s, "curtains"), (5s, "top hat")] {
    wait(pause)
    tab.click(label)
  }

  skip_to_dawn(tab)
  tab
}
