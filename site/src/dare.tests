// Opening a link to a week.
import test_tabs { BrowserTab, css, open_tab }
import ./helpers/playing { figure, open_address }
import ./helpers/staying {
  fail_at_once, invitation, lose, pass_quickly, reach_tuesday, standing, summary, tuesday, verdict,
}

with test_tabs

// Passes Monday for 297, comes back in another tab, and fails three nights.
fn play_for_297(beat: Int) -> BrowserTab {
  first = open_address("/?week=1&beat={beat}")
  expect standing(first) == "Night no. 1, Monday, 3 catches, 3, 0, {beat} to beat"
  expect first.has_text(css(".lead"), "Whiffler")
  pass_quickly(first, 1)
  expect standing(first) == "Night no. 1, Monday, 3 catches, 3, 297, {beat} to beat"
  first.close()

  tab = open_address("/")
  expect standing(tab) == "Night no. 2, Tuesday, 4 catches, 3, 297, {beat} to beat"
  lose(tab)
  tab
}

test "a dare's week is kept like any other, and its summary compares my total with the dare" {
  set_time_limit(180s)
  (beat, comparison) = each(
    (277, "You beat the dare by 20!"),
    (297, "You tied the dare."),
    (3966, "You fell short of the dare by 3669."),
  )
  tab = play_for_297(beat)
  expect summary(tab)[..6] == [
    "The week is lost",
    "Total: 297",
    comparison,
    "A new best!",
    "Your best: 297",
    "Monday 1 3 297 Passed",
  ]
}

test "0 is a total to beat, and the dare ends with its week" {
  set_time_limit(120s)
  tab = open_address("/?week=9999&beat=0")
  expect standing(tab) == "Night no. 9999, Monday, 3 catches, 3, 0, 0 to beat"
  fail_at_once(tab)
  tab.click("Next night")
  expect standing(tab) == "Night no. 1, Monday, 3 catches, 2, 0, 0 to beat"
  fail_at_once(tab)
  tab.click("Next night")
  fail_at_once(tab)
  expect verdict(tab) == ["You tied the dare."]
  for label in ["Another night", "Stay a week"] { tab.click(label) }
  expect standing(tab).ends_with("Monday, 3 catches, 3, 0")
}

test "without a proper figure, the week has nothing to beat" {
  set_time_limit(120s)
  tab = open_address("/?week=5" + each("", "&beat=-1", "&beat=10000", "&beat=lots"))
  expect standing(tab) == "Night no. 5, Monday, 3 catches, 3, 0" and not tab.is_visible("To beat")
  lose(tab)
  expect summary(tab)[..4]
    == ["The week is lost", "Total: 0", "Your best: 0", "Monday 5 0 0 Failed"]
}

test "a week takes any number that a night's link does" {
  number = each(0, -3, Int.max_value())
  tab = open_tab("/?week={number}&beat=9999")
  expect standing(tab) == "Night no. {number}, Monday, 3 catches, 3, 0, 9999 to beat"
  expect tab.is_visible("To beat") and tab.is_focused("Lights out")
}

test "an address with a night, or with a week that's no number, gives a single night" {
  address = each("/?week=abc&beat=277", "/?night=6&week=1&beat=277", "/?night=soon&week=1")
  tab = open_tab(address)
  expect invitation(tab) == ["Stay a week"] and tab.stored(:local, "week") is none
  if address.contains("night=6") { expect tab.texts(css(".eyebrow")) == ["Night no. 6"] }
  tab.click("Stay a week")
  expect standing(tab).ends_with("Monday, 3 catches, 3, 0")
}

test "a week that's no number resumes my own, as the plain address does" {
  set_time_limit(120s)
  tab = reach_tuesday()
  tab.visit("/?week=abc&beat=500")
  expect standing(tab) == tuesday
}

test "a dare follows a finished week, and giving it up leaves my best and nothing to beat" {
  set_time_limit(180s)
  tab = play_for_297(277)
  tab.visit("/?week=3&beat=500")
  expect standing(tab) == "Night no. 3, Monday, 3 catches, 3, 0, 500 to beat"
  for label in ["Give up the week", "Give up"] { tab.click(label) }
  tab.reload()
  expect invitation(tab) == ["Stay a week", "Your best: 297"]
  tab.click("Stay a week")
  expect standing(tab).ends_with("Monday, 3 catches, 3, 0")
}

test "reloading during a dare's night is leaving, and doesn't start the week again" {
  tab = open_address("/?week=1&beat=277")
  tab.click("Lights out")
  expect figure(tab, "target") == "277"
  tab.reload()
  expect standing(tab) == "Night no. 2, Monday, 3 catches, 2, 0, 277 to beat"
}

test "a dare can be played when nothing can be saved" {
  set_time_limit(120s)
  tab = open_address("/")
  tab.set_storage_full(true)
  tab.visit("/?week=1&beat=277")
  lose(tab)
  expect verdict(tab) == ["You fell short of the dare by 277."]
}
