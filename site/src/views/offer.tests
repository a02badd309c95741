import test_tabs { BrowserTab, css }
import ../helpers/playing { open_address, skip_to_dawn }
import ../helpers/staying {
  catch_quickly, fail_at_once, invitation, left_notice, notices, reach_tuesday, standing,
  start_week, tuesday,
}

with test_tabs

const link = "/?week=3&beat=500"
const dared = "Night no. 3, Monday, 3 catches, 3, 0, 500 to beat"

const warning =
  "You're on Tuesday of a week already, with a total of 277. Taking the dare ends that week."

fn accept(tab: BrowserTab) {
  for label in ["Take the dare", "Give up"] { tab.click(label) }
}

test "a dare leaves my week as it was, until I say yes" {
  set_time_limit(120s)
  tab = reach_tuesday()
  before = tab.stored(:local, "week")
  tab.visit(link)
  for label in ["Take the dare", "Keep going"] { tab.click(label) }
  tab.reload()
  expect tab.texts(css(".eyebrow, .lead"))
    == ["Night no. 3", "You've been dared to a week from night 3, with 500 to beat."]
  expect notices(tab) == [warning] and not tab.is_visible("Lights out")
  tab.click("Back to the week")
  expect standing(tab) == tuesday and tab.address() == "/"
  expect before is not none and tab.stored(:local, "week") == before

  // The dare that I passed over doesn't come back.
  for label in ["Give up the week", "Give up"] { tab.click(label) }
  expect invitation(tab) == ["Stay a week"]
}

test "taking a dare gives up my week, which sets no best, and other tabs follow" {
  set_time_limit(120s)
  first = reach_tuesday()
  second = open_address(link)
  second.click("Take the dare")
  expect second.has_text(css("dialog"), "Its total of 277 won't count toward your best.")
  second.click("Give up")
  expect standing(first) == dared and standing(second) == dared
  second.reload()
  expect standing(second) == dared and second.stored(:local, "best") is none
}

test "opening a dare doesn't upset a night in another tab, but either choice leaves it" {
  set_time_limit(180s)
  first = reach_tuesday()
  diary = first.stored(:local, "diary")
  catch_quickly(first, 2, 4)
  second = open_address(link)
  expect notices(first).is_empty()
  expect notices(second) == ["{warning} Either choice fails the night that you've begun."]
  if each(false, true) {
    accept(second)
    skip_to_dawn(first)
    expect standing(second) == dared and standing(first).ends_with("3, 0, 500 to beat")
  } else {
    second.click("Back to the week")
    skip_to_dawn(first)
    expect standing(second) == "Night no. 3, Tuesday, 4 catches, 2, 277"
    expect notices(second) == [left_notice(2)]
  }

  expect first.stored(:local, "diary") == diary
}

test "a week that's lost by leaving it for a dare still sets my best" {
  set_time_limit(120s)
  tab = reach_tuesday()
  for _ in 0..2 {
    fail_at_once(tab)
    tab.click("Next night")
  }

  tab.click("Lights out")
  tab.visit(link)
  tab.click("Take the dare")
  expect tab.has_text(css("dialog"), "Leaving its night loses it, with a total of 277.")
  tab.click("Give up")
  expect standing(tab) == dared
  for label in ["Give up the week", "Give up"] { tab.click(label) }
  expect invitation(tab) == ["Stay a week", "Your best: 277"]
}

test "opening my dare's link again is no way to replay a night of that week" {
  set_time_limit(120s)
  tab = open_address(link)
  tab.visit(link)
  expect standing(tab) == dared
  tab.click("Lights out")
  if each(false, true) { skip_to_dawn(tab) }
  tab.visit(link)
  expect not tab.is_visible("Lights out")
  tab.click("Back to the week")
  expect standing(tab) == "Night no. 4, Monday, 3 catches, 2, 0, 500 to beat"
}

test "an answer to an old question doesn't swap a week that has moved on for the dare" {
  set_time_limit(120s)
  first = start_week()
  was_mid_night = each(false, true)
  if was_mid_night { first.click("Lights out") }
  second = open_address(link)
  second.click("Take the dare")
  if was_mid_night { skip_to_dawn(first) } else { first.click("Lights out") }
  second.click("Give up")
  expect notices(first).is_empty()
  if not was_mid_night { skip_to_dawn(first) }
  second.click("Back to the week")
  expect standing(second) == "Night no. 2, Monday, 3 catches, 2, 0"
}

test "once my week has ended elsewhere, a dare needs no question" {
  first = start_week()
  second = open_address("/?week=3")
  for label in ["Give up the week", "Give up"] { first.click(label) }
  expect second.texts(css(".lead")) == ["You've been dared to a week from night 3."]
  expect notices(second).is_empty() and not second.is_visible("Back to the week")
  second.click("Take the dare")
  expect standing(second) == "Night no. 3, Monday, 3 catches, 3, 0"
}
