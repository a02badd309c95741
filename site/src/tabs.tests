// One week, in several tabs at once.
import json
import test_tabs { BrowserTab, open_tab }
import ./helpers/playing { open_night, skip_to_dawn }
import ./helpers/staying {
  catch_quickly, fail_at_once, invitation, left_notice, notices, reach_tuesday, result, standing,
  start_week, summary,
}
import ./week { Week }

with test_tabs

const behind = "This tab has fallen behind your week."
const waiting = "{behind} Going back now would leave the night that another tab has begun."
const overtaken = "{behind} What you catch here no longer counts."

fn open_plain() -> BrowserTab {
  tab = open_tab("/")
  tab.set_frame_rate(4)
  tab
}

test "a second tab can't play the night that the first has begun, and catches up at dawn" {
  set_time_limit(120s)
  first = reach_tuesday()
  second = open_plain()
  catch_quickly(first, 2, 4)
  expect notices(second) == [waiting] and second.is_visible("Back to the week")
  expect not second.is_visible("Lights out") and not second.is_visible("Give up the week")
  skip_to_dawn(first)
  first.click("Next night")
  for tab in [first, second] {
    expect standing(tab) == "Night no. 3, Wednesday, 4 catches, 3, 673"
    expect notices(tab).is_empty() and tab.is_visible("Lights out")
  }
}

test "taking up the week in another tab is leaving, however the first tab's night ends" {
  set_time_limit(180s)
  first = reach_tuesday()
  diary = first.stored(:local, "diary")
  catch_quickly(first, 2, 4)
  second = open_plain()
  expect notices(first) == [overtaken]
  ending = each("skip", "wake", "go back", "reload")
  match ending {
    "skip" => skip_to_dawn(first)
    "wake" => for label in ["cat", "wardrobe", "fern", "teapot", "trunk"] {
      first.press_in(label, "enter")
    }
    "go back" => first.click("Back to the week")
    else => first.reload()
  }

  if ending is "skip" | "wake" {
    expect first.is_visible("Every change") and not first.is_visible("Next night")
    expect result(first) == "" and notices(first) == [overtaken]
    first.click("Back to the week")
  }

  for tab in [first, second] {
    expect standing(tab) == "Night no. 3, Tuesday, 4 catches, 2, 277"
    expect notices(tab) == [left_notice(2)]
  }

  expect first.stored(:local, "diary") == diary
}

test "a tab that waits at dawn doesn't disturb the next night, until it's told to go back" {
  set_time_limit(120s)
  first = start_week()
  fail_at_once(first)
  second = open_plain()
  second.click("Lights out")
  expect notices(first) == [waiting] and not first.is_visible("Next night")
  expect notices(second).is_empty()
  first.click("Back to the week")
  expect standing(first) == "Night no. 3, Monday, 3 catches, 1, 0"
  expect notices(second) == [overtaken]
}

test "a single night can be played beside a week's night, and neither upsets the other" {
  set_time_limit(120s)
  first = start_week()
  catch_quickly(first, 1, 3)
  second = open_night(6)
  fail_at_once(second)
  second.click("Another night")
  fail_at_once(second)
  skip_to_dawn(first)
  expect standing(first) == "Night no. 1, Monday, 3 catches, 3, 297"
  expect first.is_visible("Last 3 nights")
}

test "a tab that's overtaken on the last candle goes back to the summary" {
  set_time_limit(120s)
  first = start_week()
  for _ in 0..2 {
    fail_at_once(first)
    first.click("Next night")
  }

  first.click("Lights out")
  second = open_plain()
  first.click("Back to the week")
  for tab in [first, second] { expect summary(tab).last() == "Monday 3 0 0 Left" }
}

test "a night from a week that was given up can't count for a new one that's just like it" {
  set_time_limit(120s)
  first = start_week()
  catch_quickly(first, 1, 3)
  second = open_plain()
  for label in ["Give up the week", "Give up"] { second.click(label) }
  second.visit("/?night=1")
  for label in ["Stay a week", "Lights out"] { second.click(label) }
  skip_to_dawn(first)
  skip_to_dawn(second)
  expect standing(second) == "Night no. 1, Monday, 3 catches, 2, 0"
}

test "when one tab gives up the week, another at dusk lets it go too" {
  first = start_week()
  second = open_plain()
  for label in ["Give up the week", "Give up"] { first.click(label) }
  expect invitation(second) == ["Stay a week"]
}

test "an answer to an old question doesn't give up a week that has moved on" {
  set_time_limit(120s)
  first = start_week()
  second = open_plain()
  second.click("Give up the week")
  first.click("Lights out")
  has_ended = each(false, true)
  if has_ended { skip_to_dawn(first) }
  second.click("Give up")
  if not has_ended { skip_to_dawn(first) }
  expect standing(second) == "Night no. 2, Monday, 3 catches, 2, 0"
}

// A tab that's frozen hears nothing of the others.
test "a tab that doesn't know that it's behind can't alter the week" {
  set_time_limit(120s)
  var elsewhere = Week(1, 0)
  elsewhere.put_lights_out(7)
  if each(false, true) { elsewhere.leave() }
  saved = json.encode(elsewhere)

  (known, unaware): (List<Text>, List<Text>) = each(
    ([], ["Stay a week"]),
    (["Stay a week"], ["Lights out"]),
    (["Stay a week"], ["Give up the week", "Give up"]),
    (["Stay a week", "Lights out"], ["Pause", "Skip to dawn"]),
  )
  tab = open_night()
  for label in known { tab.click(label) }
  tab.store(:local, "week", saved, is_heard: false)
  for label in unaware { tab.click(label) }
  expect tab.stored(:local, "week") == saved and tab.stored(:local, "diary") is none
  expect not tab.is_visible("Pause")
  expect tab.is_visible("Back to the week")
    or standing(tab) == "Night no. 2, Monday, 3 catches, 2, 0"
}
