// Coming back to a week.
import test_tabs { open_tab, wait }
import ./helpers/playing { figure, open_night, skip_to_dawn, tallies }
import ./helpers/staying {
  catch_quickly, fail_at_once, invitation, left_notice, notices, pass_monday, reach_tuesday,
  standing, start_week, summary, tuesday,
}

with test_tabs

test "a reload or the plain address resumes the week at dusk" {
  set_time_limit(120s)
  tab = start_week()
  tab.reload()
  expect standing(tab) == "Night no. 1, Monday, 3 catches, 3, 0"
  pass_monday(tab)
  if each(false, true) { tab.click("Next night") }
  tab.reload()
  expect standing(tab) == tuesday and tab.is_focused("Lights out") and notices(tab).is_empty()
  tab.close()
  expect standing(open_tab("/")) == tuesday
}

test "leaving a night fails it, and can lose the week" {
  set_time_limit(180s)
  tab = reach_tuesday()
  catch_quickly(tab, 2, 3)
  skip_to_dawn(tab)
  tab.click("Next night")

  catch_quickly(tab, 3, 1)
  wait(3500ms)
  for _ in 0..2 {
    tab.reload()
    expect standing(tab) == "Night no. 4, Tuesday, 4 catches, 1, 277"
    expect notices(tab) == [left_notice(3)]
  }

  tab.click("Lights out")
  expect notices(tab).is_empty()
  last = each("Failed", "Left")
  if last == "Left" {
    tab.reload()
    expect notices(tab) == [left_notice(4)] and not tab.is_visible("Lights out")
  } else {
    skip_to_dawn(tab)
    expect tab.is_visible("Last 3 nights")
  }

  expect standing(tab) == "Night no. 4, Tuesday, 4 catches, 0, 277"
  expect summary(tab) == [
    "The week is lost", "Total: 277", "A new best!", "Your best: 277", "Monday 1 3 277 Passed",
    "Tuesday 2 3 297 Failed", "Tuesday 3 0 0 Left", "Tuesday 4 0 0 {last}",
  ]
  if each(false, true) { tab.reload() } else { tab.click("Another night") }
  expect invitation(tab) == ["Stay a week", "Your best: 277"]
}

test "a week that was saved in mid-night keeps its earlier best apart from its total to beat" {
  set_time_limit(120s)
  tab = open_night()
  tab.store(:local, "best", `{"total":500}`)
  tab.store(
    :local,
    "week",
    concat([
      `{"nights":[{"day":"monday","number":1,"catches":3,"score":277,"outcome":"passed"}],`,
      `"number":2,"ticket":7,"to_beat":500,"target":300}`,
    ]).utf8(),
  )
  tab.visit("/")
  expect standing(tab) == "Night no. 3, Tuesday, 4 catches, 2, 277, 300 to beat"
  expect notices(tab) == [left_notice(2)] and tab.is_visible("Lights out")

  fail_at_once(tab)
  tab.click("Next night")
  fail_at_once(tab)
  expect summary(tab) == [
    "The week is lost", "Total: 277", "You fell short of the dare by 23.", "Your best: 500",
    "Monday 1 3 277 Passed", "Tuesday 2 0 0 Left", "Tuesday 3 0 0 Failed", "Tuesday 4 0 0 Failed",
  ]
}

test "closing the page is leaving, even in a pause, and a link doesn't escape it" {
  set_time_limit(120s)
  tab = start_week()
  for label in ["Lights out", "Pause"] { tab.click(label) }
  tab.close()
  address = each("/", "/?night=1")
  later = open_tab(address)
  if address != "/" { later.click("Back to the week") }
  expect standing(later) == "Night no. 2, Monday, 3 catches, 2, 0"
  expect notices(later) == [left_notice(1)] and later.stored(:local, "diary") is none
}

test "a link gives a single night, which leaves the week as it was" {
  set_time_limit(120s)
  tab = reach_tuesday()
  before = tab.stored(:local, "week")
  tab.visit("/?night=6")
  expect invitation(tab) == ["Back to the week"] and figure(tab, "day") == ""
  for label in ["Foghorn", "Lights out"] { tab.click(label) }
  wait(1s)
  tab.press_in("basin", "enter")
  expect tallies(tab) == ["1 of 9 caught", "0 of 5 false alarms"]
  match each("reload", "finish", "go on") {
    "reload" => tab.reload()
    "finish" => skip_to_dawn(tab)
    else => {
      skip_to_dawn(tab)
      tab.click("Another night")
    }
  }

  tab.click("Back to the week")
  expect standing(tab) == tuesday and tab.address() == "/"
  expect before is not none and tab.stored(:local, "week") == before
}

test "a damaged week is dropped, and the best total stays" {
  set_time_limit(120s)
  tab = start_week()
  fail_at_once(tab)
  saved = tab.stored(:local, "week") else panic("the week wasn't saved")
  tab.store(:local, "best", `{"total":500}`)
  tab.store(
    :local,
    "week",
    each("scribbles", "\{}", saved[..20], saved.replace("monday", "friday")),
  )
  tab.reload()
  expect invitation(tab) == ["Stay a week", "Your best: 500"]
  tab.click("Stay a week")
  tab.reload()
  expect standing(tab).ends_with("Monday, 3 catches, 3, 0")
}

test "if nothing can be saved, a week lasts until the page closes" {
  set_time_limit(120s)
  tab = open_night()

  // However late the storage fills up, a reload mustn't offer a night that's been played.
  fills_before = each("Stay a week", "Lights out", "Skip to dawn")
  for label in ["Stay a week", "Lights out", "Pause", "Skip to dawn", "Next night"] {
    if label == fills_before { tab.set_storage_full(true) }
    tab.click(label)
  }

  expect standing(tab) == "Night no. 2, Monday, 3 catches, 2, 0"
  expect notices(tab) == ["Nothing can be saved, so this week lasts until the page closes."]
  fail_at_once(tab)
  tab.click("Next night")
  fail_at_once(tab)
  expect summary(tab)[..3] == ["The week is lost", "Total: 0", "Your best: 0"]
  tab.reload()
  expect invitation(tab) == ["Stay a week"]
}

test "a week is saved again once there's room" {
  tab = start_week()
  tab.set_storage_full(true)
  tab.click("Lights out")
  tab.set_storage_full(false)
  skip_to_dawn(tab)
  expect notices(tab).is_empty()
  tab.reload()
  expect standing(tab) == "Night no. 2, Monday, 3 catches, 2, 0"
}

test "no other night is shown on the way back to a week" {
  tab = start_week()
  always(() => not tab.is_visible("Back to the week"), () => tab.reload())
  expect standing(tab) == "Night no. 1, Monday, 3 catches, 3, 0"
}
