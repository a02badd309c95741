import test_tabs { BrowserTab, css, open_blank_tab, wait }
import ./helpers/playing { figure, number_in, open_night, skip_to_dawn, tallies }
import ./helpers/staying {
  catch_quickly, fail_at_once, invitation, pass_monday, pass_quickly, reach_tuesday, result,
  standing, start_week, tuesday,
}

with test_tabs

fn briefing(tab: BrowserTab) -> Text { tab.texts(css(".lead"))[0] }

test "passing moves on a day, and too few catches snuff a candle" {
  set_time_limit(120s)
  tab = start_week()
  expect standing(tab) == "Night no. 1, Monday, 3 catches, 3, 0"
  expect briefing(tab)
    == "Tonight he's a Whiffler. You need 3 catches, and 5 false alarms wake him."
  expect not tab.is_visible("Foghorn") and tab.is_focused("Lights out")
  pass_monday(tab)
  expect result(tab) == "You passed Monday, and 277 goes on your total. Next is Tuesday."
  expect standing(tab) == "Night no. 1, Monday, 3 catches, 3, 277"
  tab.click("Next night")

  catch_quickly(tab, 2, 3)
  expect standing(tab) == "Night no. 2, Tuesday, 4 catches, 3, 277"
  expect tab.count(css(".reached")) == 0
  skip_to_dawn(tab)
  expect figure(tab, "score") == "297" and tab.is_visible("Last 2 nights")
  expect result(tab)
    == "You failed, with 3 of the 4 catches needed. A candle went out, and it's Tuesday again."
  expect standing(tab) == "Night no. 2, Tuesday, 4 catches, 2, 277"
  expect tab.count(css(".flame")) == 2
  tab.click("Next night")
  expect standing(tab) == "Night no. 3, Tuesday, 4 catches, 2, 277"
}

test "waking him fails a night that had reached its goal" {
  set_time_limit(180s)
  (is_reduced, snorer, gape) = each((false, "Rumbler", 6.5), (true, "Whiffler", 4.4))
  tab = open_blank_tab()
  if is_reduced { tab.set_reduced_motion(true) }
  tab.set_frame_rate(4)
  tab.visit("/?night=1")
  for label in ["Mute", "Foghorn", "Stay a week"] { tab.click(label) }
  for number in 1..=2 {
    pass_quickly(tab, number)
    tab.click("Next night")
  }

  expect briefing(tab)
    == "Tonight he's a {snorer}. You need 4 catches, and 4 false alarms wake him."
  catch_quickly(tab, 3, 4)
  expect tab.count(css(".reached")) == 1

  // At 17.75 s, the breath is just past its peak.
  wait(2750ms)
  expect (number_in(tab, css(".mouth"), "ry") - gape).abs() < 0.3
  for label in ["cat", "wardrobe", "fern"] { tab.press_in(label, "enter") }
  expect tallies(tab) == ["4 of 9 caught", "3 of 4 false alarms"]
  tab.press_in("teapot", "enter")
  expect figure(tab, "score") == "296"
  expect result(tab)
    == "You failed, because you woke him. A candle went out, and it's Wednesday again."
  tab.click("Next night")
  expect standing(tab) == "Night no. 4, Wednesday, 4 catches, 2, 693"
  expect briefing(tab).starts_with("Tonight he's a {snorer}.")
}

test "after night 9999, or a number that's out of range, comes night 1" {
  set_time_limit(120s)
  number = each(9999, -3, Int.max_value())
  tab = start_week(number)
  expect standing(tab) == "Night no. {number}, Monday, 3 catches, 3, 0"
  fail_at_once(tab)
  tab.click("Next night")
  expect standing(tab) == "Night no. 1, Monday, 3 catches, 2, 0"
}

test "giving up asks first, and sets no best" {
  set_time_limit(120s)
  tab = reach_tuesday()
  for label in ["Give up the week", "Keep going"] { tab.click(label) }
  tab.click("Give up the week")
  tab.press("escape")
  tab.reload()
  expect standing(tab) == tuesday

  for label in ["Give up the week", "Give up"] { tab.click(label) }
  expect invitation(tab) == ["Stay a week"]
  tab.reload()
  expect invitation(tab) == ["Stay a week"]
}

test "a single night after the week has the snorer that I chose, and five false alarms" {
  set_time_limit(120s)
  tab = open_night()
  for label in ["Foghorn", "Stay a week"] { tab.click(label) }
  for number in 1..=2 {
    pass_quickly(tab, number)
    expect not tab.is_visible("Give up the week")
    tab.click("Next night")
  }

  for label in ["Give up the week", "Give up"] { tab.click(label) }
  expect tab.texts(css("[aria-pressed=true]")) == ["Foghorn"]
  tab.click("Lights out")
  expect tallies(tab) == ["0 of 9 caught", "0 of 5 false alarms"]
}

test "random play doesn't break a week" {
  set_time_limit(180s)
  tab = start_week()
  tab.run_random_steps(40)
}
