import test_tabs { css }
import ../helpers/playing { figure, open_night }
import ../helpers/staying {
  invitation, lose, pass_quickly, result, save_week_at_sunday, start_week, summary,
}

with test_tabs

test "just the quick catches needed win the week with 3966" {
  set_time_limit(300s)
  tab = start_week()
  for earlier, (snorer, goal, patience, score) in [
    ("Whiffler", 3, 5, 297), ("Whiffler", 4, 5, 396), ("Rumbler", 4, 4, 396),
    ("Rumbler", 5, 4, 495), ("Foghorn", 5, 3, 495), ("Foghorn", 6, 3, 594), ("Foghorn", 7, 2, 693),
  ] {
    if earlier > 0 { tab.click("Next night") }
    expect tab.texts(css(".lead"))
      == ["Tonight he's a {snorer}. You need {goal} catches, and {patience} false alarms wake him."]
    pass_quickly(tab, earlier + 1)
    expect figure(tab, "score") == "{score}"
  }

  expect summary(tab) == [
    "You won the week!", "Total: 3966", "That includes 600 for 3 candles left.", "A new best!",
    "Your best: 3966", "Monday 1 3 297 Passed", "Tuesday 2 4 396 Passed",
    "Wednesday 3 4 396 Passed", "Thursday 4 5 495 Passed", "Friday 5 5 495 Passed",
    "Saturday 6 6 594 Passed", "Sunday 7 7 693 Passed",
  ]
  expect result(tab) == "You passed Sunday, and 693 goes on your total. That wins the week!"
  expect tab.count(css(".confetti ~ .building")) == 1
  expect figure(tab, "total") == "3966" and not tab.is_visible("Next night")

  tab.reload()
  expect invitation(tab) == ["Stay a week", "Your best: 3966"]
  for label in ["Stay a week", "Give up the week", "Give up"] { tab.click(label) }
  expect invitation(tab) == ["Stay a week", "Your best: 3966"]
}

test "a lost week can be my best, but a tie or a lower total isn't a new one" {
  set_time_limit(180s)
  tab = open_night()
  expect invitation(tab) == ["Stay a week"]
  for (passes_monday, announcement) in [
    (true, "Total: 297 A new best! Your best: 297"),
    (true, "Total: 297 Your best: 297"),
    (false, "Total: 0 Your best: 297"),
  ] {
    tab.visit("/?night=1")
    tab.click("Stay a week")
    if passes_monday {
      pass_quickly(tab, 1)
      tab.click("Next night")
    }

    lose(tab)
    expect tab.texts(css(".outcome > *")).join(" ") == "The week is lost {announcement}"
    expect result(tab).ends_with("That was your last candle.") and tab.count(css(".confetti")) == 0
    tab.click("Another night")
    expect invitation(tab) == ["Stay a week", "Your best: 297"] and figure(tab, "day") == ""
  }
}

test "the longest week is won on its last candle, and its summary fits the panel" {
  set_time_limit(120s)
  tab = open_night()
  save_week_at_sunday(tab)
  tab.visit("/")
  pass_quickly(tab, 7)
  expect summary(tab)[..8] == [
    "You won the week!", "Total: 4160", "That includes 200 for 1 candle left.", "A new best!",
    "Your best: 4160", "Monday 9998 0 0 Left", "Monday 9999 3 0 Failed", "Monday 1 9 891 Passed",
  ]
  expect tab.count(css(".summary tbody tr")) == 9
  for width in [1280, 390] {
    tab.resize(width, 760)
    expect tab.bounding_box(css(".summary table")).width <= tab.bounding_box(css(".summary")).width
    expect not tab.overflows_horizontally(css("html"))
  }
}
