// Plays nights other than the first, and on a device that asks for less motion.
import test_tabs { css, wait }
import ./deal { deal }
import ./helpers/playing { chart, night_number, skip_to_dawn, start_night }

with test_tabs

// This also notices if a link stops leading to the night that it used to.
test "night 2027's figures are those that were worked out by hand" {
  set_time_limit(120s)
  tab = start_night(2027)

  // The clicks come at 5, 8, 9, 12, 20, 24, 29 and 40 seconds. The slippers begin at 36.
  for (pause, label) in [
    (5s, "armchair"), (3s, "bathtub"), (1s, "slippers"), (3s, "lantern"), (8s, "portrait"),
    (4s, "pan rack"), (5s, "vase"), (11s, "telescope"),
  ] {
    wait(pause)
    tab.click(label)
  }

  skip_to_dawn(tab)
  expect tab.texts(css(".verdict"))
    == ["7 of 9 caught You watched until 1:20 am, with 1 false alarm."]
  expect chart(tab, "size") == ["Large 7.2 s 3/3", "Medium 4.0 s 2/3", "Small 7.0 s 2/3"]
  expect chart(tab, "floor") == ["Attic 8.0 s 2/3", "Upstairs 5.0 s 2/3", "Downstairs 5.8 s 3/3"]
  expect tab.has_text(css(".biggest-miss"), "The slippers crept to the right.")
  expect tab.texts(css(".mark text"))
    == ["5.0 s", "3.5 s", "3.0 s", "6.5 s", "11.0 s", "1.5 s", "13.0 s", "Missed", "Missed"]
  expect tab.texts(css(".ledger tbody tr")) == [
    "The pan rack turned from purple to yellow. Medium Kitchen 11:52 pm 1.5 s 99",
    "The lantern went out. Small Attic 10:45 pm 3.0 s 97",
    "The bathtub lost its bubbles. Large Bathroom 10:22 pm 3.5 s 97",
    "The armchair lost its arms. Large Parlor 10:00 pm 5.0 s 95",
    "The portrait lost its beard. Medium Bedroom 11:07 pm 6.5 s 94",
    "The vase grew. Small Parlor 11:30 pm 11.0 s 89",
    "The telescope grew. Large Attic 12:15 am 13.0 s 87",
    "The gramophone turned from blue to red. Medium Attic 12:37 am Missed 0",
    "The slippers crept to the right. Small Bedroom 1:00 am Missed 0",
  ]
}

// Asking for a box moves this to Chromium, which won't click something that's covered.
test "under a foghorn, every change of a second night can be clicked, and goes in the diary" {
  set_time_limit(120s)
  tab = start_night(81)
  expect tab.bounding_box(css(".stage")).y == 0.0

  // That's long enough to miss one change.
  wait(1s)
  skip_to_dawn(tab)
  tab.click("Another night")
  tab.click("Foghorn")
  tab.click("Lights out")
  wait(37_800ms)
  for change in deal(night_number(tab)).changes { tab.click(Furnishing.all[change.item].label) }
  expect tab.texts(css(".verdict .figure")) == ["9 of 9 caught"]
  tab.click("Last 2 nights")
  for by in ["size", "floor"] {
    expect chart(tab, by).map(row => Text(row[row.size - 4..])).sorted() == [" 3/3", " 3/3", " 3/4"]
  }
}
