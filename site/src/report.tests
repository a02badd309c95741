import test_tabs { BrowserTab, css, wait }
import ./helpers/playing { catch_four, chart, in_chart, skip_to_dawn, start_night }

with test_tabs

fn style_of(tab: BrowserTab, target: Str) -> Text { tab.attribute(target, "style") else "" }

test "dawn compares the detection times by size and by floor" {
  set_time_limit(120s)
  tab = catch_four()
  expect tab.texts(css(".verdict"))
    == ["4 of 9 caught You watched until 11:40 pm, with no false alarms."]
  expect chart(tab, "size") == ["Large 8.0 s 2/2", "Medium – 0/1", "Small 4.8 s 2/2"]
  expect chart(tab, "floor") == ["Attic 2.0 s 1/1", "Upstairs 6.8 s 2/3", "Downstairs 10.0 s 1/1"]

  // The large ones took 10 and 6 of the night's 96 seconds.
  expect style_of(tab, in_chart("size", "li:first-child .bar")).contains("8.3%")
  expect style_of(tab, in_chart("size", ".dot[title='10.0 s']")).contains("10.4%")
  expect style_of(tab, in_chart("size", ".dot[title='6.0 s']")).contains("6.3%")
  expect tab.count(in_chart("size", ".dot")) == 4 and tab.count(in_chart("size", ".bar")) == 2

  // The curtains changed more, but they were caught. So did the round window, but it hadn't begun.
  expect tab.has_text(css(".biggest-miss"), "The basin turned from green to yellow.")
}

test "a night with no catches has no averages" {
  set_time_limit(120s)
  tab = start_night()
  tab.press_in("cat", "enter")
  wait(37s)
  skip_to_dawn(tab)
  expect tab.texts(css(".verdict"))
    == ["0 of 9 caught You watched until 1:05 am, with 1 false alarm."]
  expect chart(tab, "size") == ["Large – 0/3", "Medium – 0/3", "Small – 0/3"]
  expect tab.has_text(css(".biggest-miss"), "The curtains drew themselves shut.")
}

test "catching all nine brings the dawn at once" {
  set_time_limit(120s)
  tab = start_night()
  wait(37s)
  for label in ["stove", "alarm clock", "curtains", "basin", "top hat"] { tab.click(label) }
  for label in ["seascape", "round window", "cake", "cello"] { tab.click(label) }
  expect tab.texts(css(".verdict"))
    == ["9 of 9 caught All of them by 1:05 am, with no false alarms!"]
  expect tab.count(css(".biggest-miss")) == 0
}

test "dawn says so if the sleeper was woken" {
  tab = start_night()
  wait(3s)
  for label in ["cat", "fern", "vase", "lamp", "towel"] { tab.click(label) }
  expect tab.texts(css(".verdict")) == ["0 of 9 caught Your false alarms woke him at 10:15 pm."]
}

test "the table lists every change, with the quickest catch first" {
  set_time_limit(120s)
  tab = catch_four()
  expect tab.texts(css(".ledger tbody tr")) == [
    "The top hat shrank. Small Attic 11:30 pm 2.0 s 98",
    "The curtains drew themselves shut. Large Bedroom 10:45 pm 6.0 s 94",
    "The alarm clock turned from yellow to red. Small Bedroom 10:22 pm 7.5 s 93",
    "The stove went out. Large Kitchen 10:00 pm 10.0 s 90",
    "The basin turned from green to yellow. Medium Bathroom 11:07 pm Missed 0",
    "The seascape gained a ship. Medium Parlor 11:52 pm Not begun 0",
    "The round window crept to the left. Medium Attic 12:15 am Not begun 0",
    "The cake shrank. Small Kitchen 12:37 am Not begun 0",
    "The cello lost its bow. Large Attic 1:00 am Not begun 0",
  ]

  clock = ["first", "last"].map(
    which => css("tbody tr:nth-child(3) .thumbnail:{which}-child polygon:nth-of-type(5)")
  )
  expect tab.attribute(clock[0], "fill") == "#f5c84cff"
  expect tab.attribute(clock[1], "fill") == "#e85d55ff"
}

// This also notices if a link stops leading to the night that it used to.
test "night 2027's figures are those that were worked out by hand" {
  set_time_limit(120s)
  tab = start_night(2027)

  // The clicks come at 5, 8, 9, 12, 20, 24, 29 and 40 seconds. The slippers begin at 36.
  for (pause, label) in [
    (5s, "armchair"), (3s, "bathtub"), (1s, "slippers"), (3s, "lantern"), (8s, "portrait"),
    (4s, "pan rack"), (5s, "vase"), (11s, "telescope"),
  ] {
    wait(pause)
    tab.click(label)
  }

  skip_to_dawn(tab)
  expect tab.texts(css(".verdict"))
    == ["7 of 9 caught You watched until 1:20 am, with 1 false alarm."]
  expect chart(tab, "size") == ["Large 7.2 s 3/3", "Medium 4.0 s 2/3", "Small 7.0 s 2/3"]
  expect chart(tab, "floor") == ["Attic 8.0 s 2/3", "Upstairs 5.0 s 2/3", "Downstairs 5.8 s 3/3"]
  expect tab.has_text(css(".biggest-miss"), "The slippers crept to the right.")
  expect tab.texts(css(".mark text"))
    == ["5.0 s", "3.5 s", "3.0 s", "6.5 s", "11.0 s", "1.5 s", "13.0 s", "Missed", "Missed"]
  expect tab.texts(css(".ledger tbody tr")) == [
    "The pan rack turned from purple to yellow. Medium Kitchen 11:52 pm 1.5 s 99",
    "The lantern went out. Small Attic 10:45 pm 3.0 s 97",
    "The bathtub lost its bubbles. Large Bathroom 10:22 pm 3.5 s 97",
    "The armchair lost its arms. Large Parlor 10:00 pm 5.0 s 95",
    "The portrait lost its beard. Medium Bedroom 11:07 pm 6.5 s 94",
    "The vase grew. Small Parlor 11:30 pm 11.0 s 89",
    "The telescope grew. Large Attic 12:15 am 13.0 s 87",
    "The gramophone turned from blue to red. Medium Attic 12:37 am Missed 0",
    "The slippers crept to the right. Small Bedroom 1:00 am Missed 0",
  ]
}
