import test_tabs { BrowserTab, becomes_true, css, wait }
import ./helpers/playing {
  catch_four, clock_color, number_in, piece, skip_to_dawn, start_night, window_edge,
}

with test_tabs

fn at_dawn() -> BrowserTab {
  tab = start_night()
  wait(1s)
  skip_to_dawn(tab)
  tab
}

fn hour(tab: BrowserTab) -> Text { tab.texts(css(".hour"))[0] }

test "the slider shows any moment of the night, with the house at rest" {
  tab = at_dawn()
  expect hour(tab) == "6:00 am" and window_edge(tab) == -165.0
  tab.type("Time of night", "51000")
  expect hour(tab) == "2:15 am" and window_edge(tab) == -90.0
  expect tab.attribute(piece("cat"), "transform")
    == "matrix(1.0000 0.0000 0.0000 1.0000 0.0000 0.0000)"
  tab.type("Time of night", "0")
  expect window_edge(tab) == -15.0 and clock_color(tab) == "#f5c84cff"
}

test "the night replays by itself at dawn, and again on request, in one second" {
  tab = at_dawn()
  tab.set_frame_rate(20)
  expect becomes_true(2s, () => hour(tab) == "10:00 pm")
  expect becomes_true(2s, () => hour(tab) == "6:00 am")

  tab.click("The night in a second")
  wait(550ms)
  expect hour(tab) == "10:00 pm"
  wait(1s)
  expect hour(tab).starts_with("5:")
  wait(150ms)
  expect hour(tab) == "6:00 am"
}

test "moving the slider stops a replay, or one that's about to begin" {
  tab = at_dawn()
  wait(each(500ms, 2600ms))
  tab.type("Time of night", "12000")
  wait(4s)
  expect hour(tab) == "11:00 pm"
}

test "the next dawn starts at the end of the slider" {
  tab = at_dawn()
  tab.type("Time of night", "12000")
  tab.click("Another night")
  tab.click("Lights out")
  skip_to_dawn(tab)
  expect hour(tab) == "6:00 am"
}

test "each change is marked where it happened, with the time that it took to catch" {
  set_time_limit(120s)
  tab = catch_four()
  tab.click(piece("cello"))
  expect tab.texts(css(".mark text")) == [
    "10.0 s", "7.5 s", "6.0 s", "Missed", "2.0 s", "Not begun", "Not begun", "Not begun",
    "Not begun",
  ]

  // The round window's frame covers all of its journey.
  expect number_in(tab, css(".not-begun .frame[x='-170']"), "width") == 230.0
  tab.click("Marks")
  expect tab.count(css(".mark")) == 0
}
