import test_tabs { BrowserTab, css, role, wait }
import ./deal { deal }
import ./furnishings { Furnishing }
import ./helpers/playing { catch_four, chart, night_number, skip_to_dawn, start_night }

with test_tabs

test "nights are added up, even from two tabs that play at once" {
  set_time_limit(120s)
  other = start_night()
  wait(2s)
  other.click("stove")
  tab = catch_four()
  expect tab.count(role(:tab)) == 0
  skip_to_dawn(other)

  expect chart(other, "size") == ["Large 2.0 s 1/2", "Medium – 0/1", "Small – 0/2"]
  for either in [tab, other] {
    either.click("Last 2 nights")
    expect chart(either, "size") == ["Large 6.0 s 3/4", "Medium – 0/2", "Small 4.8 s 2/4"]
  }
}

test "only the latest ten nights are kept" {
  set_time_limit(120s)
  tab = start_night()
  wait(2s)
  tab.click("stove")
  for _ in 0..10 {
    skip_to_dawn(tab)
    tab.reload()
    tab.click("Lights out")
    wait(1s)
  }

  skip_to_dawn(tab)
  tab.click("Last 10 nights")
  expect chart(tab, "size") == ["Large – 0/10", "Medium – 0/0", "Small – 0/0"]
}

// Works each control in turn, and looks at the browser's storage after each.
fn expect_diary_kept(tab: BrowserTab, controls: [Str]) {
  before = tab.stored(:local, "diary")
  expect before is not none
  for control in controls {
    tab.click(control)
    wait(300ms)
    expect tab.stored(:local, "diary") == before
  }
}

test "from one dawn to the next, no control changes the saved nights" {
  set_time_limit(120s)
  tab = start_night()
  wait(1s)
  skip_to_dawn(tab)
  first = tab.stored(:local, "diary")
  tab.reload()
  expect tab.stored(:local, "diary") == first
  expect_diary_kept(tab, [
    "Unmute", "Mute", "Foghorn", "Lights out", "stove", "cat", "Pause", "Keep watching", "Pause",
  ])

  tab.click("Skip to dawn")
  expect tab.stored(:local, "diary") != first
  expect_diary_kept(tab, [
    "Last 2 nights", "Tonight", "The night in a second", "Marks", "Every change", "Size",
    "Dare a friend", "OK", "Another night", "Lights out",
  ])
}

test "dawn still comes if the diary is damaged or can't be saved" {
  tab = start_night()
  if each(true, false) {
    tab.store(:local, "diary", "scribbles")
  } else {
    tab.set_storage_full(true)
  }

  wait(5s)
  skip_to_dawn(tab)
  expect chart(tab, "size") == ["Large – 0/1", "Medium – 0/0", "Small – 0/1"]
}

// The page once saved this for a night that ended after 2 seconds, with the stove caught.
const older_diary = concat([
  `{"nights":[{"sightings":[{"bulk":"large","floor":"downstairs","delay":2000},`,
  `{"bulk":"small","floor":"upstairs"},{"bulk":"large","floor":"upstairs"},`,
  `{"bulk":"medium","floor":"upstairs"},{"bulk":"small","floor":"attic"},`,
  `{"bulk":"medium","floor":"downstairs"},{"bulk":"medium","floor":"attic"},`,
  `{"bulk":"small","floor":"downstairs"},{"bulk":"large","floor":"attic"}]}]}`,
])

test "a night that was saved with all nine changes still counts them all" {
  tab = start_night()
  tab.store(:local, "diary", older_diary.utf8())
  skip_to_dawn(tab)
  expect chart(tab, "size") == ["Large – 0/0", "Medium – 0/0", "Small – 0/0"]
  tab.click("Last 2 nights")
  expect chart(tab, "size") == ["Large 2.0 s 1/3", "Medium – 0/3", "Small – 0/3"]
}

// Asking for a box moves this to Chromium, which won't click something that's covered.
test "under a foghorn, every change of a second night can be clicked, and goes in the diary" {
  set_time_limit(120s)
  tab = start_night(81)
  expect tab.bounding_box(css(".stage")).y == 0.0

  // That's long enough to miss one change.
  wait(1s)
  skip_to_dawn(tab)
  tab.click("Another night")
  tab.click("Foghorn")
  tab.click("Lights out")
  wait(37_800ms)
  for change in deal(night_number(tab)).changes { tab.click(Furnishing.all[change.item].label) }
  expect tab.texts(css(".verdict .readout")) == ["9 of 9 caught"]
  tab.click("Last 2 nights")
  for by in ["size", "floor"] {
    expect chart(tab, by).map(row => Text(row[row.size - 4..])).sorted() == [" 3/3", " 3/3", " 3/4"]
  }
}
