// Nights that end before all of their changes have begun.
import test_tabs { BrowserTab, css, wait }
import ./deal { deal }
import ./helpers/playing { chart, skip_to_dawn, start_night }
import ./round { Round }
import ./wording { story_of }

with test_tabs

const tags = css(".mark text")
const table_times = css(".ledger tbody tr > :nth-last-child(2)")

fn not_begun(count: Size) -> List<Text> { List.filled(count, Text("Not begun")) }

fn catch_stove_and_skip(caught_at: Duration, skipped_at: Duration) -> BrowserTab {
  tab = start_night()
  wait(caught_at)
  tab.press_in("stove", "enter")
  wait(skipped_at - caught_at)
  skip_to_dawn(tab)
  tab
}

test "after 12 seconds, two changes are missed and six haven't begun" {
  set_time_limit(120s)
  tab = catch_stove_and_skip(10s, 12s)
  expect tab.texts(css(".verdict .readout")) == ["1 of 9 caught"]
  expect tab.texts(each(tags, table_times)) == ["10.0 s", "Missed", "Missed"] + not_begun(6)
  expect tab.has_text(css(".biggest-miss"), "The curtains drew themselves shut.")
  expect chart(tab, "size") == ["Large 10.0 s 1/2", "Medium – 0/0", "Small – 0/1"]
  expect chart(tab, "floor") == ["Attic – 0/0", "Upstairs – 0/2", "Downstairs 10.0 s 1/1"]

  // An empty row isn't colored as one that's all misses is.
  expect tab.texts(css(".all-missed")) == ["0/1", "0/2"]
}

test "after 2 seconds, nothing is missed" {
  tab = catch_stove_and_skip(1s, 2s)
  expect tab.texts(each(tags, table_times)) == ["1.0 s"] + not_begun(8)
  expect tab.count(css(".biggest-miss")) == 0
}

test "the last nights leave out what hadn't begun, and stay as they are when a friend is dared" {
  set_time_limit(120s)
  tab = catch_stove_and_skip(10s, 12s)
  tab.reload()
  tab.click("Lights out")
  wait(1s)
  for label in ["cat", "wardrobe", "trunk", "fern", "teapot"] {
    wait(1s)
    tab.press_in(label, "enter")
  }

  expect tab.texts(tags) == ["Missed", "Missed"] + not_begun(7)
  expect tab.has_text(css(".biggest-miss"), "The stove went out.")
  if each(false, true) { tab.click("Dare a friend") }
  tab.click("Last 2 nights")
  expect chart(tab, "size") == ["Large 10.0 s 1/3", "Medium – 0/0", "Small – 0/2"]
}

// How many changes a chart counts, from rows such as "Large 10.0 s 1/2".
fn total(rows: [Text]) -> Int {
  rows.sum(row => row.cut_last('/').1?.to_int() else panic("a row has no count"))
}

// The nights end before the first change, on either side of the second and the last, and between.
test "whenever a night ends, the misses are just the changes that a last guess would have caught" {
  set_time_limit(120s)
  (number, seconds) = each((1, 0), (6, 4), (24, 5), (81, 14), (114, 23), (130, 35), (2027, 37))
  plan = deal(number)
  catchable = plan.changes.filter(change => {
    var round = Round(plan)
    round.guess(change.item, seconds * 1000) == :caught
  })

  tab = start_night(number)
  wait(1s * seconds)
  skip_to_dawn(tab)
  words =
    plan.changes.map(change => Text(if catchable.has(change) { "Missed" } else { "Not begun" }))
  for place in [tags, table_times] { expect tab.texts(place) == words }
  for marked in [".missed .frame", ".missed .tag", ".ledger .missed"] {
    expect tab.count(css(marked)) == catchable.size
  }

  for marked in [".not-begun .frame", ".not-begun .tag", ".ledger .not-begun"] {
    expect tab.count(css(marked)) == 9 - catchable.size
  }

  for by in ["size", "floor"] { expect total(chart(tab, by)) == catchable.size }
  if catchable.max_by(change => change.area) is some(biggest) {
    expect tab.has_text(css(".biggest-miss"), story_of(biggest))
  } else {
    expect tab.count(css(".biggest-miss")) == 0
  }
}
