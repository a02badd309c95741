// One night, from dusk to dawn.
import test_tabs { BrowserTab, css, role, wait }
import ./deal { deal }
import ./helpers/playing {
  clock_color, figure, number_in, open_night, piece, skip_to_dawn, start_night, tallies,
  window_edge,
}
import ./wording { story_of }

with test_tabs

fn chimney(tab: BrowserTab) -> Text? {
  tab.attribute(css(".building polygon:first-child"), "points")
}

test "the house is still until the lights go out, and clicks before then don't count" {
  tab = open_night()
  at_rest = chimney(tab)
  tab.click(piece("cat"))
  wait(2s)
  expect chimney(tab) == at_rest

  tab.click("Lights out")
  wait(1800ms)
  expect chimney(tab) != at_rest
  expect number_in(tab, css(".mouth"), "ry") > 6.0
  expect tallies(tab) == ["0 of 9 caught", "0 of 5 false alarms"]
}

test "furnishings change gradually, and the night ends after 96 seconds" {
  set_time_limit(120s)
  tab = start_night()
  expect window_edge(tab) == -15.0 and clock_color(tab) == "#f5c84cff"
  wait(51_400ms)
  expect (window_edge(tab) + 90.0).abs() < 2.0
  expect tab.texts(role(:timer)) == ["2:15 am"]
  wait(44s)
  expect window_edge(tab) == -165.0 and clock_color(tab) == "#e85d55ff"
  expect not tab.is_visible("Another night")
  wait(1s)
  expect tab.is_visible("Another night")
}

test "a change can be claimed only once" {
  tab = start_night()
  wait(3s)
  tab.click("stove")
  expect tab.texts(css(".news")) == ["You caught the stove!"]
  wait(1s)
  tab.click("stove")
  expect tab.texts(css(".news")) == ["You've already caught the stove."]
  expect tallies(tab) == ["1 of 9 caught", "0 of 5 false alarms"]
  expect tab.count(css(".halo.caught")) == 1 and tab.count(css(".trophies .thumbnail")) == 1
}

test "a catch stands after a pause, though the night was paused before it too" {
  set_time_limit(120s)
  tab = start_night()
  wait(2s)
  for label in ["Pause", "Keep watching"] { tab.click(label) }
  wait(8s)
  for label in ["stove", "Pause", "Keep watching"] { tab.click(label) }
  expect tallies(tab) == ["1 of 9 caught", "0 of 5 false alarms"]
  wait(1s)
  tab.click("stove")
  expect tab.texts(css(".news")) == ["You've already caught the stove."]
}

type Interruption = pause | escape | hide | mute

fn interrupt(tab: BrowserTab, interruption: Interruption) {
  match interruption {
    :pause => for label in ["Pause", "Keep watching"] { tab.click(label) }
    :escape => {
      tab.click("Pause")
      tab.press("escape")
    }
    :hide => {
      tab.hide()
      tab.show()
    }
    :mute => for label in ["Unmute", "Mute"] { tab.click(label) }
  }
}

// The stove, the alarm clock and the curtains have each begun by their turn.
test "however the night is interrupted, its catches and false alarms stand until dawn" {
  set_time_limit(120s)
  tab = start_night()
  interruption = each(Interruption.all)
  interrupt(tab, interruption)
  for earlier, label in ["stove", "alarm clock", "curtains"] {
    wait(4s)
    for guessed in [label, "cat"] { tab.press_in(guessed, "enter") }
    interrupt(tab, interruption)
    tab.press_in(label, "enter")
    expect tab.texts(css(".news")) == ["You've already caught the {label}."]
    expect tallies(tab) == ["{earlier + 1} of 9 caught", "{earlier + 1} of 5 false alarms"]
  }

  skip_to_dawn(tab)
  expect tab.texts(css(".verdict"))
    == ["3 of 9 caught You watched until 11:00 pm, with 3 false alarms."]
}

test "a wrong guess is free for two seconds after a false alarm, and doesn't extend that time" {
  tab = start_night()
  for (pause, false_alarms) in [(1s, 1), (1500ms, 1), (1s, 2)] {
    wait(pause)
    tab.press_in("cat", "enter")
    expect tallies(tab) == ["0 of 9 caught", "{false_alarms} of 5 false alarms"]
  }
}

test "a change can be caught a second after it was a false alarm" {
  tab = start_night()
  for pause in [4s, 1s] {
    wait(pause)
    tab.press_in("alarm clock", "enter")
  }

  expect tallies(tab) == ["1 of 9 caught", "1 of 5 false alarms"] and figure(tab, "score") == "75"
}

test "five false alarms end the night, and the next one starts afresh" {
  tab = start_night()
  wait(1s)
  for label in ["stove", "cat", "fern", "vase", "lamp", "towel"] { tab.click(label) }
  tab.click("Another night")
  expect tab.texts(css(".eyebrow")) != ["Night no. 1"]
  tab.click("Lights out")
  expect tallies(tab) == ["0 of 9 caught", "0 of 5 false alarms"]
  expect tab.texts(role(:timer)) == ["10:00 pm"]
  expect tab.has_text(css(".news"), "Click anything")
}

test "a pause stops the night and hides the furniture" {
  tab = start_night()
  wait(2500ms)
  tab.click("cat")
  tab.click("Pause")
  wait(30s)
  expect tab.count(css(".piece")) == 0

  // If a false alarm's halo went away now, it would flash again after the pause.
  expect tab.count(css(".halo.mistaken")) == 1
  tab.click("Keep watching")
  expect tab.count(css(".piece")) == 43 and tab.texts(role(:timer)) == ["10:10 pm"]
}

test "the list of changes is the same at dawn, whatever was done in the night" {
  tab = start_night()
  wait(1s)
  for label in ["stove", "cat", "Pause"] { tab.click(label) }
  tab.press("escape")
  tab.hide()
  tab.show()
  for label in ["Pause", "Keep watching", "fern"] { tab.click(label) }
  skip_to_dawn(tab)
  expect tab.texts(css(".eyebrow")) == ["Night no. 1"]
  expect tab.has_text(css(".verdict"), "1 of 9 caught") and tab.has_text(css(".verdict"), "2 false")
  expect tab.texts(css(".ledger tbody tr > :first-child")).sorted()
    == deal(1).changes.map(story_of).sorted()
}

test "the night waits while its tab is hidden" {
  tab = start_night()
  wait(2300ms)
  tab.hide()
  wait(5m)
  tab.show()
  wait(200ms)
  expect tab.texts(role(:timer)) == ["10:10 pm"]
}
