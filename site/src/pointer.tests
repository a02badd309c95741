// Which presses of a mouse or a finger are guesses.
import test_tabs { BrowserTab, css, wait }
import ./playing { figure, open_on_phone }

with test_tabs

const house = css(".house")

fn open_phone() -> BrowserTab {
  tab = open_on_phone()
  tab.resize(390, 760)
  tab
}

// The house is at rest every four seconds.
fn play_until(time: Duration, tab: BrowserTab) -> BrowserTab {
  tab.press_in("Lights out", "enter")
  wait(time)
  tab
}

fn tap_at(tab: BrowserTab, target: Str, x: F64, y: F64) {
  tab.finger_down(target, x, y)
  tab.finger_up()
}

fn tallies(tab: BrowserTab) -> Text { tab.texts(css(".panel h3")).join(", ") }

test "a tap on the wall by the stove or the armchair, or on the roof, is no guess" {
  set_time_limit(120s)
  tab = play_until(12s, open_phone())
  for (x, y) in [(-333.0, -50.0), (112.0, -140.0), (-232.0, -685.0)] { tap_at(tab, house, x, y) }
  expect tallies(tab) == "0 of 9 caught, 0 of 5 false alarms"
}

test "a tap just inside the stove catches it" {
  set_time_limit(120s)
  tab = play_until(12100ms, open_phone())
  tap_at(tab, house, -345.0, -50.0)
  expect tallies(tab) == "1 of 9 caught, 0 of 5 false alarms" and figure(tab, "score") == "88"
}
