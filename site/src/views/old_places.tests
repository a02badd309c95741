// Presses where a furnishing stood at dusk, once it has moved, shrunk or lost a part.
import test_tabs { BrowserTab, css, wait }
import ../playing { open_night, open_on_phone, piece, skip_to_dawn }

with test_tabs

type Pointer = mouse | finger

const house = css(".house")

fn play_until(
  time: Duration,
  number: Int,
  pointer: Pointer,
  snorer: Str = "Rumbler",
) -> BrowserTab {
  tab = if pointer == :mouse { open_night(number) } else { open_on_phone(number) }
  for label in [snorer, "Lights out"] { tab.press_in(label, "enter") }
  wait(time)
  tab
}

// The point is in the picture's units.
fn press(tab: BrowserTab, pointer: Pointer, x: F64, y: F64) {
  if pointer == :mouse {
    tab.point_at(house, x, y)
    tab.pointer_down()
    tab.pointer_up()
  } else {
    tab.finger_down(house, x, y)
    tab.finger_up()
  }
}

fn news(tab: BrowserTab) -> Text { tab.texts(css(".news"))[0] }

// The house is at rest every four seconds. The window is 70 units wide, and has gone 150.
test "the round window is caught where it stood at dusk, and only once" {
  set_time_limit(120s)
  tab = play_until(80s, 1, :mouse)

  // It has passed over this wall, but it wasn't there at dusk.
  press(tab, :mouse, -55.0, -631.0)
  expect news(tab).starts_with("Click anything")

  press(tab, :mouse, 20.0, -631.0)
  expect news(tab) == "You caught the round window!"
  tab.click("round window")
  expect news(tab) == "You've already caught the round window."
  expect tab.texts(css(".panel h3")) == ["1 of 9 caught", "0 of 5 false alarms"]
  skip_to_dawn(tab)
  expect tab.texts(css(".ledger tbody tr"))[0].ends_with("Attic 12:15 am 53.0 s")
}

// Only a `.piece` has a pointer of its own, a highlight or a focus ring.
test "the vase is caught where its flowers were, and nothing gives that place away" {
  set_time_limit(120s)
  pointer = each(Pointer.all)
  tab = play_until(80s, 6, pointer)
  if pointer == :mouse {
    tab.hover(piece("vase"))
    expect tab.count(css(".piece:hover")) == 1
    tab.point_at(house, 355.0, -172.0)
    expect tab.count(css(".piece:hover")) == 0
  }

  press(tab, pointer, 355.0, -172.0)
  expect news(tab) == "You caught the vase!"
  expect tab.count(css(".house :focus")) == 0 and tab.count(css(".house [tabindex]")) == 43
  skip_to_dawn(tab)
  expect tab.texts(css(".ledger tbody tr"))[0]
    == "The vase lost its flowers. Small Parlor 11:52 pm 57.5 s"
}
