// Presses where a furnishing stood at dusk, once it has moved, shrunk or lost a part.
import test_tabs { BrowserTab, css, wait }
import ../change { Change }
import ../deal { deal }
import ../furnishings { Furnishing }
import ../geometry { Bounds, Point, to_units }
import ../helpers/playing { open_night, piece, play_until, skip_to_dawn, tallies }
import ../helpers/pressing { Pointer, house, open_for, press_at }
import ../plan { Plan }
import ../snore { breath_at }

with test_tabs

fn news(tab: BrowserTab) -> Text { tab.texts(css(".news"))[0] }

// The window is 70 units wide, and has gone 150.
test "the round window is caught where it stood at dusk, and only once" {
  set_time_limit(120s)
  tab = play_until(80s, open_for(:mouse, 1))

  // It has passed over this wall, but it wasn't there at dusk.
  press_at(tab, :mouse, house, -55.0, -631.0)
  expect news(tab).starts_with("Click anything")

  press_at(tab, :mouse, house, 20.0, -631.0)
  expect news(tab) == "You caught the round window!"
  tab.click("round window")
  expect news(tab) == "You've already caught the round window."
  expect tallies(tab) == ["1 of 9 caught", "0 of 5 false alarms"]
  skip_to_dawn(tab)
  expect tab.texts(css(".ledger tbody tr"))[0].ends_with("Attic 12:15 am 53.0 s 47")
}

// Only a `.piece` has a pointer of its own, a highlight or a focus ring.
test "the vase is caught where its flowers were, and nothing gives that place away" {
  set_time_limit(120s)
  pointer = each(Pointer.all)
  tab = play_until(80s, open_for(pointer, 6))
  if pointer == :mouse {
    tab.hover(piece("vase"))
    expect tab.count(css(".piece:hover")) == 1
    tab.point_at(house, 355.0, -172.0)
    expect tab.count(css(".piece:hover")) == 0
  }

  press_at(tab, pointer, house, 355.0, -172.0)
  expect news(tab) == "You caught the vase!"

  // Chromium gives the focus to a furnishing near a tap, though with no ring.
  if pointer == :mouse { expect tab.count(css(".house :focus")) == 0 }
  expect tab.count(css(".house :focus-visible")) == 0 and tab.count(css(".house [tabindex]")) == 43
  skip_to_dawn(tab)
  expect tab.texts(css(".ledger tbody tr"))[0]
    == "The vase lost its flowers. Small Parlor 11:52 pm 57.5 s 43"
}

// Chromium gives this tap to the candlestick, which is the nearest thing that looks like a button.
test "on a phone, a tap at the edge of the vase's old place isn't a guess at its neighbor" {
  set_time_limit(120s)
  tab = play_until(72s, open_for(:finger, 6))
  press_at(tab, :finger, house, 376.0, -183.0)
  expect news(tab) == "You caught the vase!"
}

// Eight changes have finished by this time, and the house is at its fullest.
const late = 81_800

// Presses a point of the house at rest, wherever a foghorn's snore has taken it by then.
fn press_in_snore(tab: BrowserTab, pointer: Pointer, point: Point) {
  (x, y) = breath_at(late, :foghorn).bend(to_units(point.x), to_units(point.y))
  press_at(tab, pointer, house, x, y)
}

// A box's corners and the middles of its sides, moved this many ticks outward.
fn rim(box: Bounds, outward: Int) -> List<Point> {
  across = [box.left - outward, box.center().x, box.right + outward]
  down = [box.top - outward, box.center().y, box.bottom + outward]
  across.flat_map(x => down.map(y => Point { x, y })).filter(point => point != box.center())
}

fn is_bare_wall(plan: Plan, point: Point) -> Bool {
  boxes = plan.dusk.map(drawing => drawing.bounds())
    + plan.changes.map(change => change.drawing_at(late).bounds())
  boxes.all(box => point.bounds().is_clear_of(box, 50))
}

fn label_of(change: Change) -> Text { Furnishing.all[change.item].label }

fn click_elsewhere(tab: BrowserTab, label: Str) {
  tab.click(label)
  expect tab.has_text(css(".news"), "caught the {label}")
}

// Between them, these nights have things that creep, shrink, grow and lose parts.
test "in a snore, all of a change's old place catches it once, and the wall round it is no guess" {
  set_time_limit(600s)
  (number, pointer) = each((24, Pointer.mouse), (130, :mouse), (6, :finger), (81, :finger))
  plan = deal(number)
  moved = plan.changes.filter(change => change.before.bounds() != change.after.bounds())

  // This isn't a touch screen to the page, where taps in quick succession would zoom it.
  tab = open_night(number)
  if pointer == :finger { tab.resize(375, 620) }
  for label in ["Foghorn", "Lights out"] { tab.press_in(label, "enter") }
  wait(Duration.from_ms(late))

  // Clicking this one between presses shows which of them do nothing, and parts any double.
  other = label_of(plan.changes.filter(change => not moved.has(change))[0])
  for earlier, change in moved {
    place = change.before.bounds()
    for i, point in rim(place, -40) {
      click_elsewhere(tab, other)
      press_in_snore(tab, pointer, point)
      verdict = if i == 0 { "You caught" } else { "You've already caught" }
      expect news(tab).starts_with("{verdict} the {label_of(change)}")
    }

    click_elsewhere(tab, other)
    for point in rim(place, 60) {
      if is_bare_wall(plan, point) { press_in_snore(tab, pointer, point) }
    }

    expect news(tab) == "You've already caught the {other}."
    expect tallies(tab) == ["{earlier + 2} of 9 caught", "0 of 5 false alarms"]
  }
}
