// Which presses on the page are guesses. hand.tests has the bare rules, and
// views/old_places.tests has presses where a furnishing used to be.
import random
import test_tabs { BoundingBox, BrowserTab, css, wait }
import ./bulk { bulk_of }
import ./deal { deal }
import ./furnishings { Furnishing }
import ./helpers/playing {
  figure, open_night, open_on_phone, open_on_tall_phone, piece, play_until, start_night, tallies,
}
import ./helpers/pressing { Pointer, house, open_for, press_at, stage }

with test_tabs

// What's under a press.

test "a tap on the wall by the stove or the armchair, or on the roof, is no guess" {
  set_time_limit(120s)
  tab = play_until(12s, open_on_tall_phone())
  for (x, y) in [(-333.0, -50.0), (112.0, -140.0), (-232.0, -685.0)] {
    press_at(tab, :finger, house, x, y)
  }

  expect tallies(tab) == ["0 of 9 caught", "0 of 5 false alarms"]
}

test "a tap just inside the stove catches it" {
  set_time_limit(120s)
  tab = play_until(12100ms, open_on_tall_phone())
  press_at(tab, :finger, house, -345.0, -50.0)
  expect tallies(tab) == ["1 of 9 caught", "0 of 5 false alarms"] and figure(tab, "score") == "88"
}

// A pixel that's a little inside or outside one of the box's sides.
fn near_edge(box: BoundingBox, edit rng: random.Rng) -> (F64, F64) {
  (along, off) = (rng.float(), 10.0 * rng.float() - 5.0)
  side = F64(rng.below(2))
  if rng.below(2) == 0 {
    (box.x + along * box.width, box.y + side * box.height + off)
  } else {
    (box.x + side * box.width + off, box.y + along * box.height)
  }
}

fn under_mouse(tab: BrowserTab, x: F64, y: F64) -> Furnishing? {
  tab.point_at(stage, x, y)
  hovered = css("[data-furnishing]:hover")
  if tab.count(hovered) == 0 { return none }
  Furnishing.from_name(try tab.attribute(hovered, "data-furnishing"))
}

// Eight changes have begun by 32 s, and only those are tapped, so that the night goes on.
test "a finger counts for what a mouse would be on, or for nothing, zoomed in or not" {
  set_time_limit(300s)
  is_zoomed = each(false, true)
  tab = play_until(32s, open_on_tall_phone())
  if is_zoomed { tab.press_in("Zoom in", "enter") }
  tab.set_frame_rate(1)
  begun = deal(1).changes.filter(change => change.start < 32_000).map(change => change.item)
  frame = tab.bounding_box(stage)
  var rng = random.new(1), hits = 0, misses = 0
  while hits < 10 or misses < 25 {
    aim = Furnishing.all[if misses < 25 { rng.below(43) } else { begun[rng.below(begun.size)] }]
    (x, y) = near_edge(tab.bounding_box(piece(aim.label)), edit rng)

    // The zoom buttons are along the top.
    if not (0.0 < x < frame.width and 60.0 < y < frame.height) { continue }
    under = under_mouse(tab, x, y)
    if under is some(furnishing) and not begun.has(Int(furnishing)) { continue }
    before = tab.texts(css(".news"))
    press_at(tab, :finger, stage, x, y)
    if under is some(furnishing) {
      expect tab.has_text(css(".news"), "caught the {furnishing.label}")
      hits += 1
    } else {
      expect tab.texts(css(".news")) == before
      misses += 1
    }

    wait(1s)
  }

  expect tallies(tab).last() == "0 of 5 false alarms"
}

test "a click counts if the snore carries the furnishing off before the button comes up" {
  set_time_limit(120s)
  tab = open_night()
  tab.click("Foghorn")
  tab.click("Lights out")
  wait(21_900ms)
  pressed_at = tab.bounding_box(piece("top hat"))
  tab.hover(piece("top hat"))
  tab.pointer_down()
  wait(600ms)
  expect tab.bounding_box(piece("top hat")).y > pressed_at.y + pressed_at.height / 2.0
  tab.pointer_up()
  expect tab.texts(css(".news")) == ["You caught the top hat!"]
}

// Each press spans the fastest part of the hardest snore, which is enough to carry off a small
// furnishing. A night has room for four false alarms.
test "a press that keeps still is one guess, at the furnishing that was pressed" {
  set_time_limit(120s)
  pointer = each(Pointer.all)
  small = Furnishing.all.filter(furnishing => bulk_of(furnishing) == :small)
  furnishings = each(small.chunks(4).list())
  tab = open_for(pointer)
  for label in ["Foghorn", "Lights out"] { tab.press_in(label, "enter") }
  wait(2100ms)
  for earlier, furnishing in furnishings {
    if earlier > 0 { wait(3600ms) }
    box = tab.bounding_box(piece(furnishing.label))
    (x, y) = (box.x + box.width / 2.0, box.y + box.height / 2.0)
    press_at(tab, pointer, stage, x, y, held_for: 400ms)
    expect tab.has_text(css(".news"), "the {furnishing.label}")
    expect tab.count(css(".halo")) == earlier + 1
  }
}

// Drags.

fn drag(tab: BrowserTab, from: (F64, F64), to: (F64, F64)) {
  tab.point_at(stage, from.0, from.1)
  tab.pointer_down()
  tab.point_at(stage, to.0, to.1)
  tab.pointer_up()
}

test "a drag within the wardrobe or the stove is no guess, but a wobble is" {
  set_time_limit(120s)
  tab = play_until(12s, open_night())
  drag(tab, (150.0, 420.0), (150.0, 480.0))
  drag(tab, (120.0, 690.0), (180.0, 690.0))
  expect tallies(tab) == ["0 of 9 caught", "0 of 5 false alarms"]
  drag(tab, (150.0, 420.0), (150.0, 440.0))
  expect tallies(tab) == ["0 of 9 caught", "1 of 5 false alarms"]
}

// The longest drag ends on the wardrobe if it's downward, and otherwise on something else.
test "a press counts exactly when it's let go within 24 pixels, whichever way it goes" {
  set_time_limit(120s)
  tab = play_until(0s, open_night())
  (across, down) = each((1.0, 0.0), (-1.0, 0.0), (0.0, 1.0), (0.0, -1.0), (1.0, 1.0))
  for (length, false_alarms) in [(70.0, 0), (25.0, 0), (24.0, 1)] {
    drag(tab, (150.0, 420.0), (150.0 + across * length, 420.0 + down * length))
    expect tallies(tab) == ["0 of 9 caught", "{false_alarms} of 5 false alarms"]
  }
}

test "a tap that wobbles from one furnishing toward the next counts for the first" {
  set_time_limit(120s)
  tab = play_until(4s, open_on_tall_phone())
  tab.finger_down(house, -345.0, -50.0)
  tab.finger_move(house, -305.0, -50.0)
  tab.finger_up()
  expect tallies(tab) == ["1 of 9 caught", "0 of 5 false alarms"]
}

test "a tap in the middle of a mouse's drag doesn't make the drag a guess" {
  set_time_limit(120s)
  tab = play_until(4s, open_night())
  tab.point_at(stage, 150.0, 420.0)
  tab.pointer_down()
  press_at(tab, :finger, house, -345.0, -50.0)
  tab.point_at(stage, 150.0, 480.0)
  tab.pointer_up()
  expect tallies(tab) == ["1 of 9 caught", "0 of 5 false alarms"]
}

test "a press that's dragged away is no guess, and nor is a later click where it began" {
  set_time_limit(120s)
  tab = start_night()
  wait(1700ms)
  box = tab.bounding_box(piece("lantern"))
  (x, y) = (box.x + box.width / 2.0, box.y + 5.0)
  release = each(stage, css(".panel"))
  tab.point_at(stage, x, y)
  tab.pointer_down()
  tab.point_at(release, 10.0, 10.0)
  tab.pointer_up()

  // The snore has taken the lantern away by now.
  wait(1s)
  press_at(tab, :mouse, stage, x, y)
  expect tab.count(css(".halo")) == 0
}

test "a finger can zoom in and catch a change, and dragging the house isn't a guess" {
  set_time_limit(120s)
  tab = open_on_phone()
  tab.tap("Lights out")
  tab.tap("Zoom in")
  wait(10s)
  tab.tap(piece("curtains"))
  tab.finger_down(house, -110.0, -290.0)
  tab.finger_move(house, -60.0, -290.0)
  tab.finger_up()
  expect tallies(tab) == ["1 of 9 caught", "0 of 5 false alarms"]
}

// Doubles.

test "a double click on something that hasn't changed is one false alarm" {
  tab = start_night()
  tab.double_click("cello")
  expect tab.texts(css(".news")) == ["Nothing has happened to the cello so far. He stirs…"]
  expect tallies(tab) == ["0 of 9 caught", "1 of 5 false alarms"]
  expect tab.count(css(".rung")) == 1
}

test "a double tap on a furnishing is one guess" {
  set_time_limit(120s)
  tab = open_on_phone()
  tab.tap("Lights out")
  wait(1s)
  for _ in 0..2 { tab.tap(piece("wardrobe")) }
  expect tallies(tab) == ["0 of 9 caught", "1 of 5 false alarms"]
}

// At 2.15 s the house is sinking at its fastest.
fn start_sinking(tab: BrowserTab) -> BrowserTab {
  tab.set_frame_rate(60)
  tab.press_in("Foghorn", "enter")
  play_until(2150ms, tab)
}

// Each press lasts for 60 ms, and they begin 150 ms apart.
fn press_quickly(tab: BrowserTab, pointer: Pointer, x: F64, y: F64, times: Int = 1) {
  for _ in 0..times {
    press_at(tab, pointer, stage, x, y, held_for: 60ms)
    wait(90ms)
  }
}

test "a double click or tap is one false alarm, though the lamp sinks under its second press" {
  set_time_limit(120s)
  (pointer, x, y) = each((Pointer.mouse, 211.0, 478.0), (:finger, 92.0, 201.0))
  tab = start_sinking(if pointer == :mouse { open_night() } else { open_on_tall_phone() })
  press_quickly(tab, pointer, x, y, times: 2)
  expect tallies(tab) == ["0 of 9 caught", "1 of 5 false alarms"]
  expect tab.has_text(css(".news"), "Nothing has happened to the nightstand")
}

test "a double click that catches the nightstand isn't fined for the lamp" {
  set_time_limit(120s)
  tab = start_sinking(open_night(3))
  press_quickly(tab, :mouse, 216.0, 478.0, times: 2)
  expect tallies(tab) == ["1 of 9 caught", "0 of 5 false alarms"] and figure(tab, "score") == "98"
  expect tab.texts(css(".news")) == ["You caught the nightstand!"]
}

test "taps that are a second apart are separate guesses" {
  set_time_limit(120s)
  tab = play_until(12s, open_on_tall_phone())
  tab.tap(piece("nightstand"))
  wait(1s)
  tab.tap(piece("lamp"))
  expect tallies(tab) == ["0 of 9 caught", "2 of 5 false alarms"]
}

test "clicks that are far apart are separate guesses, however quick" {
  set_time_limit(120s)
  tab = start_sinking(open_night())
  press_quickly(tab, :mouse, 211.0, 478.0)
  tab.click(piece("cat"))
  expect tallies(tab) == ["0 of 9 caught", "2 of 5 false alarms"]
}

// Keys and screen readers.

test "the keyboard can catch a change" {
  tab = start_night()
  wait(3s)
  tab.press_in("stove", each("enter", "space"))
  expect tallies(tab) == ["1 of 9 caught", "0 of 5 false alarms"]
}

test "a key that's held down is one guess, whether or not a change begins meanwhile" {
  tab = start_night()
  key = each("enter", "space")
  tab.focus(each("cat", "alarm clock"))
  tab.key_down(key)
  for _ in 0..5 {
    wait(1s)
    tab.key_repeat(key)
  }

  tab.key_up(key)
  expect tallies(tab) == ["0 of 9 caught", "1 of 5 false alarms"]
}

test "a screen reader's click is a guess, in sight or not, whatever was pressed before it" {
  set_time_limit(120s)
  tab = play_until(4s, open_on_tall_phone())
  tab.press_in("Zoom in", "enter")
  tab.finger_down(stage, 200.0, 200.0)
  tab.finger_move(stage, 140.0, 200.0)
  tab.finger_up()
  for label in ["stove", "nightstand", "lamp"] { tab.fire_event(piece(label), "click") }
  expect tallies(tab) == ["1 of 9 caught", "2 of 5 false alarms"]
}
