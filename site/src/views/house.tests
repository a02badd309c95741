import test_tabs { css, wait }
import ../bulk { bulk_of }
import ../furnishings { Furnishing }
import ../helpers/playing { open_night, piece, start_night }
import ../helpers/pressing { Pointer, open_for, press_at, stage }

with test_tabs

test "a click counts if the snore carries the furnishing off before the button comes up" {
  set_time_limit(120s)
  tab = open_night()
  tab.click("Foghorn")
  tab.click("Lights out")
  wait(21_900ms)
  pressed_at = tab.bounding_box(piece("top hat"))
  tab.hover(piece("top hat"))
  tab.pointer_down()
  wait(600ms)
  expect tab.bounding_box(piece("top hat")).y > pressed_at.y + pressed_at.height / 2.0
  tab.pointer_up()
  expect tab.texts(css(".news")) == ["You caught the top hat!"]
}

// Each press spans the fastest part of the hardest snore, which is enough to carry off a small
// furnishing. A night has room for four false alarms.
test "a press that keeps still is one guess, at the furnishing that was pressed" {
  set_time_limit(120s)
  pointer = each(Pointer.all)
  small = Furnishing.all.filter(furnishing => bulk_of(furnishing) == :small)
  furnishings = each(small.chunks(4).list())
  tab = open_for(pointer)
  for label in ["Foghorn", "Lights out"] { tab.press_in(label, "enter") }
  wait(2100ms)
  for earlier, furnishing in furnishings {
    if earlier > 0 { wait(3600ms) }
    box = tab.bounding_box(piece(furnishing.label))
    (x, y) = (box.x + box.width / 2.0, box.y + box.height / 2.0)
    press_at(tab, pointer, stage, x, y, held_for: 400ms)
    expect tab.has_text(css(".news"), "the {furnishing.label}")
    expect tab.count(css(".halo")) == earlier + 1
  }
}

test "a press that's dragged away is no guess, and nor is a later click where it began" {
  set_time_limit(120s)
  tab = start_night()
  wait(1700ms)
  box = tab.bounding_box(piece("lantern"))
  (x, y) = (box.x + box.width / 2.0, box.y + 5.0)
  release = each(stage, css(".panel"))
  tab.point_at(stage, x, y)
  tab.pointer_down()
  tab.point_at(release, 10.0, 10.0)
  tab.pointer_up()

  // The snore has taken the lantern away by now.
  wait(1s)
  press_at(tab, :mouse, stage, x, y)
  expect tab.count(css(".halo")) == 0
}
