import test_tabs { BoundingBox, css, wait }
import ../deal { deal }
import ../furnishings { Furnishing }
import ../helpers/playing { piece, skip_to_dawn, start_night }

with test_tabs

fn holds(outer: BoundingBox, inner: BoundingBox) -> Bool {
  outer.x <= inner.x
    and inner.x + inner.width <= outer.x + outer.width
    and outer.y <= inner.y
    and inner.y + inner.height <= outer.y + outer.height
}

// On night 81, the pan rack's tag once covered the handle that the kettle grew.
test "at dawn, nothing that's drawn in front of the furnishings touches a change" {
  set_time_limit(120s)
  number = each(81, 130)
  tab = start_night(number)

  // By then two changes are missed, so the tags have both kinds of words to fit.
  wait(5s)
  skip_to_dawn(tab)
  in_front = tab.bounding_boxes(css(".piece ~ :not(.piece), .house > * ~ *, .house ~ *"))
  expect tab.count(css(".piece ~ .mark .tag")) == 9 and in_front.size >= 9
  for time in ["0", "48000", "96000"] {
    tab.type("Time of night", time)
    for change in deal(number).changes {
      box = tab.bounding_box(piece(Furnishing.all[change.item].label))
      expect not in_front.any(other => other.overlaps(box))
    }
  }

  words = tab.bounding_boxes(css(".mark text"))
  for i, tag in tab.bounding_boxes(css(".tag")) { expect holds(tag, words[i]) }
}

test "at night, nothing at all is drawn in front of the furnishings" {
  tab = start_night()
  wait(3s)
  for label in ["stove", "cat"] { tab.click(label) }
  expect tab.count(css(".halo")) == 2 and tab.count(css(".house > :only-child > .piece")) == 43
  expect tab.count(css(".piece ~ :not(.piece)")) == 0
}

test "marks that I've switched off stay off at the next dawn" {
  set_time_limit(120s)
  tab = start_night()
  skip_to_dawn(tab)
  for label in ["Marks", "Another night", "Lights out"] { tab.click(label) }
  skip_to_dawn(tab)
  expect tab.count(css(".tag")) == 0
  tab.click("Marks")
  expect tab.count(css(".tag")) == 9
}
