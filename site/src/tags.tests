import ./deal { deal }
import ./helpers/samples { accepted, square }

// A square that moves 30 units to the right, so that its reach is 60 wide and 30 tall.
fn step_right(item: Size, x: Int, y: Int) -> Change {
  accepted(item, square(x, y, 300), square(x + 300, y, 300))
}

test "a tag goes under its change, or over it if another change is in the way" {
  expect place_tags([step_right(0, 0, 0), step_right(1, 0, 340)]) == [
    Bounds { left: -40, top: -260, right: 640, bottom: -20 },
    Bounds { left: -40, top: 660, right: 640, bottom: 900 },
  ]
}

test "a tag keeps away from another change that it would seem to belong to" {
  expect place_tags([step_right(0, 0, 0), step_right(1, 0, 600)])[0]?.bottom == -20
  expect place_tags([step_right(0, 0, 0), step_right(1, 0, 640)])[0]?.top == 320
}

test "a change that's hemmed in goes without a tag" {
  grid = List.filled_by(9, i => step_right(i, i % 3 * 640, i / 3 * 340))
  expect place_tags(grid)[4] is none and place_tags([]) == []
}

// The picture's edges are those of the house's viewBox.
fn has_all_tags(number: Int) -> Bool {
  tags = place_tags(deal(number).changes)
  tags.size == 9
    and tags.all(
      tag => tag is some(box)
        and -5900 <= box.left
        and box.right <= 5900
        and -8450 <= box.top
        and box.bottom <= 400
    )
}

test "each of a night's nine changes gets a tag that's in the picture" (number: Int) {
  set_time_limit(120s)
  expect has_all_tags(number)
}

test "there's room for the kettle's tag on night 81, and for the cat's on night 130" {
  expect has_all_tags(each(81, 130))
}
