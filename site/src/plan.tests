import ./helpers/samples { accepted, row_of, slide, square }

test "two changes may come as close as the gap, and no closer" {
  var plan = row_of(3)
  expect plan.admit(slide(0, 700))
  expect not plan.admit(slide(1, 1039))
  expect plan.admit(slide(1, 1040))
}

test "two changes can't cross, even if they begin and end apart" {
  var plan = row_of(3)
  expect plan.admit(slide(0, 1500))
  expect not plan.admit(slide(1, 500))
}

test "a change can't pass behind a furnishing that stays still" {
  var plan = row_of(3)
  expect not plan.admit(slide(0, 3000))
}

test "a furnishing has only one change" {
  var plan = row_of(3)
  expect plan.admit(slide(1, 1500))
  expect not plan.admit(slide(1, 2500))
}

test "a change has to begin from a furnishing that's in the house" {
  var plan = row_of(3)
  expect not plan.admit(accepted(0, square(100, 0, 300), square(700, 0, 300)))
  expect not plan.admit(slide(3, 7000))
}

test "only the furnishing with a change looks different at dawn" {
  var plan = row_of(3)
  expect plan.admit(slide(1, 2500))
  expect plan.drawing_at(0, night.length) == square(0, 0, 300)
  expect plan.drawing_at(1, night.length) == square(2500, 0, 300)
}
