import ./color { rgb }
import ./helpers/samples { black, square, white }

test "a repainted square differs all over" {
  expect changed_area(square(0, 0, 300), square(0, 0, 300, rgb(0x2040c0)), black) == 900
}

test "a square that has moved differs only where it has left or arrived" {
  expect changed_area(square(0, 0, 300), square(60, 0, 300), black) == 2 * 6 * 30
  expect changed_area(square(0, 0, 300), square(900, 0, 300), black) == 2 * 900
}

test "a sliver counts for no more than its width" {
  units = each(1..=4)
  expect changed_area(square(0, 0, 300), square(units * 10, 0, 300), black) == 2 * units * 30
}

test "a slight tint is no difference" {
  expect changed_area(square(0, 0, 300), square(0, 0, 300, rgb(0xe0e0e0)), black) == 0
}

test "colors differ clearly from a contrast of 60, in lightness or in blueness" {
  (color, area) = each((0x3b3b3b, 0), (0x3c3c3c, 900), (0x000063, 0), (0x000064, 900))
  expect changed_area(square(0, 0, 300, black), square(0, 0, 300, rgb(color)), black) == area
}

test "red turning to a green of the same lightness is no difference" {
  (red, green) = (rgb(0xd04040), rgb(0x409040))
  expect changed_area(square(0, 0, 300, red), square(0, 0, 300, green), black) == 0
}

test "a move can't be seen against a wall of the same color" {
  expect changed_area(square(0, 0, 300), square(900, 0, 300), white) == 0
}

test "a part that's covered up makes no difference" {
  cover = square(0, 0, 600).shapes
  before = Drawing { shapes: square(0, 0, 300, black).shapes + cover }
  after = Drawing { shapes: square(0, 0, 300, white).shapes + cover }
  expect changed_area(before, after, black) == 0
}

test "a slanting edge is followed" {
  var triangle = square(0, 0, 3000)
  triangle.shapes[0].corners.truncate(3)

  // Half of the square is 45,000, and the squares on its diagonal may go either way.
  expect (changed_area(square(0, 0, 3000), triangle, black) - 45_000).abs() <= 150
}
