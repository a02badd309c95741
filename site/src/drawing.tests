import ./color { rgb }
import ./helpers/samples { black, square }

test "the bounds are the smallest box round every shape" {
  both = Drawing { shapes: square(10, 20, 30).shapes + square(100, 5, 10).shapes }
  expect both.bounds() == Bounds { left: 10, top: 5, right: 110, bottom: 50 }
}

test "a drawing moves, grows and changes color in step" {
  (from, to) = (square(0, 0, 100, black), square(400, 40, 200, rgb(0x804020)))
  expect from.toward(to, 250) == square(100, 10, 125, rgb(0x201008))
}

test "drawings with different numbers of shapes or corners don't pair" {
  var triangle = square(0, 0, 100)
  triangle.shapes[0].corners.truncate(3)
  expect not square(0, 0, 100).pairs_with(triangle)
  expect not square(0, 0, 100).pairs_with(Drawing { shapes: [] })
  expect square(0, 0, 100).pairs_with(square(5, 5, 5))
}
