import ../drawing { Drawing }
import ../geometry { Bounds }
import ./arrange { both_sides, part, turned }
import ./palette { ink }

fn edges(shapes: [Shape]) -> (Int, Int, Int, Int) {
  Bounds { left, top, right, bottom } = Drawing { shapes }.bounds()
  (left, top, right, bottom)
}

test "a block stands on its base, whether or not it's rounded" {
  expect edges([block(ink, 5, 2, 20, 10, round: each(0, 3))]) == (-50, -120, 150, -20)
}

test "a line is as wide as it's asked to be" {
  expect edges([line(ink, 4, "0,0 0,10 0,30")]) == (-20, -300, 20, 0)
}

test "shapes turn clockwise, and can be mirrored" {
  post = [block(ink, 0, 0, 2, 10)]
  expect edges(turned(post, 90, 0, 0)) == (0, -10, 100, 10)
  expect edges(both_sides([disc(ink, 10, 0, 2)])) == (-120, -20, 120, 20)
}

test "a part that's gone keeps its corners, all at one point" {
  gone = part(false, 3, 4, [disc(ink, 10, 0, 2)])
  expect edges(gone) == (30, -40, 30, -40) and gone[0].corners.size == 28
}
