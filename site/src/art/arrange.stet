// Ways to move shapes about once they're cut out. Lengths are in units, as in a sketch.
import math { tau }
import ../drawing { Shape }
import ../geometry { Point }
import ./sketch { at, offset }

pub fn moved(shapes: [Shape], x: Int, height: Int) -> List<Shape> {
  step = at(x, height)
  bent(shapes, point => Point { x: point.x + step.x, y: point.y + step.y })
}

// The point at `x` and `height` stays where it is.
pub fn scaled(shapes: [Shape], percent: Int, x: Int = 0, height: Int = 0) -> List<Shape> {
  pivot = at(x, height)
  share = F64(percent) / 100.0
  bent(
    shapes,
    point => offset(pivot, F64(point.x - pivot.x) * share, F64(point.y - pivot.y) * share),
  )
}

// Turns the shapes clockwise, round the point at `x` and `height`.
pub fn turned(shapes: [Shape], degrees: Int, x: Int, height: Int) -> List<Shape> {
  pivot = at(x, height)
  angle = F64(degrees) * tau / 360.0
  bent(shapes, point => {
    (dx, dy) = (F64(point.x - pivot.x), F64(point.y - pivot.y))
    offset(pivot, dx * angle.cos() - dy * angle.sin(), dx * angle.sin() + dy * angle.cos())
  })
}

// The shapes, and then their mirror images.
pub fn both_sides(shapes: [Shape]) -> List<Shape> {
  shapes + bent(shapes, point => Point { x: -point.x, y: point.y })
}

// A part that can come and go. While it's gone it's shrunk to a point, from which it can grow back.
pub fn part(is_there: Bool, x: Int, height: Int, shapes: [Shape]) -> List<Shape> {
  scaled(shapes, if is_there { 100 } else { 0 }, x, height)
}

fn bent(shapes: [Shape], move: fn(Point) -> Point) -> List<Shape> {
  shapes.map(shape => Shape {
    color: shape.color,
    corners: shape.corners.map(point => move(point)),
  })
}
