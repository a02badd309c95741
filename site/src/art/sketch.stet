// Scissors for cutting out shapes. Lengths are in units, and heights go up from the ground. A list
// of points is written as in SVG, as in "0,0 10,20".
import math { tau }
import ../color { Color }
import ../drawing { Shape }
import ../geometry { Point, ticks_per_unit }

pub fn at(x: Int, height: Int) -> Point {
  Point { x: x * ticks_per_unit, y: -height * ticks_per_unit }
}

pub fn polygon(color: Color, points: Str) -> Shape { Shape { color, corners: parse(points) } }

// A polygon with its corners worn smooth.
pub fn blob(color: Color, points: Str) -> Shape {
  var corners = parse(points)
  for _ in 0..3 { corners = cut_corners(corners + [corners[0]]) }
  Shape { color, corners }
}

// A rectangle that's centered on `x`, and stands at `base`.
pub fn block(color: Color, x: Int, base: Int, width: Int, height: Int, round: Int = 0) -> Shape {
  foot = at(x, base + round)
  reach = (width - 2 * round) * ticks_per_unit / 2
  rise = (height - 2 * round) * ticks_per_unit
  var corners = List<Point>()
  for quarter, (dx, dy) in [(reach, 0), (-reach, 0), (-reach, -rise), (reach, -rise)] {
    center = Point { x: foot.x + dx, y: foot.y + dy }
    for step in 0..(if round == 0 { 1 } else { 6 }) {
      corners.push(on_oval(center, round, round, F64(quarter * 5 + step) / 20.0))
    }
  }

  Shape { color, corners }
}

pub fn oval(color: Color, x: Int, height: Int, across: Int, up: Int) -> Shape {
  Shape {
    color,
    corners: List.filled_by(28, i => on_oval(at(x, height), across, up, F64(i) / 28.0)),
  }
}

pub fn disc(color: Color, x: Int, height: Int, radius: Int) -> Shape {
  oval(color, x, height, radius, radius)
}

// A strip that runs from the first point to the last, and bends toward any between them.
pub fn line(color: Color, width: Int, points: Str) -> Shape {
  spine = smoothed(parse(points))
  half = F64(width * ticks_per_unit) / 2.0
  one_side = List.filled_by(spine.size, i => beside(spine, i, half))
  other_side = List.filled_by(spine.size, i => beside(spine, i, -half))
  Shape { color, corners: one_side + other_side.reversed() }
}

fn smoothed(points: [Point]) -> List<Point> {
  if points.size == 2 { return points }
  var spine = cut_corners(cut_corners(cut_corners(points)))
  spine.insert(0, points[0])
  spine.push(points[points.size - 1])
  spine
}

fn beside(spine: [Point], i: Int, distance: F64) -> Point {
  (behind, ahead) = (spine[max(i - 1, 0)], spine[min(i + 1, spine.size - 1)])
  heading = F64(ahead.y - behind.y).atan2(F64(ahead.x - behind.x))
  offset(spine[i], -distance * heading.sin(), distance * heading.cos())
}

// Chaikin's step, which keeps the middle half of each edge.
fn cut_corners(points: [Point]) -> List<Point> {
  var cut = List<Point>()
  for i in 1..points.size {
    (from, to) = (points[i - 1], points[i])
    cut.push(Point { x: (3 * from.x + to.x) / 4, y: (3 * from.y + to.y) / 4 })
    cut.push(Point { x: (from.x + 3 * to.x) / 4, y: (from.y + 3 * to.y) / 4 })
  }

  cut
}

fn on_oval(center: Point, across: Int, up: Int, turns: F64) -> Point {
  angle = turns * tau
  offset(center, F64(across * ticks_per_unit) * angle.cos(), F64(up * ticks_per_unit) * angle.sin())
}

pub fn offset(point: Point, dx: F64, dy: F64) -> Point {
  Point { x: point.x + nearest(dx), y: point.y + nearest(dy) }
}

fn nearest(ticks: F64) -> Int { ticks.round().to_int() else panic("a length isn't finite") }

fn parse(points: Str) -> List<Point> {
  points.split(' ').list().map(pair => parse_point(pair) else panic("a point isn't written as x,y"))
}

fn parse_point(pair: Str) -> Point? {
  (x, some(height)) = pair.cut(',') else return none
  at(try x.to_int(), try height.to_int())
}
