// How a snore bends the house. Everything here is in the picture's units, where y goes down.
import ./geometry { Point, to_units }

// How many milliseconds a snore takes, and how far into it the house is fullest.
pub const length = 4000
pub const fullest = 1700

pub table Snorer | label: Str | strength: F64 {
  whiffler       | "Whiffler" | 0.4
  rumbler        | "Rumbler"  | 0.75
  foghorn        | "Foghorn"  | 1.15
}

// `swell` is positive when the house is puffed up, and `lean` when it tips to the right.
pub data Breath { swell: F64 = 0.0, lean: F64 = 0.0 }

// The swell at each turning point: a long breath in, a collapse, and a small rebound.
const turns = [(0, 0.0), (fullest, 1.0), (2750, -0.6), (3450, 0.14), (length, 0.0)]

pub fn breath_at(time: Size, snorer: Snorer) -> Breath {
  swell = swell_at(time % length) * snorer.strength

  // Each snore tips the house a different way, so that no two look alike.
  Breath { swell, lean: swell * (F64(time / length) * 2.4).sin() }
}

fn swell_at(time: Int) -> F64 {
  next = turns.partition_point(turn => turn.0 <= time)
  ((from_time, from), (to_time, to)) = (turns[next - 1], turns[next])
  share = F64(time - from_time) / F64(to_time - from_time)
  from + (to - from) * share * share * (3.0 - 2.0 * share)
}

// Where a point of the house goes. The walls bow out, the floors arch, and the ground stays put.
pub fn Breath.bend(self, x: F64, y: F64) -> (F64, F64) {
  (across, up) = (x / 520.0, -y / 860.0)
  widening = 0.6 * up * (1.0 - up)
  rising = 0.02 + 0.08 * (1.0 - across * across)
  (x * (1.0 + @swell * widening) + @lean * 36.0 * up * up, y * (1.0 + @swell * rising))
}

// An SVG matrix, whose letters these are.
pub data Matrix { a: F64, b: F64, c: F64, d: F64, e: F64, f: F64 }

// The matrix that matches the bend near a point. A furnishing is small enough to ride on one, which
// is much quicker than moving each of its corners on every frame.
pub fn Breath.near(self, point: Point) -> Matrix {
  (x, y) = (to_units(point.x), to_units(point.y))
  (here, right, below) = (@bend(x, y), @bend(x + 1.0, y), @bend(x, y + 1.0))
  (a, b, c, d) = (right.0 - here.0, right.1 - here.1, below.0 - here.0, below.1 - here.1)
  Matrix { a, b, c, d, e: here.0 - a * x - c * y, f: here.1 - b * x - d * y }
}

pub fn Matrix.text(self) -> Text {
  "matrix({[@a, @b, @c, @d, @e, @f].map(number => number.to_fixed(4)).join(" ")})"
}
