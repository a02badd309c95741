// Points and upright boxes. They're measured in ticks, which are small enough that a furnishing
// can creep by one without being seen to jump.

// The picture is laid out in units, each of which is about a pixel on a large screen.
pub const ticks_per_unit = 10

pub data Point { x: Int, y: Int }

// The edges are part of the box.
pub data Bounds { left: Int, top: Int, right: Int, bottom: Int }

pub fn to_units(ticks: Int) -> F64 { F64(ticks) / F64(ticks_per_unit) }

pub fn Bounds.width(self) -> Int { @right - @left }
pub fn Bounds.height(self) -> Int { @bottom - @top }
pub fn Bounds.center(self) -> Point { Point { x: (@left + @right) / 2, y: (@top + @bottom) / 2 } }

pub fn Bounds.has(self, point: Point) -> Bool {
  @left <= point.x <= @right and @top <= point.y <= @bottom
}

spec fn Bounds.surrounds(self, point: Point) -> Bool {
  @left < point.x < @right and @top < point.y < @bottom
}

// Boxes that only share an edge are clear of each other, as a teapot is of its table.
pub fn Bounds.is_clear_of(self, other: Bounds, gap: Size = 0) -> Bool {
  claim if result {
    every point: Point { not (@surrounds(point) and other.has(point)) }
  }

  claim if result {
    every here: Point {
      every there: Point {
        not (@has(here) and other.has(there))
          or (here.x - there.x).abs() >= gap
          or (here.y - there.y).abs() >= gap
      }
    }
  }

  @right + gap <= other.left
    or other.right + gap <= @left
    or @bottom + gap <= other.top
    or other.bottom + gap <= @top
}

pub fn Bounds.joined(self, other: Bounds) -> Bounds {
  Bounds {
    left: min(@left, other.left),
    top: min(@top, other.top),
    right: max(@right, other.right),
    bottom: max(@bottom, other.bottom),
  }
}

pub fn Point.bounds(self) -> Bounds { Bounds { left: @x, top: @y, right: @x, bottom: @y } }
