// Judges whether two drawings are plainly different with the house at rest. It lays a grid over
// them, and counts the cells in which they show clearly different colors.
import ./color { Color }
import ./drawing { Drawing, Shape }
import ./geometry { Bounds, Point, ticks_per_unit }

// The side of a cell, in units.
const cell_side = 3

// Two colors are clearly different from this contrast up. Black against white is 255.
const clear_contrast = 60

// A change is plain if it alters this many square units, which is about the size of the rubber
// duck's hat.
pub const plain_area = 400

// How many square units look clearly different, when each drawing is seen against the wall.
pub fn changed_area(before: Drawing, after: Drawing, wall: Color) -> Int {
  claim if before == after { result == 0 }

  cells = cell_centers(before.bounds().joined(after.bounds()))
  cells.count(cell => differs_at(before, after, wall, cell)) * cell_side * cell_side
}

fn differs_at(before: Drawing, after: Drawing, wall: Color, point: Point) -> Bool {
  color_at(before, wall, point).contrast(color_at(after, wall, point)) >= clear_contrast
}

fn cell_centers(bounds: Bounds) -> List<Point> {
  step = cell_side * ticks_per_unit
  var centers = List<Point>()
  for y in (bounds.top + step / 2)..bounds.bottom by step {
    for x in (bounds.left + step / 2)..bounds.right by step { centers.push(Point { x, y }) }
  }

  centers
}

fn color_at(drawing: Drawing, wall: Color, point: Point) -> Color {
  drawing.shapes.last_where(shape => covers(shape, point))?.color else wall
}

// A point is inside a polygon if a ray from it crosses an odd number of edges.
fn covers(shape: Shape, point: Point) -> Bool {
  var from = shape.corners.last() else return false
  var is_inside = false
  for to in shape.corners {
    if passes_right_of(from, to, point) { is_inside = not is_inside }
    from = to
  }

  is_inside
}

fn passes_right_of(from: Point, to: Point, point: Point) -> Bool {
  if (from.y > point.y) == (to.y > point.y) { return false }
  side = (to.x - from.x) * (point.y - from.y) - (point.x - from.x) * (to.y - from.y)
  (side > 0) == (to.y > from.y)
}
