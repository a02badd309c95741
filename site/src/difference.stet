// Judges whether two drawings are plainly different with the house at rest. It counts the square
// units in whose middles they show clearly different colors.
import ./color { Color }
import ./drawing { Drawing, Shape }
import ./geometry { Point, ticks_per_unit }

// Two colors are clearly different from this contrast up. Black against white is 255.
const clear_contrast = 60

// A change is plain if it alters this many square units, which is about the size of the rubber
// duck's hat.
pub const plain_area = 400

// Where a level line crosses a shape's edges. Each crossing is the first x that's past its edge.
data Slice { color: Color, crossings: List<Int> }

// How many square units look clearly different, when each drawing is seen against the wall. It
// slices the shapes once for each row, so that a square needn't look at every edge.
pub fn changed_area(before: Drawing, after: Drawing, wall: Color) -> Int {
  claim if before == after { result == 0 }
  claim result == counted_area(before, after, wall)

  bounds = before.bounds().joined(after.bounds())
  columns = middles(bounds.left, bounds.right)
  middles(bounds.top, bounds.bottom).sum(y => changed_in_row(before, after, wall, columns, y))
}

// The middle of each unit between two edges.
fn middles(from: Int, to: Int) -> List<Int> {
  claim every i, middle in result { middle == from + 5 + 10 * i and middle < to }
  claim from + 5 + 10 * result.size >= to

  first = from + ticks_per_unit / 2
  List.filled_by(max((to - first).ceil_div(ticks_per_unit), 0), i => first + i * ticks_per_unit)
}

fn changed_in_row(before: Drawing, after: Drawing, wall: Color, columns: [Int], y: Int) -> Int {
  claim result == columns.count(x => differs_at(before, after, wall, Point { x, y }))

  (was, now) = (slices(before, y), slices(after, y))
  if was == now { return 0 }
  columns.count(x => color_in(was, wall, x).contrast(color_in(now, wall, x)) >= clear_contrast)
}

fn slices(drawing: Drawing, y: Int) -> List<Slice> {
  claim every wall: Color {
    every x: Int {
      shown(result, wall, x) == color_at(drawing.shapes, wall, Point { x, y })
    }
  }

  var found = List<Slice>()
  for shape in drawing.shapes {
    crossings = crossings_of(shape, y)
    if not crossings.is_empty() { found.push(Slice { color: shape.color, crossings }) }
  }

  found
}

fn crossings_of(shape: Shape, y: Int) -> List<Int> {
  claim every x: Int { is_inside(result, x) == covers(shape, Point { x, y }) }

  var crossings = List<Int>()
  var from = shape.corners.last() else return crossings
  for at, to in shape.corners {
    invariant from == shape.corners[if at == 0 { shape.corners.size - 1 } else { at - 1 }]
    invariant every x: Int {
      crossings.count(edge => x < edge) == edges_to_right(shape.corners, at, Point { x, y })
    }

    if (from.y > y) != (to.y > y) { crossings.push(crossing(from, to, y)) }
    from = to
  }

  crossings
}

fn crossing(from: Point, to: Point, y: Int) -> Int {
  require (from.y > y) != (to.y > y)
  claim every x: Int { (x < result) == passes_right_of(from, to, Point { x, y }) }

  (run, rise) = ((to.x - from.x) * (y - from.y), to.y - from.y)
  from.x + (if rise > 0 { run.ceil_div(rise) } else { run.floor_div(rise) + 1 })
}

fn color_in(row: [Slice], wall: Color, x: Int) -> Color {
  claim result == shown(row, wall, x)

  for slice in reverse row {
    if is_inside(slice.crossings, x) { return slice.color }
  }

  wall
}

fn is_inside(crossings: [Int], x: Int) -> Bool { crossings.count(edge => x < edge) % 2 == 1 }

// What color_in gives, in a form that a proof can follow as slices are added.
spec fn shown(row: [Slice], wall: Color, x: Int) -> Color {
  top = row.last() else return wall
  if is_inside(top.crossings, x) { top.color } else { shown(row[..row.size - 1], wall, x) }
}

// The rest says what the measure means, a square at a time. It's never run.
spec fn counted_area(before: Drawing, after: Drawing, wall: Color) -> Int {
  bounds = before.bounds().joined(after.bounds())
  columns = middles(bounds.left, bounds.right)
  middles(bounds.top, bounds.bottom)
    .sum(y => columns.count(x => differs_at(before, after, wall, Point { x, y })))
}

spec fn differs_at(before: Drawing, after: Drawing, wall: Color, point: Point) -> Bool {
  color_at(before.shapes, wall, point).contrast(color_at(after.shapes, wall, point))
    >= clear_contrast
}

spec fn color_at(shapes: [Shape], wall: Color, point: Point) -> Color {
  top = shapes.last() else return wall
  if covers(top, point) { top.color } else { color_at(shapes[..shapes.size - 1], wall, point) }
}

// A point is inside a polygon if a ray from it crosses an odd number of edges.
spec fn covers(shape: Shape, point: Point) -> Bool {
  edges_to_right(shape.corners, shape.corners.size, point) % 2 == 1
}

// Of the edges that end at the first `count` corners, how many pass to the right of the point.
spec fn edges_to_right(corners: [Point], count: Int, point: Point) -> Int {
  if count <= 0 or count > corners.size { return 0 }
  from = corners[if count == 1 { corners.size - 1 } else { count - 2 }]
  edges_to_right(corners, count - 1, point)
    + (if passes_right_of(from, corners[count - 1], point) { 1 } else { 0 })
}

spec fn passes_right_of(from: Point, to: Point, point: Point) -> Bool {
  if (from.y > point.y) == (to.y > point.y) { return false }
  side = (to.x - from.x) * (point.y - from.y) - (point.x - from.x) * (to.y - from.y)
  (side > 0) == (to.y > from.y)
}
