// A furnishing is drawn as a stack of solid polygons, like cut paper. The rules judge the very
// polygons that the page shows.
import ./color { Color }
import ./geometry { Bounds, Point }
import ./progress { Progress, between, complete }

pub data Shape { color: Color, corners: List<Point> }

// Later shapes lie on top of earlier ones.
pub data Drawing { shapes: List<Shape> }

pub spec fn Shape.fits(self, bounds: Bounds) -> Bool {
  every corner in @corners { bounds.has(corner) }
}

pub spec fn Drawing.fits(self, bounds: Bounds) -> Bool {
  every shape in @shapes { shape.fits(bounds) }
}

// The smallest box round the drawing. An empty drawing's is at the origin.
pub fn Drawing.bounds(self) -> Bounds {
  claim @fits(result)
  claim result.left <= result.right and result.top <= result.bottom

  var bounds = (@shapes.first()?.corners.first() else Point { x: 0, y: 0 }).bounds()
  for shape in @shapes {
    for corner in shape.corners { bounds = bounds.joined(corner.bounds()) }
  }

  bounds
}

// One drawing can turn into another only if each corner has a counterpart to move to.
pub fn Drawing.pairs_with(self, other: Drawing) -> Bool {
  @shapes.size == other.shapes.size
    and every i in 0..@shapes.size { @shapes[i].corners.size == other.shapes[i].corners.size }
}

// Every corner moves in a straight line, so the drawing stays in any box that holds both its ends.
pub fn Drawing.toward(self, other: Drawing, progress: Progress) -> Drawing {
  proved require @pairs_with(other)
  claim if progress == 0 { result == self }
  claim if progress == complete { result == other }
  claim every bounds: Bounds {
    if @fits(bounds) and other.fits(bounds) { result.fits(bounds) }
  }

  Drawing {
    shapes: List.filled_by(@shapes.size, i => @shapes[i].toward(other.shapes[i], progress)),
  }
}

fn Shape.toward(self, other: Shape, progress: Progress) -> Shape {
  corners = List.filled_by(@corners.size, i => moved(@corners[i], other.corners[i], progress))
  Shape { color: @color.toward(other.color, progress), corners }
}

fn moved(from: Point, to: Point, progress: Progress) -> Point {
  Point { x: between(from.x, to.x, progress), y: between(from.y, to.y, progress) }
}
