// Puts cut-out shapes on the screen.
import colors
import ../color { Color }
import ../drawing { Shape }
import ../geometry { Bounds, to_units }
import ../snore { Breath }

// A fill or a style can't take just any text, but it can take Stet's own kind of color.
pub fn ink_of(color: Color) -> colors.Color {
  colors.rgb(u8(color.red), u8(color.green), u8(color.blue))
}

// Each corner moves with the breath, if one is given.
pub view Shapes(shapes: [Shape], breath: Breath = Breath {}) {
  for i, shape in shapes key i {
    <Polygon color={shape.color} points={bent_points(shape, breath)}/>
  }
}

view Polygon(color: Color, points: Str) {
  <polygon fill={ink_of(color)} points={points}/>
}

fn bent_points(shape: Shape, breath: Breath) -> Text {
  var points = ""
  for corner in shape.corners {
    (x, y) = breath.bend(to_units(corner.x), to_units(corner.y))
    points.add("{to_tenths(x)},{to_tenths(y)} ")
  }

  points
}

fn to_tenths(length: F64) -> F64 { (length * 10.0).round() / 10.0 }

// A rounded box, `margin` units outside the bounds.
pub view Frame(bounds: Bounds, margin: F64, radius: F64 = 9.0, ...rect) {
  <rect
    x={to_units(bounds.left) - margin}
    y={to_units(bounds.top) - margin}
    width={to_units(bounds.width()) + 2.0 * margin}
    height={to_units(bounds.height()) + 2.0 * margin}
    rx={radius}
    ...
  />
}
