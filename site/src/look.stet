// The ways that a furnishing can look, and the drawing for each.
import ./art/arrange { moved, scaled }
import ./color { Color, rgb }
import ./drawing { Drawing }
import ./furnishings { Furnishing }

const shrunken_percent = 72

pub table Paint | color: Color {
  red           | rgb(0xe85d55)
  yellow        | rgb(0xf5c84c)
  green         | rgb(0x7cc98a)
  blue          | rgb(0x62aef0)
  purple        | rgb(0xb08ae8)
  pink          | rgb(0xf9b4c6)
}

// `uses_leeway` says that the furnishing has shrunk or crept, whichever it can do.
pub data Look { paint: Paint, has_detail: Bool = true, uses_leeway: Bool = false }

// The furnishing in its place in the house.
pub fn draw(furnishing: Furnishing, look: Look) -> Drawing {
  sketch = furnishing.sketch()
  shapes = sketch(look.paint.color, look.has_detail)
  posed = match furnishing.leeway {
    :shrinks if look.uses_leeway => scaled(shapes, shrunken_percent)
    :creeps(units) if look.uses_leeway => moved(shapes, units, 0)
    else => shapes
  }

  Drawing { shapes: moved(posed, furnishing.x, furnishing.room.floor.base + furnishing.height) }
}
