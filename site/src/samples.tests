// Plain drawings for the tests of the rules.
import ./color { Color, rgb }
import ./drawing { Drawing, Shape }
import ./geometry { Point }

pub const black = rgb(0x000000)
pub const white = rgb(0xffffff)

// The square's top left corner and its side are in ticks.
pub fn square(x: Int, y: Int, side: Int, color: Color = white) -> Drawing {
  corners =
    [(0, 0), (side, 0), (side, side), (0, side)].map(((dx, dy)) => Point { x: x + dx, y: y + dy })
  Drawing { shapes: [Shape { color, corners }] }
}
