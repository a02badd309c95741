// Plain drawings for the tests of the rules.
import ../change { Change, Proposal }
import ../color { Color, rgb }
import ../drawing { Drawing, Shape }
import ../geometry { Point }
import ../night { Start }

pub const black = rgb(0x000000)
pub const white = rgb(0xffffff)

// The square's top left corner and its side are in ticks.
pub fn square(x: Int, y: Int, side: Int, color: Color = white) -> Drawing {
  corners =
    [(0, 0), (side, 0), (side, side), (0, side)].map(((dx, dy)) => Point { x: x + dx, y: y + dy })
  Drawing { shapes: [Shape { color, corners }] }
}

// A change of one square to another, against a black wall.
pub fn proposal(item: Size, before: Drawing, after: Drawing, start: Start = 0) -> Proposal {
  Proposal { item, before, after, wall: black, start, story: "changed" }
}

pub fn accepted(item: Size, before: Drawing, after: Drawing, start: Start = 0) -> Change {
  Change.accept(proposal(item, before, after, start)) else panic("the sample isn't plain")
}
