// Plain drawings and plans for the tests of the rules.
import ../change { Change, Proposal }
import ../color { Color, rgb }
import ../drawing { Drawing, Shape }
import ../geometry { Point }
import ../night { Start }
import ../plan { Plan }

pub const black = rgb(0x000000)
pub const white = rgb(0xffffff)

// The square's top left corner and its side are in ticks.
pub fn square(x: Int, y: Int, side: Int, color: Color = white) -> Drawing {
  corners =
    [(0, 0), (side, 0), (side, side), (0, side)].map(((dx, dy)) => Point { x: x + dx, y: y + dy })
  Drawing { shapes: [Shape { color, corners }] }
}

// A change of one square to another, against a black wall.
pub fn proposal(item: Size, before: Drawing, after: Drawing, start: Start = 0) -> Proposal {
  Proposal { item, before, after, wall: black, start, story: "changed" }
}

pub fn accepted(item: Size, before: Drawing, after: Drawing, start: Start = 0) -> Change {
  Change.accept(proposal(item, before, after, start)) else panic("the sample isn't plain")
}

// A square of a row, where it is at dusk. They're 300 ticks wide, and begin 2000 ticks apart.
fn square_in_row(item: Size) -> Drawing { square(item * 2000, 0, 300) }

// Takes a square of a row to where its left side is at `to`.
pub fn slide(item: Size, to: Int, start: Start = 0) -> Change {
  accepted(item, square_in_row(item), square(to, 0, 300), start)
}

// A row of squares. The first few slide 500 ticks to the right, one from each of the `starts`.
pub fn row_of(count: Size, starts: [Int] = []) -> Plan {
  var plan = Plan(List.filled_by(count, item => square_in_row(item)))
  for item, start in starts {
    if not plan.admit(slide(item, item * 2000 + 500, start)) { panic("the sample has no room") }
  }

  plan
}
