// The building itself, which bends with each snore but never changes.
import ../color { Color, rgb }
import ../drawing { Shape }
import ../geometry { Point, ticks_per_unit }
import ../rooms { Floor, Room, room_height }
import ./arrange { both_sides, moved }
import ./palette { cream, oak, shade, tint, walnut }
import ./sketch { blob, block, line, polygon }

const straw = rgb(0xc9984a)
const brick = rgb(0xa4523f)
const plaster = rgb(0xd9c6a5)
const stone = rgb(0x6b6780)

pub fn shapes() -> List<Shape> {
  papered = Room.all.filter(room => room != :attic).flat_map(room => wallpaper(room))
  (chimney() + thatch() + walls() + papered + attic() + floors() + shelves()).map(made_bendable)
}

fn chimney() -> List<Shape> {
  [
    block(brick, 390, 620, 56, 106),
    block(shade(brick), 378, 702, 22, 8),
    block(shade(brick), 403, 688, 20, 8),
    block(tint(brick), 390, 722, 70, 12),
  ]
}

fn thatch() -> List<Shape> {
  roof = [
    blob(
      shade(straw),
      "-540,418 -520,500 -470,600 -340,730 -250,742 250,742 340,730 470,600 520,500 540,418 470,430 -470,430",
    ),
    blob(
      straw,
      "-530,436 -510,510 -466,606 -338,736 -250,748 250,748 338,736 466,606 510,510 530,436 470,446 -470,446",
    ),
  ]
  side_straws = [
    "-492,470 -478,515", "-474,474 -462,512", "-468,545 -444,586", "-440,566 -410,602",
    "-420,618 -386,656", "-384,628 -354,660", "-356,680 -326,708",
  ]
  top_straws =
    List.filled_by(8, i => "{-20 - i * 38},{690 + i % 2 * 8} {-20 - i * 36},{712 + i % 2 * 6}")
  ridge = List
    .filled_by(15, i => i * 36 - 252)
    .flat_map(x => moved([polygon(tint(straw), "-19,12 -19,0 0,-14 19,0 19,12")], x, 739))
  roof
    + both_sides(
      side_straws.map(points => straw_at(points)) + top_straws.map(points => straw_at(points))
    )
    + ridge
}

fn straw_at(points: Str) -> Shape { line(shade(straw), 3, points) }

fn walls() -> List<Shape> {
  [block(plaster, 0, 0, 968, 448), block(walnut, 0, 0, 940, 462), block(stone, 0, -12, 992, 16)]
}

// The stripes are faint, so that a change that's plain against the wall is plain against them too.
fn wallpaper(room: Room) -> List<Shape> {
  (middle, width, base) = ((room.left + room.right) / 2, room.right - room.left, room.floor.base)
  stripes = List.filled_by(
    width / 40,
    i => block(faded(room.wall), room.left + 22 + i * 40, base, 12, room_height),
  )
  [block(room.wall, middle, base, width, room_height)] + stripes + [
    block(shade(room.wall), middle, base, width, 10),
    block(shade(room.wall), middle, base + room_height - 7, width, 7),
  ]
}

fn attic() -> List<Shape> {
  wall = Room.attic.wall
  boards = [(500, 437), (540, 424), (580, 383), (620, 342), (655, 306)].map(
    ((height, reach)) => block(faded(wall), 0, height - 3, 2 * reach, 3)
  )
  [
    polygon(walnut, "-464,456 -436,546 -295,683 295,683 436,546 464,456"),
    polygon(wall, "-450,462 -425,540 -290,672 290,672 425,540 450,462"),
  ] + boards
}

fn faded(wall: Color) -> Color { wall.toward(cream, 45) }

fn floors() -> List<Shape> {
  Floor.all.map(floor => block(oak, 0, floor.base - 6, 920, 6))
}

fn shelves() -> List<Shape> {
  shelf(-295, 378, 60) + shelf(205, 398, 90) + shelf(205, 334, 118)
}

fn shelf(x: Int, height: Int, width: Int) -> List<Shape> {
  bracket = moved([polygon(walnut, "0,-5 8,-5 0,-13")], 8 - width / 2, 0)
  moved(both_sides(bracket) + [block(oak, 0, -5, width, 5)], x, height)
}

// Adds corners along each long edge, so that it can curve.
fn made_bendable(shape: Shape) -> Shape {
  var corners = List<Point>()
  for i, from in shape.corners {
    to = shape.corners[(i + 1) % shape.corners.size]
    (dx, dy) = (to.x - from.x, to.y - from.y)
    pieces = 1 + max(dx.abs(), dy.abs()) / (50 * ticks_per_unit)
    for piece in 0..pieces {
      corners.push(Point { x: from.x + dx * piece / pieces, y: from.y + dy * piece / pieces })
    }
  }

  Shape { color: shape.color, corners }
}
