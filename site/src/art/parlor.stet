import ../color { Color, rgb }
import ../drawing { Shape }
import ./arrange { both_sides, moved, part, turned }
import ./palette { berry, brass, cream, flame, glow, ink, leaf, oak, pine, shade, tint }
import ./sketch { blob, block, disc, line, oval, polygon }

pub fn grandfather_clock(paint: Color, has_pendulum: Bool) -> List<Shape> {
  case = [
    block(paint, 0, 24, 44, 110),
    block(shade(paint), 0, 0, 58, 28, round: 3),
    disc(tint(paint), 0, 168, 20),
    block(paint, 0, 126, 58, 50, round: 6),
    block(ink, 0, 36, 30, 84, round: 10),
  ]
  face = [
    disc(cream, 0, 151, 20),
    line(ink, 3, "0,151 -9,157"),
    line(ink, 2, "0,151 0,167"),
    disc(ink, 0, 151, 2),
  ]
  case[..] + face + part(has_pendulum, 0, 119, [block(brass, 0, 60, 4, 59), disc(brass, 0, 56, 12)])
}

pub fn armchair(paint: Color, has_arms: Bool) -> List<Shape> {
  buttons =
    [(-16, 84), (16, 84), (0, 70), (-16, 58), (16, 58)].map(((x, y)) => disc(shade(paint), x, y, 2))
  seat = [block(shade(paint), 0, 12, 80, 20, round: 4), block(tint(paint), 0, 28, 78, 17, round: 8)]
  arm = part(has_arms, 34, 24, [
    block(shade(paint), 43, 12, 20, 48, round: 5),
    disc(paint, 43, 58, 13),
    disc(shade(paint), 43, 58, 5),
  ])
  legs = both_sides([polygon(pine, "26,14 36,14 36,0 31,0")])
  legs + [block(paint, 0, 26, 74, 80, round: 22)] + buttons + seat + both_sides(arm)
}

pub fn seascape(paint: Color, has_ship: Bool) -> List<Shape> {
  ship = [
    polygon(ink, "-20,27 22,27 14,17 -14,17"),
    polygon(berry, "1,29 1,54 21,29"),
    polygon(berry, "-2,29 -2,50 -18,29"),
  ]
  sea = polygon(rgb(0x2f6fb5), "-37,7 37,7 37,20 25,17 12,20 0,17 -12,20 -25,17 -37,20")
  [
    block(paint, 0, 0, 88, 64, round: 3),
    block(rgb(0xcdeaf2), 0, 7, 74, 50),
    disc(brass, -27, 47, 5),
  ]
    + part(has_ship, 0, 17, ship)
    + [sea]
}

pub fn cat(paint: Color, is_sitting_up: Bool) -> List<Shape> {
  features = both_sides([
    polygon(paint, "3,8 12,17 12,3"),
    oval(ink, 5, 1, 2, if is_sitting_up { 3 } else { 1 }),
  ])
  head = [oval(paint, 0, 0, 13, 11)] + features + [polygon(berry, "-2,-3 2,-3 0,-6")]
  tail = if is_sitting_up { "12,4 30,4 20,24 28,34" } else { "12,6 28,10 30,3 8,3" }
  body = if is_sitting_up {
    "-20,0 -20,10 -16,38 2,34 20,10 18,0"
  } else {
    "-22,0 -24,8 -12,22 14,26 26,10 22,0"
  }

  (x, y) = if is_sitting_up { (-9, 37) } else { (-16, 12) }
  [line(tint(paint), 5, tail), blob(shade(paint), body)] + moved(head, x, y)
}

pub fn fern(paint: Color, is_lush: Bool) -> List<Shape> {
  extra = part(is_lush, 0, 30, both_sides(frond(shade(leaf), 33)))
  pot = [polygon(paint, "-15,0 15,0 21,30 -21,30"), block(tint(paint), 0, 27, 48, 9, round: 2)]
  extra + both_sides(frond(leaf, 16)) + frond(tint(leaf), 0) + pot
}

fn frond(color: Color, degrees: Int) -> List<Shape> {
  turned([blob(color, "0,22 -2,50 -11,76 0,102 11,76 2,50")], degrees, 0, 30)
}

pub fn fireplace(paint: Color, is_lit: Bool) -> List<Shape> {
  bricks = both_sides(
    [(48, 14), (50, 38), (48, 62), (40, 86), (13, 86)].map(
      ((x, y)) => block(shade(paint), x, y, 16, 8, round: 1)
    )
  )
  hearth = [block(ink, 0, 20, 72, 58, round: 24), block(ink, 0, 0, 72, 46)]
  fire = [
    blob(flame, "-24,8 -28,30 -14,52 -10,34 2,78 12,36 22,52 28,24 22,8"),
    blob(glow, "-12,8 -14,22 1,48 14,22 12,8"),
  ]
  logs = [line(oak, 8, "-26,5 24,12"), line(pine, 8, "26,5 -22,12")]
  mantel = [block(cream, 0, 101, 130, 9, round: 2)]
  [block(paint, 0, 0, 120, 102)] + bricks + hearth + part(is_lit, 0, 10, fire) + logs + mantel
}

pub fn vase(paint: Color, has_flowers: Bool) -> List<Shape> {
  flowers = [(-14, 48), (0, 57), (14, 47)].flat_map(((x, y)) => [
    line(leaf, 2, "0,26 {x},{y}"),
    disc(cream, x, y, 8),
    disc(brass, x, y, 3),
  ])
  part(has_flowers, 0, 26, flowers) + [
    blob(paint, "-8,0 -20,10 -12,24 -4,28 4,28 12,24 20,10 8,0"),
    polygon(paint, "-5,24 5,24 9,33 -9,33"),
  ]
}

pub fn candlestick(paint: Color, has_branches: Bool) -> List<Shape> {
  branch = part(has_branches, 0, 18, [line(brass, 4, "0,14 17,12 17,26")] + candle(paint, 17, 26))
  both_sides(branch) + [polygon(brass, "-11,0 11,0 2,7 2,30 -2,30 -2,7")] + candle(paint, 0, 30)
}

fn candle(paint: Color, x: Int, y: Int) -> List<Shape> {
  [block(paint, x, y, 8, 20), block(brass, x, y - 2, 12, 3), oval(glow, x, y + 26, 3, 5)]
}
