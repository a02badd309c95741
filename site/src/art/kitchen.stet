// The kitchen's furnishings. Like all the others, each is drawn standing at the origin, in a paint
// and in one of two forms.
import ../color { Color }
import ../drawing { Shape }
import ./arrange { both_sides, moved, part }
import ./palette { berry, brass, cream, flame, glass, glow, ink, oak, pine, shade, steel, tint }
import ./sketch { blob, block, disc, line, oval, polygon }

pub fn stove(paint: Color, is_lit: Bool) -> List<Shape> {
  body = [block(paint, 0, 8, 104, 76, round: 5), block(steel, 0, 82, 112, 8, round: 2)]
  oven = [block(tint(paint), -15, 16, 62, 48, round: 5), block(ink, -15, 22, 48, 32, round: 4)]
  drawers = [16, 42].flat_map(y => [
    block(shade(paint), 34, y, 24, 22, round: 3),
    disc(cream, 34, y + 11, 3),
  ])
  knobs = [-36, -18, 0, 18, 36].map(x => disc(ink, x, 73, 4))
  fire =
    part(is_lit, -15, 23, [block(flame, -15, 23, 44, 28, round: 4), oval(glow, -15, 32, 16, 8)])
  both_sides([block(steel, 42, 0, 10, 10)]) + body + oven + drawers + knobs + fire
}

pub fn kettle(paint: Color, has_handle: Bool) -> List<Shape> {
  part(has_handle, 0, 22, [line(cream, 7, "-15,22 -22,48 22,48 15,22")]) + [
    polygon(shade(paint), "14,6 32,28 26,30 12,20"),
    blob(paint, "-22,0 -24,8 -16,32 16,32 24,8 22,0"),
    block(steel, 0, 0, 42, 4),
    disc(brass, 0, 33, 3),
  ]
}

pub fn pans(paint: Color, has_third: Bool) -> List<Shape> {
  middle = part(has_third, 0, 50, pan(paint, 0, 16))
  pan(paint, -33, 13) + middle + pan(paint, 33, 14) + [block(pine, 0, 48, 98, 5, round: 2)]
}

fn pan(paint: Color, x: Int, radius: Int) -> List<Shape> {
  y = 32 - radius
  [block(steel, x, 30, 5, 20), disc(paint, x, y, radius), disc(shade(paint), x, y, radius - 4)]
}

pub fn dining_table(paint: Color, has_long_cloth: Bool) -> List<Shape> {
  hem = if has_long_cloth { 22 } else { 54 }
  scallops = List.filled_by(7, i => disc(cream, i * 20 - 60, hem, 10))
  stripes = [-50, -25, 0, 25, 50].map(x => block(tint(paint), x, hem, 8, 70 - hem))
  legs = both_sides([polygon(pine, "48,60 60,60 58,0 52,0")])
  legs + scallops + [block(paint, 0, hem, 140, 70 - hem, round: 2)] + stripes
}

pub fn teapot(paint: Color, has_spout: Bool) -> List<Shape> {
  spout = part(has_spout, 10, 14, [line(tint(paint), 8, "12,10 26,12 22,28 31,31")])
  handle = part(has_spout, -10, 16, [line(tint(paint), 6, "-14,26 -31,34 -31,8 -14,9")])
  spout + handle + [
    block(shade(paint), 0, 0, 22, 4),
    oval(paint, 0, 18, 19, 16),
    block(cream, 0, 31, 20, 4, round: 2),
    disc(cream, 0, 38, 4),
    disc(cream, 0, 17, 5),
  ]
}

pub fn cake(paint: Color, has_top_tier: Bool) -> List<Shape> {
  top = [
    block(paint, 0, 26, 28, 17, round: 3),
    block(cream, 0, 39, 30, 6, round: 3),
    disc(berry, 0, 48, 4),
  ]
  part(has_top_tier, 0, 26, top) + [
    polygon(steel, "-10,0 10,0 3,7 -3,7"),
    block(paint, 0, 9, 44, 18, round: 2),
    block(cream, 0, 23, 46, 6, round: 3),
    block(steel, 0, 6, 54, 4, round: 2),
  ]
}

pub fn window(paint: Color, is_blind_down: Bool) -> List<Shape> {
  hem = if is_blind_down { 20 } else { 57 }
  stars = [(-18, 48), (20, 44), (12, 20), (-22, 24)].flat_map(
    ((x, y)) => moved([disc(glow, 0, 0, 2)], x, y)
  )
  [block(paint, 0, 2, 76, 68, round: 3), block(glass, 0, 9, 62, 54)] + stars + [
    block(paint, 0, 9, 4, 54),
    block(paint, 0, 33, 62, 4),
    block(cream, 0, hem, 62, 63 - hem),
    block(oak, 0, hem - 2, 62, 3),
    block(tint(paint), 0, 0, 84, 6, round: 2),
  ]
}

pub fn dresser(paint: Color, has_plates: Bool) -> List<Shape> {
  hutch = [block(paint, 0, 70, 94, 100), block(shade(shade(paint)), 0, 76, 80, 88)]
  plates = [-26, 0, 26].flat_map(x => part(has_plates, x, 124, [
    disc(cream, x, 137, 12),
    disc(steel, x, 137, 6),
  ]))
  jars = [(-25, berry), (0, brass), (25, flame)].flat_map(((x, jam)) => [
    block(jam, x, 78, 16, 20, round: 3),
    block(cream, x, 96, 18, 5),
  ])
  cupboard = [block(paint, 0, 6, 100, 66), block(pine, 0, 70, 106, 8, round: 2)]
  doors = both_sides([
    block(tint(paint), 23, 14, 40, 48, round: 3),
    disc(ink, 9, 40, 3),
    block(shade(paint), 42, 0, 10, 6),
  ])
  boards = [block(paint, 0, 120, 80, 5), block(tint(paint), 0, 166, 104, 9, round: 3)]
  hutch + plates + jars + cupboard + doors + boards
}
