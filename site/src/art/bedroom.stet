import ../color { Color }
import ../drawing { Shape }
import ./arrange { both_sides, moved, part }
import ./palette { berry, brass, cream, glass, glow, ink, shade, skin, steel, tint, walnut }
import ./sketch { blob, block, disc, line, oval, polygon }

pub fn wardrobe(paint: Color, is_open: Bool) -> List<Shape> {
  frame = [
    oval(tint(paint), 0, 172, 30, 13),
    block(paint, 0, 7, 98, 162),
    block(tint(paint), 0, 165, 106, 9, round: 3),
    block(shade(paint), 0, 14, 84, 22, round: 3),
    block(ink, 22, 43, 39, 115),
  ]
  eyes = [12, 24].flat_map(x => [oval(glow, x, 116, 4, 6), disc(ink, x - 1, 115, 2)])
  (middle, width, knob) = if is_open { (38, 8, 37) } else { (22, 40, 8) }
  doors = [block(tint(paint), -22, 42, 40, 117), block(tint(paint), middle, 42, width, 117)]
  knobs = [(-8, 96), (knob, 96), (-20, 25), (20, 25)].map(((x, y)) => disc(walnut, x, y, 3))
  both_sides([block(shade(paint), 40, 0, 12, 8)]) + frame + eyes + doors + knobs
}

pub fn nightstand(paint: Color, has_books: Bool) -> List<Shape> {
  books = [block(berry, 0, 12, 36, 7), block(cream, -2, 19, 32, 6), block(brass, 1, 25, 30, 6)]
  both_sides([block(shade(paint), 24, 0, 6, 40)]) + part(has_books, 0, 12, books) + [
    block(shade(paint), 0, 8, 48, 4),
    block(paint, 0, 36, 54, 20),
    block(tint(paint), 0, 54, 62, 6, round: 2),
    disc(walnut, 0, 45, 3),
  ]
}

pub fn lamp(paint: Color, has_shade: Bool) -> List<Shape> {
  lampshade = [
    polygon(paint, "-23,30 23,30 13,58 -13,58"),
    block(tint(paint), 0, 28, 48, 5, round: 2),
  ]
  [
    block(brass, 0, 0, 22, 4, round: 2),
    block(brass, 0, 2, 4, 34),
    oval(cream, 0, 13, 9, 10),
    disc(glow, 0, 41, 7),
  ] + part(has_shade, 0, 46, lampshade)
}

pub fn alarm_clock(paint: Color, has_bells: Bool) -> List<Shape> {
  bells = part(has_bells, 0, 22, both_sides([disc(brass, 16, 39, 11)]))
  bells + both_sides([polygon(steel, "6,8 12,8 17,0 13,0")]) + [
    disc(paint, 0, 22, 19),
    disc(cream, 0, 22, 13),
    line(ink, 2, "0,22 0,32"),
    line(ink, 2, "0,22 -6,26"),
  ]
}

pub fn quilt(paint: Color, has_patches: Bool) -> List<Shape> {
  spots = [
    (-50, 14), (-22, 14), (6, 14), (34, 14), (-36, 33), (-8, 33), (20, 33), (48, 30), (-22, 51),
  ]
  patches = spots.flat_map(
    ((x, y)) => moved(
      part(has_patches, 0, 0, [polygon(walnut, "-9,0 0,9 9,0 0,-9"), disc(cream, 0, 0, 3)]),
      x,
      y,
    )
  )
  [
    blob(paint, "-70,10 -70,44 -54,60 -20,78 16,54 36,42 56,60 70,50 70,10"),
    block(paint, 0, 0, 140, 36, round: 4),
    line(cream, 10, "-65,0 -67,34 -58,58"),
  ] + patches
}

pub fn portrait(paint: Color, has_beard: Bool) -> List<Shape> {
  sitter = [
    polygon(berry, "-19,7 -14,20 14,20 19,7"),
    oval(skin, 0, 36, 12, 14),
    block(ink, 0, 46, 32, 3),
    block(ink, 0, 47, 20, 11),
  ]
  beard = part(has_beard, 0, 28, [blob(ink, "-17,42 -9,32 9,32 17,42 19,16 0,4 -19,16")])
  [block(paint, 0, 0, 60, 68, round: 5), block(cream, 0, 7, 46, 54, round: 2)][..]
    + sitter
    + beard
    + both_sides([disc(ink, 5, 39, 2)])
}

pub fn curtains(paint: Color, are_drawn: Bool) -> List<Shape> {
  window = [
    block(cream, 0, 14, 96, 102),
    block(glass, 0, 20, 84, 90),
    disc(glow, -14, 88, 2),
    disc(glow, 20, 44, 2),
    block(cream, 0, 20, 4, 90),
    block(cream, 0, 62, 84, 4),
  ]
  (top, waist, hem) = if are_drawn { (5, 9, 7) } else { (16, 48, 38) }
  drape = [
    polygon(paint, "58,122 {top},122 {(top + waist) / 2 - 2},78 {waist},44 {hem},0 58,0"),
    line(shade(paint), 3, "{(top + 58) / 2},120 {(waist + 60) / 2},44 {(hem + 58) / 2},3"),
    disc(brass, 60, 123, 5),
  ]
  window + both_sides(drape) + [block(brass, 0, 121, 120, 4)]
}

pub fn slippers(paint: Color, have_ears: Bool) -> List<Shape> {
  ears = part(have_ears, 5, 10, [oval(cream, 1, 22, 4, 11), oval(cream, 9, 22, 4, 11)])
  slipper =
    ears + [oval(paint, 4, 9, 11, 9), block(paint, 0, 0, 29, 7, round: 3), disc(ink, 9, 11, 2)]
  moved(slipper, -16, 0) + moved(slipper, 16, 0)
}
