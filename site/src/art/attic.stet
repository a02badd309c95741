import ../color { Color }
import ../drawing { Shape }
import ./arrange { both_sides, moved, part, scaled, turned }
import ./palette { berry, brass, cream, flame, glass, glow, ink, oak, pine, shade, steel, tint }
import ./sketch { blob, block, disc, line, oval, polygon }

pub fn trunk(paint: Color, is_open: Bool) -> List<Shape> {
  coins = List.filled_by(7, i => disc(glow, i * 15 - 45, 51, 8))
  body = [
    block(paint, 0, 0, 120, 50, round: 3),
    block(brass, 0, 33, 16, 17, round: 2),
    disc(ink, 0, 42, 3),
  ]
  lid = [block(tint(paint), 0, 0, 122, 28, round: 14), block(tint(paint), 0, 0, 122, 12)]
  straps = both_sides([block(oak, 38, 0, 10, 50)])
  strapped_lid = lid + both_sides([block(oak, 38, 0, 10, 28)])
  [block(ink, 0, 48, 112, 20)]
    + coins
    + body
    + straps
    + moved(strapped_lid, 0, if is_open { 66 } else { 50 })
}

pub fn rocking_horse(paint: Color, has_wings: Bool) -> List<Shape> {
  legs = both_sides([line(shade(paint), 8, "20,52 28,8"), line(paint, 9, "28,54 46,13")])
  hair = [line(cream, 9, "-36,68 -62,74 -56,38"), line(cream, 10, "12,74 18,100 36,112")]
  body = [
    block(paint, 0, 44, 82, 32, round: 16),
    polygon(paint, "12,70 28,104 34,116 38,106 46,100 40,58"),
    blob(paint, "26,108 44,110 72,90 62,78 36,90"),
    disc(ink, 44, 99, 2),
    line(pine, 7, "-68,24 -36,4 36,4 68,24"),
  ]
  wing = polygon(cream, "14,58 6,82 -14,100 -38,108 -30,94 -36,90 -24,80 -28,74 -8,60")
  legs + hair + body + part(has_wings, 4, 62, [wing])
}

pub fn dress_form(paint: Color, has_skirt: Bool) -> List<Shape> {
  (reach, hem) = if has_skirt { (32, 22) } else { (18, 62) }
  [
    polygon(pine, "-18,0 18,0 2,9 2,122 -2,122 -2,9"),
    disc(pine, 0, 122, 5),
    polygon(tint(paint), "-11,80 11,80 {reach},{hem} {-reach},{hem}"),
    blob(paint, "-8,74 -14,90 -26,114 -8,118 8,118 26,114 14,90 8,74"),
    block(cream, 0, 76, 25, 6, round: 2),
  ]
}

pub fn top_hat(paint: Color, has_rabbit: Bool) -> List<Shape> {
  rabbit =
    [oval(cream, 0, 38, 14, 12)] + both_sides([oval(cream, 7, 55, 5, 11), disc(ink, 5, 41, 2)])
  part(has_rabbit, 0, 26, rabbit) + [
    block(paint, 0, 0, 32, 30, round: 2),
    block(ink, 0, 20, 32, 6),
    block(tint(paint), 0, 27, 48, 5, round: 2),
  ]
}

pub fn gramophone(paint: Color, has_horn: Bool) -> List<Shape> {
  bell = [
    polygon(paint, "-24,48 -2,42 20,24 20,80 -2,62 -24,56"),
    oval(tint(paint), 20, 52, 10, 28),
    oval(ink, 20, 52, 4, 12),
  ]
  [line(brass, 6, "-14,26 -32,36 -22,53")] + part(has_horn, -23, 52, turned(bell, -24, -23, 52)) + [
    block(oak, 0, 0, 58, 24, round: 2),
    block(paint, 0, 5, 46, 14, round: 2),
    block(steel, 4, 24, 44, 4),
  ]
}

pub fn telescope(paint: Color, is_raised: Bool) -> List<Shape> {
  tube = [
    block(brass, -46, 79, 20, 8),
    block(shade(paint), -22, 75, 34, 16, round: 2),
    block(paint, 20, 72, 58, 22, round: 2),
    block(brass, 50, 69, 8, 28, round: 2),
  ]
  tripod = both_sides([polygon(pine, "0,76 5,76 36,0 30,0")]) + [block(oak, 0, 0, 5, 76)]
  tripod + turned(tube, if is_raised { -36 } else { -2 }, 0, 82) + [disc(cream, 0, 76, 6)]
}

pub fn cello(paint: Color, has_bow: Bool) -> List<Shape> {
  body = [
    block(steel, 0, 0, 3, 12),
    oval(paint, 0, 38, 33, 30),
    block(paint, 0, 50, 36, 30),
    oval(paint, 0, 90, 26, 22),
  ]
  holes = both_sides([line(ink, 3, "11,62 18,58 12,42 19,38"), disc(cream, 7, 152, 3)])
  neck = [
    block(pine, 0, 100, 8, 58),
    disc(pine, 0, 161, 7),
    polygon(ink, "-6,60 6,60 3,146 -3,146"),
    block(cream, 0, 22, 2, 124),
  ]
  bow = part(has_bow, 0, 52, [line(oak, 6, "-38,34 38,78"), line(cream, 3, "-36,29 39,72")])
  body + holes + neck + [polygon(ink, "-6,34 6,34 0,12")] + bow
}

pub fn teddy(paint: Color, is_cheering: Bool) -> List<Shape> {
  arm = turned([oval(tint(paint), 11, 16, 5, 11)], if is_cheering { -140 } else { -15 }, 11, 26)
  limbs = both_sides(arm + [disc(shade(paint), 11, 50, 6), disc(tint(paint), 14, 7, 7)])
  face = [oval(cream, 0, 36, 6, 5), disc(ink, 0, 38, 2)] + both_sides([disc(ink, 5, 44, 2)])
  [oval(shade(paint), 0, 16, 14, 16)] + limbs + [disc(paint, 0, 40, 13)] + face
}

pub fn jack(paint: Color, is_sprung: Bool) -> List<Shape> {
  spring = [30, 35, 40].map(y => oval(steel, 0, y, 7, 2))
  clown = [disc(cream, 0, 52, 11), disc(berry, 0, 50, 3), polygon(brass, "-10,58 10,58 0,76")]
  eyes = both_sides([disc(ink, 5, 54, 1)])
  part(is_sprung, 0, 24, spring + clown + eyes)
    + [block(paint, 0, 0, 34, 30, round: 2), polygon(cream, "-8,15 0,23 8,15 0,7")]
}

pub fn round_window(paint: Color, has_owl: Bool) -> List<Shape> {
  eyes = both_sides([polygon(pine, "4,48 15,54 14,40"), disc(cream, 7, 39, 7), disc(ink, 7, 39, 3)])
  owl = [oval(pine, 0, 30, 17, 20)] + eyes
  [disc(paint, 0, 35, 35), disc(glass, 0, 35, 28)]
    + part(has_owl, 0, 10, owl)
    + [block(paint, 0, 6, 3, 58), block(paint, 0, 25, 56, 3)]
}

pub fn birdcage(paint: Color, has_bird: Bool) -> List<Shape> {
  bird = [
    polygon(cream, "-6,20 -24,12 -10,32"),
    oval(glow, 0, 27, 15, 12),
    disc(glow, 8, 40, 9),
    polygon(flame, "15,43 23,40 15,37"),
    disc(ink, 10, 42, 2),
  ]
  bars =
    both_sides([line(paint, 3, "26,6 28,44 22,64 0,66"), line(paint, 2, "13,6 14,44 11,62 0,66")])
  part(has_bird, 0, 16, bird) + bars + [
    block(steel, 0, 66, 2, 18),
    block(paint, 0, 6, 2, 60),
    block(paint, 0, 0, 58, 10, round: 3),
    disc(paint, 0, 68, 5),
  ]
}

pub fn spider(paint: Color, has_long_legs: Bool) -> List<Shape> {
  legs = ["0,26 18,50 26,34", "0,24 20,36 28,20", "0,22 20,24 26,8", "0,20 16,14 17,1"].map(
    points => line(steel, 3, points)
  )
  eyes = both_sides([disc(cream, 5, 20, 4), disc(ink, 5, 19, 2)])
  [block(steel, 0, 30, 1, 28)]
    + scaled(both_sides(legs), if has_long_legs { 100 } else { 62 }, 0, 23)
    + [disc(paint, 0, 24, 14)]
    + eyes
}

pub fn lantern(paint: Color, is_lit: Bool) -> List<Shape> {
  [block(steel, 0, 48, 2, 18), block(if is_lit { glow } else { glass }, 0, 6, 26, 32)]
    + part(is_lit, 0, 8, [oval(flame, 0, 18, 5, 9)])
    + both_sides([block(paint, 14, 6, 4, 32)])
    + [block(paint, 0, 0, 36, 8, round: 2), polygon(paint, "-20,37 20,37 5,51 -5,51")]
}
