import ../color { Color, rgb }
import ../drawing { Shape }
import ./arrange { both_sides, moved, part, scaled, turned }
import ./palette { berry, brass, cream, flame, ink, shade, steel, tint }
import ./sketch { blob, block, disc, line, oval, polygon }

pub fn bathtub(paint: Color, has_bubbles: Bool) -> List<Shape> {
  foam = [(-60, 62, 14), (-38, 66, 18), (-12, 64, 15), (10, 67, 17), (33, 61, 12)].flat_map(
    ((x, y, radius)) => part(has_bubbles, x, 56, [disc(cream, x, y, radius)])
  )
  foam + both_sides([polygon(brass, "42,14 58,14 62,0 52,0")]) + [
    line(brass, 5, "72,56 72,84 54,84 54,70"),
    block(paint, 0, 9, 158, 48, round: 24),
    block(paint, 0, 34, 158, 22),
    line(tint(paint), 4, "-66,42 -64,22 -40,20"),
    block(steel, 0, 52, 170, 8, round: 4),
  ]
}

pub fn duck(paint: Color, has_hat: Bool) -> List<Shape> {
  hat = [
    block(cream, 8, 33, 20, 17),
    block(berry, 8, 35, 20, 4),
    block(cream, 8, 32, 30, 4, round: 2),
  ]
  [
    blob(paint, "-16,0 -22,12 -24,26 -10,18 18,22 22,6 14,0"),
    oval(flame, 19, 24, 6, 3),
    disc(paint, 8, 25, 10),
    oval(shade(paint), -2, 10, 9, 5),
    disc(ink, 11, 27, 2),
  ] + part(has_hat, 8, 33, hat)
}

pub fn bottles(paint: Color, has_tall_one: Bool) -> List<Shape> {
  moved(bottle(paint, 22), -23, 0)
    + part(has_tall_one, 0, 0, bottle(tint(paint), 31))
    + moved(bottle(paint, 17), 23, 0)
}

fn bottle(color: Color, height: Int) -> List<Shape> {
  [
    block(color, 0, 0, 19, height, round: 5),
    block(color, 0, height - 2, 7, 8),
    block(brass, 0, height + 5, 10, 4),
    block(cream, 0, 5, 11, 7),
  ]
}

pub fn towel(paint: Color, is_long: Bool) -> List<Shape> {
  hem = if is_long { 0 } else { 34 }
  [
    block(steel, 0, 66, 62, 5, round: 2),
    block(shade(paint), 3, 40, 42, 30),
    block(paint, -1, hem, 42, 73 - hem, round: 3),
    block(cream, -1, hem + 6, 42, 4),
    block(cream, -1, hem + 13, 42, 2),
  ]
}

pub fn basin(paint: Color, has_pedestal: Bool) -> List<Shape> {
  pedestal =
    part(has_pedestal, 0, 0, [polygon(tint(paint), "-20,0 20,0 12,12 12,54 -12,54 -12,12")])
  [block(steel, 0, 0, 5, 54), line(brass, 5, "8,76 8,98 -8,98 -8,86")] + pedestal + [
    block(paint, 0, 48, 70, 28, round: 14),
    block(paint, 0, 62, 70, 12),
    block(cream, 0, 72, 78, 7, round: 3),
  ]
}

pub fn mirror(paint: Color, has_rays: Bool) -> List<Shape> {
  ray = [polygon(brass, "-7,66 7,66 0,82")]
  rays = List.filled_by(12, i => i * 30).flat_map(degrees => turned(ray, degrees, 0, 41))
  scaled(rays, if has_rays { 100 } else { 65 }, 0, 41) + [
    disc(paint, 0, 41, 28),
    disc(rgb(0xcdeaf2), 0, 41, 21),
    line(cream, 4, "-12,40 2,54"),
    line(cream, 2, "-6,34 10,50"),
  ]
}
