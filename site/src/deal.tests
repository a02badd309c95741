import ./geometry { Bounds, to_units }
import ./snore { Breath, Matrix }

test "a night has one change of each size on each floor, starting 4.5 seconds apart" {
  set_time_limit(120s)
  changes = deal(each(1..=40)).changes
  changing = changes.map(change => Furnishing.all[change.item])
  expect Set.of(changing.map(furnishing => (furnishing.room.floor, bulk_of(furnishing)))).size == 9
  expect changes.map(change => change.wall) == changing.map(furnishing => furnishing.room.wall)
  expect changes.map(change => Int(change.start)) == List.filled_by(9, turn => turn * 4500)
}

test "a night's number decides all of it" {
  expect deal(5) == deal(5) and deal(5).dusk != deal(6).dusk
}

test "night 24 leaves out a change to the top hat that alters only 334 square units" {
  expect deal(24).change_of(Int(Furnishing.top_hat)) is none
}

// Whether two boxes are still apart once each has ridden on its own matrix. The second's corners
// are carried back through the first's matrix, to where the first is upright.
fn stay_apart(one: Bounds, other: Bounds, breath: Breath) -> Bool {
  (back, forth) = (breath.near(one.center()), breath.near(other.center()))
  corners = [other.left, other.right].flat_map(
    x => [other.top, other.bottom].map(y => undo(back, apply(forth, to_units(x), to_units(y))))
  )
  corners.all(corner => corner.0 < to_units(one.left))
    or corners.all(corner => corner.0 > to_units(one.right))
    or corners.all(corner => corner.1 < to_units(one.top))
    or corners.all(corner => corner.1 > to_units(one.bottom))
}

fn apply(m: Matrix, x: F64, y: F64) -> (F64, F64) {
  (m.a * x + m.c * y + m.e, m.b * x + m.d * y + m.f)
}

fn undo(m: Matrix, point: (F64, F64)) -> (F64, F64) {
  (x, y, scale) = (point.0 - m.e, point.1 - m.f, m.a * m.d - m.b * m.c)
  ((m.d * x - m.c * y) / scale, (m.a * y - m.b * x) / scale)
}

test "the worst snores never push together two furnishings that could both be changing" {
  breath = Breath { swell: each(1.15, -0.69), lean: each(1.15, -1.15) }
  looks = [true, false].flat_map(has_detail => [true, false].map(uses_leeway => Look {
    paint: :red,
    has_detail,
    uses_leeway,
  }))

  boxes = Furnishing.all.flat_map(
    furnishing => looks.map(look => (furnishing, draw(furnishing, look).bounds()))
  )
  for i, (furnishing, one) in boxes {
    for (neighbor, other) in boxes[..i] {
      if furnishing == neighbor or not one.is_clear_of(other, plan.gap) { continue }
      expect stay_apart(one, other, breath) or stay_apart(other, one, breath)
    }
  }
}
