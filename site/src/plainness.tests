// Checks the measure of "plainly different" on every change that a night could propose, against a
// model that paints pictures and compares their dots. The model shares only the color contrast.
import ./art/cottage
import ./change { Change, Proposal }
import ./color { Color }
import ./difference { changed_area }
import ./drawing { Drawing, Shape }
import ./furnishings { Furnishing }
import ./geometry { Bounds }
import ./look { Look, Paint, draw }

// The dots are `side` ticks wide, and are listed a row at a time.
data Picture { bounds: Bounds, side: Int, dots: List<Color> }

fn blank(bounds: Bounds, side: Int, color: Color) -> Picture {
  dots = List.filled(bounds.width().ceil_div(side) * bounds.height().ceil_div(side), color)
  Picture { bounds, side, dots }
}

fn painted(take picture: Picture, shapes: [Shape]) -> Picture {
  (left, top, side) = (F64(picture.bounds.left), F64(picture.bounds.top), F64(picture.side))
  width = picture.bounds.width().ceil_div(picture.side)
  for shape in shapes {
    box = Drawing { shapes: [shape] }.bounds()
    if box.is_clear_of(picture.bounds) { continue }
    for row in 0..picture.dots.size / width {
      ends = edges_at(shape, top + (F64(row) + 0.5) * side)
        .map(x => ((x - left) / side).round().to_int_clamped(0, width))
        .sorted()
      for span in ends.chunks(2) {
        picture.dots[row * width + span[0]..row * width + span[1]].fill(shape.color)
      }
    }
  }

  picture
}

fn edges_at(shape: Shape, y: F64) -> List<F64> {
  var found = List<F64>()
  for i, from in shape.corners {
    to = shape.corners[(i + 1) % shape.corners.size]
    if (F64(from.y) < y) == (F64(to.y) < y) { continue }
    found.push(F64(from.x) + F64(to.x - from.x) * (y - F64(from.y)) / F64(to.y - from.y))
  }

  found
}

// How many square units differ clearly, when each drawing is painted over the backdrop.
fn area_seen(before: Drawing, after: Drawing, backdrop: Picture) -> Int {
  (was, now) = (painted(backdrop, before.shapes), painted(backdrop, after.shapes))
  var count = 0
  for i, dot in was.dots {
    if dot != now.dots[i] and dot.contrast(now.dots[i]) >= 60 { count += 1 }
  }

  count * backdrop.side * backdrop.side / 100
}

// Each pair of looks that differ in one way. The measure is the same in both directions, so a pair
// is listed only once.
fn every_change(furnishing: Furnishing) -> List<(Drawing, Drawing)> {
  var pairs = List<(Look, Look)>()
  for i, paint in Paint.all {
    for (has_detail, uses_leeway) in [(false, false), (false, true), (true, false), (true, true)] {
      look = Look { paint, has_detail, uses_leeway }
      if uses_leeway and furnishing.leeway == :stays { continue }
      for other in Paint.all[..i] { pairs.push((look, Look { ..look, paint: other })) }
      if has_detail { pairs.push((look, Look { ..look, has_detail: false })) }
      if uses_leeway { pairs.push((look, Look { ..look, uses_leeway: false })) }
    }
  }

  pairs.map(((one, other)) => (draw(furnishing, one), draw(furnishing, other)))
}

fn space_for(changes: [(Drawing, Drawing)]) -> Bounds {
  Drawing { shapes: changes.flat_map(((before, after)) => before.shapes + after.shapes) }.bounds()
}

// The measure may misplace a straight edge by half a unit. That matters most for the shrunken
// grandfather clock, whose pendulum has a long rod: it's given 304 square units, and has 335.
test "near the threshold, the measure agrees with a count of 25 dots to the square unit" {
  set_time_limit(120s)
  furnishing = each(Furnishing.all)
  (changes, wall) = (every_change(furnishing), furnishing.room.wall)
  backdrop = blank(space_for(changes), 2, wall)
  for (before, after) in changes {
    area = changed_area(before, after, wall)
    if 300 <= area <= 600 {
      expect (area_seen(before, after, backdrop) - area).abs() <= 35
    }
  }
}

// The measure takes the wall to be flat, but it has stripes, shelves and a skirting board.
test "every change that's accepted is plain in front of the real cottage, to within 1%" {
  set_time_limit(120s)
  furnishing = each(Furnishing.all)
  (changes, wall) = (every_change(furnishing), furnishing.room.wall)
  (space, building) = (space_for(changes), cottage.shapes())
  rough = painted(blank(space, 10, wall), building)
  fine = painted(blank(space, 2, wall), building)
  for (before, after) in changes {
    proposal = Proposal { item: Int(furnishing), before, after, wall, start: 0, story: "changed" }
    if Change.accept(proposal) is none { continue }

    // The fine count is slow, so it's kept for the close calls.
    expect area_seen(before, after, rough) >= 600 or area_seen(before, after, fine) >= 396
  }
}
