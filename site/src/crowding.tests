// Checks that snores don't push furnishings into one another. The proofs stop at the house at rest.
import test_tabs { BrowserTab, wait }
import ./deal { deal }
import ./furnishings { Furnishing }
import ./geometry { Bounds, to_units }
import ./helpers/playing { number_in, open_night, piece }
import ./look { Look, draw }
import ./night { Time }
import ./plan
import ./snore { Breath, Matrix, Snorer, breath_at }

// A box, and the matrix that it rides on.
data Rider { box: Bounds, matrix: Matrix }

fn riding(box: Bounds, breath: Breath) -> Rider { Rider { box, matrix: breath.near(box.center()) } }

// How many units lie between two boxes, which is negative if they overlap.
fn clearance(one: Rider, other: Rider) -> F64 { max(seen_from(one, other), seen_from(other, one)) }

// The second's corners are carried back through the first's matrix, to where the first is upright.
fn seen_from(one: Rider, other: Rider) -> F64 {
  var left = 1e9, top = 1e9, right = -1e9, bottom = -1e9
  for corner_x in [other.box.left, other.box.right] {
    for corner_y in [other.box.top, other.box.bottom] {
      (x, y) = undo(one.matrix, apply(other.matrix, to_units(corner_x), to_units(corner_y)))
      (left, top, right, bottom) = (min(left, x), min(top, y), max(right, x), max(bottom, y))
    }
  }

  across = max(to_units(one.box.left) - right, left - to_units(one.box.right))
  max(across, max(to_units(one.box.top) - bottom, top - to_units(one.box.bottom)))
}

fn apply(m: Matrix, x: F64, y: F64) -> (F64, F64) {
  (m.a * x + m.c * y + m.e, m.b * x + m.d * y + m.f)
}

fn undo(m: Matrix, point: (F64, F64)) -> (F64, F64) {
  (x, y, scale) = (point.0 - m.e, point.1 - m.f, m.a * m.d - m.b * m.c)
  ((m.d * x - m.c * y) / scale, (m.a * y - m.b * x) / scale)
}

// A grid that spans every breath that any snorer takes, at any millisecond of the night.
fn breath_grid() -> List<Breath> {
  var least = 0.0, most = 0.0, lean = 0.0
  for snorer in Snorer.all {
    for time in 0..=night.length {
      breath = breath_at(time, snorer)
      (least, most) = (min(least, breath.swell), max(most, breath.swell))
      lean = max(lean, breath.lean.abs())
    }
  }

  [least, least / 2.0, 0.0, most / 2.0, most].flat_map(
    swell => [-lean, 0.0, lean].map(tilt => Breath { swell, lean: tilt })
  )
}

// A furnishing's box at each eighth of the way through each change of shape, size or place.
fn boxes_of(furnishing: Furnishing) -> List<Bounds> {
  forms = [(false, false), (false, true), (true, true), (true, false)].map(
    ((has_detail, uses_leeway)) => draw(furnishing, Look { paint: :red, has_detail, uses_leeway })
  )
  var boxes = List<Bounds>()
  for i, form in forms {
    for eighth in 0..8 {
      box = form.toward(forms[(i + 1) % 4], eighth * 125).bounds()
      if not boxes.has(box) { boxes.push(box) }
    }
  }

  boxes
}

// The furnishings that have this gap at rest, but in some breath have less than this clearance.
fn crowded(gap: Size, least: F64) -> Set<(Furnishing, Furnishing)> {
  boxes = Furnishing.all.flat_map(furnishing => boxes_of(furnishing).map(box => (furnishing, box)))
  var found = Set<(Furnishing, Furnishing)>()
  for breath in breath_grid() {
    riders = boxes.map(((furnishing, box)) => (furnishing, riding(box, breath)))
    for i, (furnishing, one) in riders {
      for (neighbor, other) in riders[..i] {
        if furnishing == neighbor or not one.box.is_clear_of(other.box, gap) { continue }
        if clearance(one, other) < least { found.add((furnishing, neighbor)) }
      }
    }
  }

  found
}

// Asking for half the gap leaves room for the moments that lie between those that are tried.
test "no snore pushes together two furnishings that could both be changing" {
  set_time_limit(120s)
  expect crowded(plan.gap, 2.0) == Set()
}

test "no snore pushes any furnishing more than a unit and a half into another" {
  set_time_limit(120s)
  expect crowded(0, -1.5) == Set()

  // This shows that the model can see an overlap.
  expect crowded(0, -0.5).has((:candlestick, :fireplace))
}

test "a night's changes are apart at any moment" (number: Int, snorer: Snorer, times: List<Time>) {
  set_time_limit(120s)
  changes = deal(number).changes
  for time in times {
    breath = breath_at(time, snorer)
    riders = changes.map(change => riding(change.drawing_at(time).bounds(), breath))
    for i, one in riders { expect riders[..i].all(other => clearance(one, other) > 0.0) }
  }
}

fn rider_on_page(tab: BrowserTab, label: Str) -> Rider {
  ticks = ["x", "y", "width", "height"]
    .map(name => number_in(tab, piece(label, inside: ".target"), name))
    .map(units => (units * 10.0).round().to_int() else panic("a length isn't finite"))
  transform = tab.attribute(piece(label), "transform") else ""
  numbers = transform.replace("matrix(", "").replace(")", "").words().list()
  [a, b, c, d, e, f] = numbers.filter_map(word => word.to_float()) else panic("it isn't a matrix")
  box = Bounds {
    left: ticks[0],
    top: ticks[1],
    right: ticks[0] + ticks[2],
    bottom: ticks[1] + ticks[3],
  }

  Rider { box, matrix: Matrix { a, b, c, d, e, f } }
}

// The tests above take it that each furnishing rides on the matrix for the middle of its box.
test "the page bends the furnishings as these tests suppose" with test_tabs {
  set_time_limit(120s)
  tab = open_night(130)
  tab.click("Foghorn")
  tab.click("Lights out")
  wait(29_900ms)
  riders = deal(130).changes.map(change => rider_on_page(tab, Furnishing.all[change.item].label))

  // The page is a frame or two behind the test's clock.
  expect any time in 29_400..=29_900 {
    riders.all(
      rider => rider.matrix.text() == riding(rider.box, breath_at(time, :foghorn)).matrix.text()
    )
  }

  for i, one in riders { expect riders[..i].all(other => clearance(one, other) > 0.0) }
}
