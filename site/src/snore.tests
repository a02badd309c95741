test "every snore swells the house, shrinks it and leaves it at rest" (count: u8, snorer: Snorer) {
  start = Int(count) * length
  expect breath_at(start, snorer).bend(460.0, -400.0) == (460.0, -400.0)

  (wide, tall) = breath_at(start + 1700, snorer).bend(460.0, -400.0)
  expect wide > 480.0 and tall < -400.0

  (narrow, short) = breath_at(start + 2750, snorer).bend(460.0, -400.0)
  expect narrow < 450.0 and short > -400.0
}

test "the house stays on its foundations, and never jumps" (time: u16, snorer: Snorer) {
  (now, next) = (breath_at(time, snorer), breath_at(Int(time) + 1, snorer))
  expect now.bend(-460.0, 0.0) == (-460.0, 0.0)
  expect (now.swell - next.swell).abs() < 0.003 and (now.lean - next.lean).abs() < 0.003
}

test "a furnishing's matrix follows the wall behind it" (time: u16, snorer: Snorer) {
  breath = breath_at(time, snorer)
  Matrix { a, b, c, d, e, f } = breath.near(Point { x: 3000, y: -3000 })
  (x, y) = breath.bend(330.0, -320.0)
  expect (a * 330.0 - c * 320.0 + e - x).hypot(b * 330.0 - d * 320.0 + f - y) < 1.0
}
