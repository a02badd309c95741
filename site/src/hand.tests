// Presses and lets go without moving.
fn click_at(edit hand: Hand, furnishing: Furnishing?, x: F64, time: F64) -> Furnishing? {
  spot = Spot { x, y: 100.0 }
  hand.press(Press { furnishing, spot, time })
  hand.click(spot)
}

test "a press is part of a double for half a second, and for 24 pixels" {
  (x, time, counts) = each((124.0, 500.0, false), (125.0, 500.0, true), (124.0, 501.0, true))
  var hand = Hand()
  expect click_at(edit hand, :nightstand, 100.0, 0.0) == :nightstand
  expect (click_at(edit hand, :lamp, x, time) == :lamp) == counts
}

test "a near miss can be put right at once" {
  var hand = Hand()
  expect click_at(edit hand, none, 100.0, 0.0) is none
  expect click_at(edit hand, :stove, 95.0, 150.0) == :stove
}

test "a triple click is one guess, but clicking on and on doesn't put off the next" {
  var hand = Hand(), counted = List<F64>()
  for time in [0.0, 200.0, 400.0, 600.0] {
    if click_at(edit hand, :cat, 100.0, time) is not none { counted.push(time) }
  }

  expect counted == [0.0, 600.0]
}
