import ./helpers/samples { row_of }

// Of three squares, the first changes from 1 s and the second from 30 s. The third stays still.
fn sample_round() -> Round { Round(row_of(3, starts: [1000, 30_000])) }

test "a change is claimed once, and keeps its first time" {
  var round = sample_round()
  expect round.guess(0, 5000) == :caught
  expect round.guess(0, 9000) == :already_caught
  expect round.catches.get(0) == 5000 and round.false_alarms.is_empty()
}

test "a change that hasn't begun is a false alarm, and can still be caught later" {
  var round = sample_round()
  expect round.guess(1, 30_000) == :false_alarm
  expect round.guess(1, 30_001) == :caught
}

test "a change is missed only if the night ends after the moment that it begins" {
  var round = sample_round()
  change = copy round.plan.changes[1]
  expect round.fate_of(change, 30_000) == :not_begun and round.fate_of(change, 30_001) == :missed
  expect round.guess(1, 30_001) == :caught
  expect round.fate_of(change, 30_001) == :caught(1)
}

test "a wrong guess is a slip until two seconds after the false alarm" {
  var round = sample_round()
  expect round.guess(2, 5000) == :false_alarm
  expect round.guess(2, 6999) == :slip
  expect round.guess(2, 7000) == :false_alarm
}

test "the fifth false alarm ends the night" {
  var round = sample_round()
  for n in 1..=5 { expect round.guess(2, n * 3000) == :false_alarm }
  expect round.has_woken_sleeper()
  expect round.guess(0, 20_000) == :too_late
}

test "a lighter sleeper is woken sooner" {
  var round = Round(sample_round().plan, patience: 2)
  expect round.guess(2, 3000) == :false_alarm and not round.is_over(3000)
  expect round.guess(2, 6000) == :false_alarm and round.has_woken_sleeper()
  expect round.guess(0, 7000) == :too_late
}

test "the night ends at dawn, or when nothing is left to catch" {
  var round = sample_round()
  expect round.guess(0, night.length) == :too_late
  expect round.guess(0, 40_000) == :caught
  expect not round.is_over(40_000)
  expect round.guess(1, 41_000) == :caught
  expect round.is_over(41_000)
}
