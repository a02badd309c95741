import json
import ./dare { query_for }
import ./helpers/samples { row_of }

// Of ten squares, all but the last change from the start.
const nine_changes = row_of(10, starts: [0; 9])

// Each catch earns 99, and the false alarms come after them.
fn Week.play(edit self, catches: Int, alarms: Int = 0) {
  var round = Round(nine_changes, @day().patience)
  for item in 0..catches { _ = round.guess(item, 1400) }
  for alarm in 1..=alarms { _ = round.guess(9, alarm * 3000) }
  @put_lights_out(1)
  @finish(round)
}

type Catches = Int where 0 <= it <= 8
type Alarms = Int where 0 <= it <= 5
type Step = scrape_through | play(Catches, Alarms) | leave

// The week as README.md tells it.
data Model { number: Int, day: Int = 0, candles: Int = 3, total: Int = 0 }

const goals = [3, 4, 4, 5, 5, 6, 7]
const wakers = [5, 5, 4, 4, 3, 3, 2]

fn Model.play(edit self, catches: Int, alarms: Int) {
  if catches >= goals[@day] and alarms < wakers[@day] {
    @total += max(99 * catches - 25 * alarms, 0)
    @day += 1
    if @day == 7 { @total += 200 * @candles }
  } else {
    @candles -= 1
  }

  @number = if @number < 1 or @number >= 9999 { 1 } else { @number + 1 }
}

test "a week agrees with a plain model, and reads back as it was saved" (
  first: Int,
  target: Target?,
  steps: [Step; 9],
) {
  var week = Week(first, 0, target), model = Model { number: first }
  for step in steps {
    if week.is_over() { break }
    expect Int(week.day()) == model.day
    match step {
      :scrape_through => {
        week.play(goals[model.day], wakers[model.day] - 1)
        model.play(goals[model.day], wakers[model.day] - 1)
      }
      :play(catches, alarms) => {
        week.play(catches, alarms)
        model.play(catches, alarms)
      }
      :leave => {
        week.put_lights_out(1)
        week.leave()
        model.play(0, 0)
      }
    }

    expect (week.number, Int(week.candles()), Int(week.total()))
      == (model.number, model.candles, model.total)
    expect week.is_won() == (model.day == 7)
    expect week.is_over() == (model.day == 7 or model.candles == 0)
    expect week.margin() == target.map(figure => model.total - figure)
    expect query_for(week) == "week={first}&beat={model.total}"
    expect json.try_decode<Week>(json.encode(week)) == week
  }

  expect week.is_over()
}

test "each day is failed by one catch too few, or by its last false alarm" {
  var week = Week(1, 0)
  for day, goal in goals {
    for (catches, alarms, outcome) in [
      (goal - 1, 0, Outcome.too_few),
      (goal, wakers[day], Outcome.woke_him),
      (0, wakers[day], Outcome.woke_him),
    ] {
      var failed = copy week
      failed.play(catches, alarms)
      expect failed.nights[day].outcome == outcome and failed.total() == week.total()
    }

    week.play(goal, wakers[day] - 1)
  }

  expect week.is_won()
}

test "a winner gets 200 for each candle left, and a tie isn't a new best" {
  (failures, total) = each((0, 3966), (1, 3766), (2, 3566))
  margin = each(-1, 0, 1)
  var week = Week(1, total - margin)
  for _ in 0..failures { week.play(2) }
  for goal in goals { week.play(goal) }
  expect week.is_won() and week.total() == total and week.is_new_best() == (margin == 1)
}

expect [1, 9998, 9999, 10_000, 0, -3, Int.max_value()].map(number_after) == [2, 9999, 1, 1, 1, 1, 1]

test "a saved week that couldn't have been played isn't read" {
  var week = Week(1, 0, target: 277)
  week.play(3)
  week.play(3)
  (right, wrong) = each(
    (`"day":"tuesday"`, `"day":"sunday"`),
    (`"number":3`, `"number":2`),
    (`"score":297`, `"score":9223372036854775807`),
    (`"score":297`, `"score":-1`),
    (`"catches":3`, `"catches":10`),
    (`"too_few"`, `"passed"`),
    (`"too_few"`, `"left"`),
    (`"target":277`, `"target":10000`),
    (`"nights"`, `"knights"`),
  )
  expect json.try_decode<Week>(json.encode(week).replace(right, wrong)) is none
}

test "a week that was saved before there were dares has nothing to beat" {
  expect json.try_decode<Week>(`{"nights":[],"number":7,"to_beat":500}`)
    == Week(7, 500, target: none)
}
