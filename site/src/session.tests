import ./helpers/samples { row_of }

type Item = Size where it < 3
type Step = fall_asleep | pause | wait(seconds: u8) | guess(Item) | wake_up | begin_again(Patience)

// Of three squares, the first changes from 1 s and the second from 30 s. The third stays still.
const starts = [1000, 30_000]

// The game as README.md tells it.
data Model {
  number: Int = 1,
  phase: Phase = :dusk,
  time: Int = 0,
  patience: Int = 5,
  caught_at: List<Int?> = [none, none, none],
  alarms: List<(Int, Int)> = [],
}

fn Model.guess(edit self, item: Item) {
  is_over =
    @time == 96_000 or @alarms.size == @patience or @caught_at.count(time => time is not none) == 2
  if @phase != :night or is_over or @caught_at[item] is not none { return }
  if starts.get(item) is some(start) and start < @time {
    @caught_at[item] = @time
  } else if not @alarms.any(((other, time)) => other == item and @time < time + 2000) {
    @alarms.push((item, @time))
  }
}

test "a session agrees with a plain model of the game" (steps: List<Step>) {
  plan = row_of(3, starts)
  var session = Session(1, plan), model = Model {}
  for step in steps {
    match step {
      :fall_asleep => {
        session.fall_asleep()
        if model.phase != :dawn { model.phase = :night }
      }
      :pause => {
        session.pause()
        if model.phase == :night { model.phase = :paused }
      }
      :wait(seconds) => {
        session.pass(Int(seconds) * 1000)
        if model.phase == :night { model.time = min(model.time + Int(seconds) * 1000, 96_000) }
      }
      :guess(item) => {
        _ = session.guess(item)
        model.guess(item)
      }
      :wake_up => {
        _ = session.wake_up()
        if model.phase != :dusk { model.phase = :dawn }
      }
      :begin_again(patience) => {
        _ = session.begin_again(session.number + 1, plan, patience)
        if model.phase is :dawn | :dusk { model = Model { number: model.number + 1, patience } }
      }
    }

    expect (session.number, session.phase) == (model.number, model.phase)
    expect session.time == model.time
    for item, time in model.caught_at { expect session.round.catches.get(item) == time }
    expect session.round.false_alarms.map(alarm => (Int(alarm.item), Int(alarm.time)))
      == model.alarms
  }
}

test "another night can't begin until this one has ended" {
  var session = Session(1, row_of(3, starts))
  session.fall_asleep()
  if each(true, false) { session.pause() }
  expect not session.begin_again(2, Plan([]))
  expect session.wake_up() and not session.wake_up()
  expect session.round.plan == row_of(3, starts)
  expect session.begin_again(2, Plan([]))
}
