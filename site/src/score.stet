// What a night's catches earn, and what its false alarms cost.
import ./change { Change }
import ./night { Time }
import ./round { Round }

pub const full_points = 100
pub const false_alarm_cost = 25

// A time is shown to the nearest tenth of a second, and it's scored as it's shown.
pub fn tenths_of(milliseconds: Size) -> Size {
  claim milliseconds - 50 < result * 100 <= milliseconds + 50

  (milliseconds + 50) / 100
}

fn points_after(delay: Time) -> Size {
  spec seconds = 100 - result
  claim seconds * 10 <= tenths_of(delay) < (seconds + 1) * 10

  // Even the slowest catch is worth making.
  claim 0 < result <= 100

  full_points - tenths_of(delay) / 10
}

pub fn points_for(round: Round, change: Change) -> Size {
  claim result == if round.delay_for(change) is some(delay) { points_after(delay) } else { 0 }

  points_after(round.delay_for(change) else return 0)
}

pub fn score_of(round: Round) -> Size {
  spec earned = round.plan.changes.sum(change => Int(points_for(round, change)))
  claim result == max(earned - 25 * round.false_alarms.size, 0)

  points = round.plan.changes.sum(change => Int(points_for(round, change)))
  max(points - false_alarm_cost * round.false_alarms.size, 0)
}
