// A week's stay. Its day, its candles and its total all follow from its list of nights.
import json { Json }
import ./days { Day }
import ./night { last_number }
import ./round { Round }
import ./score { full_points, score_of }

pub const all_candles = 3
pub const candle_bonus = 200

const day_count = 7
const change_count = 9

// A total that a friend has dared the player to beat.
pub type Target = Int where 0 <= it <= 9999

pub type Outcome = passed | too_few | woke_him | left
pub Outcome is Json

// A night that has counted. The limits let a damaged one be refused when it's read.
pub data Night { day: Day, number: Int, catches: Int, score: Int, outcome: Outcome }
  where 0 <= catches <= change_count and 0 <= score <= full_points * catches and match outcome {
    :passed => catches >= day.goal
    :too_few => catches < day.goal
    :woke_him => true
    :left => catches == 0
  }

pub Night is Json

pub type Week {
  pub readonly nights: List<Night>,
  // The night that's being played, or is next.
  pub readonly number: Int,
  // It's there from "Lights out" until the night has counted. It's drawn at random, so that no tab
  // can take another's night for its own.
  pub readonly ticket: Int?,
  // The player's best total when the week began.
  pub readonly earlier_best: Size,
  // What the page shows as "To beat".
  pub readonly target: Target? = none,
}
  claim passes(@nights) <= day_count and @nights.size - passes(@nights) <= all_candles
  claim passes(@nights) < day_count or @nights.size - passes(@nights) < all_candles
  // Each night was played on the day that had been reached, with a candle still alight.
  // allow(slow-guard): the claims above leave room for nine nights at most.
  claim every i, night in @nights {
    Int(night.day) == passes(@nights[..i]) and i - passes(@nights[..i]) < all_candles
  }
  claim every i, night in @nights {
    number_after(night.number) == (@nights.get(i + 1)?.number else @number)
  }
  claim @ticket is none
    or (passes(@nights) < day_count and @nights.size - passes(@nights) < all_candles)

// Weeks that browsers already keep have the earlier best under "to_beat", so that name has to stay.
// It has nothing to do with a dare, whose figure is saved as "target".
pub Week is Json {
  is_saved = true
  earlier_best as "to_beat"
}

fn passes(nights: [Night]) -> Size { nights.count(night => night.outcome == :passed) }

fn number_after(number: Int) -> Int {
  claim result == if 1 <= number <= 9998 { number + 1 } else { 1 }

  if 1 <= number < last_number { number + 1 } else { 1 }
}

pub fn Week.new(number: Int, earlier_best: Size, target: Target? = none) -> Week {
  claim result.nights.is_empty() and result.ticket is none
  claim result.number == number and result.earlier_best == earlier_best and result.target == target
  claim result.first_night() == number and result.total() == 0 and result.candles() == 3

  Week { nights: [], number, ticket: none, earlier_best, target }
}

pub fn Week.candles(self) -> Size {
  claim result == 3 - @nights.count(night => night.outcome != :passed)

  all_candles - (@nights.size - passes(@nights))
}

pub fn Week.is_won(self) -> Bool {
  claim result == (@nights.count(night => night.outcome == :passed) == 7)

  passes(@nights) == day_count
}

pub fn Week.is_over(self) -> Bool {
  claim result == (@is_won() or @nights.count(night => night.outcome != :passed) == 3)

  @is_won() or @candles() == 0
}

// There is a week, and it has been neither won nor lost.
pub fn is_under_way(week: Week?) -> Bool { week is some(begun) and not begun.is_over() }

pub fn Week.is_mid_night(self) -> Bool { @ticket is not none }

pub fn Week.first_night(self) -> Int { @nights.first()?.number else @number }

pub fn Week.last_night(self) -> Night? {
  if @is_mid_night() { none } else { @nights.last() }
}

// A week that's been won stays at Sunday.
pub fn Week.day(self) -> Day {
  claim Int(result) == min(@nights.count(night => night.outcome == :passed), 6)

  if @is_won() { :sunday } else { Day.all[passes(@nights)] }
}

pub fn Week.bonus(self) -> Size {
  if @is_won() { candle_bonus * @candles() } else { 0 }
}

pub fn Week.total(self) -> Size {
  spec earned = @nights.filter(night => night.outcome == :passed).sum(night => night.score)
  claim result == earned + (if @is_won() { 200 * @candles() } else { 0 })
  claim result <= 7 * 900 + 600

  @nights.filter(night => night.outcome == :passed).sum(night => night.score) + @bonus()
}

pub fn Week.is_new_best(self) -> Bool { @is_over() and @total() > @earlier_best }

// How far the total is above the target, or none if there's nothing to beat.
pub fn Week.margin(self) -> Int? {
  claim if @target is some(target) { result == @total() - target } else { result is none }

  Int(@total()) - (try @target)
}

pub fn Week.put_lights_out(edit self, ticket: Int) {
  require not @is_over() and not @is_mid_night()
  claim identical(self, Week { ..old self, ticket })

  @ticket = ticket
}

pub fn Week.finish(edit self, round: Round) {
  require @is_mid_night() and round.patience == @day().patience
  spec day = old @day()
  claim @counts_night_of(old self)
  claim @nights.last() is some(night)
    and night.catches == round.catches.size
    and night.score == score_of(round)
    and night.outcome != :left
    and (night.outcome == :woke_him) == (round.false_alarms.size >= day.patience)
    and (night.outcome == :passed)
      == (round.catches.size >= day.goal and round.false_alarms.size < day.patience)

  outcome: Outcome = if round.has_woken_sleeper() {
    :woke_him
  } else if round.catches.size < @day().goal {
    :too_few
  } else {
    :passed
  }

  @count(outcome, round.catches.size, score_of(round))
}

pub fn Week.leave(edit self) {
  require @is_mid_night()
  claim @counts_night_of(old self)
  claim @nights.last() is some(night)
    and night.outcome == :left
    and night.catches == 0
    and night.score == 0

  // Leaving is no way round a bad night.
  claim @candles() == old @candles() - 1 and @total() == old @total() and @day() == old @day()

  @count(:left, 0, 0)
}

fn Week.count(edit self, outcome: Outcome, catches: Size, score: Size) {
  require @is_mid_night()

  @nights.push(Night { day: @day(), number: @number, catches, score, outcome })
  (@number, @ticket) = (number_after(@number), none)
}

// Whether this is `was` with the night that it was playing added to the list, and nothing else.
pub spec fn Week.counts_night_of(self, was: Week) -> Bool {
  @nights.size == was.nights.size + 1
    and @nights[..was.nights.size] == was.nights
    and @nights[was.nights.size].number == was.number
    and @ticket is none
    and @earlier_best == was.earlier_best
    and @target == was.target
}

// No night is played twice in one week.
pub proof fn never_repeats(week: Week) {
  claim every i, night in week.nights {
    night.number != week.number and every j in 0..i { week.nights[j].number != night.number }
  }
}

// However a week is played, it keeps the first night and the target that it began with.
pub proof fn keeps_its_dare(was: Week, next: Week) {
  claim if not was.is_over() and may_follow(was, next) {
    next.first_night() == was.first_night() and next.target == was.target
  }
}

// A dare adds nothing to a week, and takes nothing away.
pub proof fn ignores_the_target(dared: Week, plain: Week) {
  require dared.nights == plain.nights and dared.earlier_best == plain.earlier_best
  claim dared.total() == plain.total() and dared.is_new_best() == plain.is_new_best()
  claim dared.day() == plain.day() and dared.candles() == plain.candles()
  claim dared.is_won() == plain.is_won() and dared.is_over() == plain.is_over()
}

// The only ways in which the saved week may change, where none stands for no week.
pub spec fn may_follow(before: Week?, after: Week?) -> Bool {
  // A new week can begin only if none is under way.
  is_new = after is some(next) and next.nights.is_empty() and next.ticket is none
  was = before else return is_new
  if was.is_over() { return is_new }

  // Once the lights are out, there's no way on but to have that night count.
  if was.is_mid_night() { return after is some(next) and next.counts_night_of(was) }

  // At dusk, the lights can go out, or the week can be given up.
  next = after else return true
  next.is_mid_night() and identical(next, Week { ..was, ticket: next.ticket })
}
