// The course of play, from dusk to dawn and on to the next dusk.
import ./night { Time }
import ./plan { Plan }
import ./round { Patience, Round, Verdict, usual_patience }

pub type Phase = dusk | night | paused | dawn

pub type Session {
  pub readonly number: Int,
  pub readonly round: Round,
  pub readonly phase: Phase = :dusk,
  pub readonly time: Time = 0,
}
  claim if @phase == :dusk {
    @time == 0 and @round.catches.size == 0 and @round.false_alarms.is_empty()
  }
  claim every method { @can_follow(old self) }
  // Time passes and guesses count only while the night is running.
  claim every method except [begin_again] {
    old @phase == :night or (@time == old @time and identical(@round, old @round))
  }
  // A night that has ended can't be taken up again, or end twice.
  claim every method except [begin_again] { old @phase != :dawn or @phase == :dawn }

pub spec fn Session.can_follow(self, was: Session) -> Bool {
  // A night that has ended stays as it is until the next dusk.
  if was.phase == :dawn { return identical(self, was) or @phase == :dusk }

  // One that hasn't begun may give way to another.
  if was.phase == :dusk and @phase == :dusk { return true }

  // In between, it's the same night with the same list, and nothing that's happened is undone.
  // Nothing more happens unless the night is running.
  @number == was.number
    and identical(@round.plan, was.round.plan)
    and @round.patience == was.round.patience
    and @time >= was.time
    and @round.false_alarms.size >= was.round.false_alarms.size
    and @phase != :dusk
    and (was.phase == :night or (@time == was.time and identical(@round, was.round)))
    and every item, time in was.round.catches { @round.catches.get(item) == time }
}

pub fn Session.new(number: Int, take plan: Plan) -> Session {
  claim result.phase == :dusk and result.number == number and identical(result.round.plan, plan)

  Session { number, round: Round(plan) }
}

pub fn Session.is_under_way(self) -> Bool { @phase is :night | :paused }

// Starts the night at dusk, and also ends a pause.
pub fn Session.fall_asleep(edit self) {
  claim old @phase == :dawn or @phase == :night

  if @phase is :dusk | :paused { @phase = :night }
}

pub fn Session.pause(edit self) {
  claim @phase == if old @phase == :night { Phase.paused } else { old @phase }

  if @phase == :night { @phase = :paused }
}

pub fn Session.pass(edit self, milliseconds: Size) {
  claim @phase == old @phase and identical(@round, old @round)
  claim if @phase == :night { @time == min(old @time + milliseconds, night.length) }

  if @phase == :night { @time = min(@time + milliseconds, night.length) }
}

pub fn Session.guess(edit self, item: Size) -> Verdict? {
  require item < @round.plan.dusk.size
  spec was = old self
  spec has_begun = was.round.plan.change_of(item) is some(change) and was.time > change.start
  spec is_open = was.phase == :night and not was.round.is_over(was.time)

  claim (result is none) == (@phase != :night)
  claim @phase == old @phase and @time == old @time
  claim (result == Verdict.caught) == (is_open and has_begun and not was.round.catches.has(item))
  claim if result == Verdict.caught { @round.catches.get(item) == @time }
  claim if has_begun { identical(@round.false_alarms, was.round.false_alarms) }

  if @phase != :night { return none }
  @round.guess(item, @time)
}

// Returns true if this ended a night.
pub fn Session.wake_up(edit self) -> Bool {
  claim result == (old @phase == :night or old @phase == :paused)
  claim @phase == if result { Phase.dawn } else { old @phase }
  claim @time == old @time and identical(@round, old @round)

  if not @is_under_way() { return false }
  @phase = :dawn
  true
}

// Moves on to another night and returns true, unless this one is under way.
pub fn Session.begin_again(
  edit self,
  number: Int,
  take plan: Plan,
  patience: Patience = usual_patience,
) -> Bool {
  claim result == (old @phase == :dawn or old @phase == :dusk)
  claim if result {
    @phase == :dusk
      and @number == number
      and identical(@round.plan, plan)
      and @round.patience == patience
  } else {
    identical(self, old self)
  }

  if @is_under_way() { return false }
  (@number, @round, @phase, @time) = (number, Round(plan, patience), :dusk, 0)
  true
}
