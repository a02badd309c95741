// One night's play: a plan that stays fixed, and what the player has made of it.
import ./change { Change }
import ./night { Time }
import ./plan { Plan }

// This many false alarms wake the sleeper, so it doesn't pay to click everything.
pub type Patience = Int where 1 <= it <= usual_patience
pub const usual_patience = 5

// A wrong guess is a slip, and is free, if it's less than this long after a false alarm on the same
// furnishing. A slip doesn't extend that time. This sets what a guess costs, by key as by pointer.
// Whether a press is a guess at all is for hand.stet, whose rule for doubles goes by its place.
const slip_time = 2000

pub type Verdict = caught | already_caught | false_alarm | slip | too_late

// What had become of a change when the night ended.
pub type Fate = caught(delay: Time) | missed | not_begun

pub data Guess { item: Size, time: Time }

// `catches` has the time at which each furnishing was caught, by its number.
pub type Round {
  pub readonly plan: Plan,
  pub readonly patience: Patience,
  pub readonly catches: Map<Size, Time> = Map(),
  pub readonly false_alarms: List<Guess> = [],
}
  // Nobody gets credit for a furnishing that hadn't begun to change.
  claim every item, time in @catches { has_begun(@plan, item, time) }
  claim @false_alarms.size <= @patience
  // The list of changes is fixed, and a catch stands, whatever methods are added later.
  claim every method { @patience == old @patience }
  claim every method {
    identical(@plan, old @plan) and every item, time in old @catches { @catches.get(item) == time }
  }

pub fn Round.new(take plan: Plan, patience: Patience = usual_patience) -> Round {
  claim identical(result.plan, plan) and result.catches.size == 0 and result.false_alarms.is_empty()
  claim result.patience == patience

  Round { plan, patience }
}

fn has_begun(plan: Plan, item: Size, time: Time) -> Bool {
  claim result == (plan.change_of(item) is some(change) and time > change.start)

  plan.changes.any(change => change.item == item and change.start < time)
}

pub fn Round.has_woken_sleeper(self) -> Bool { @false_alarms.size == @patience }

pub fn Round.is_all_caught(self) -> Bool { @plan.changes.all(change => @catches.has(change.item)) }

pub fn Round.is_over(self, time: Time) -> Bool {
  // The night isn't cut short while there's something to find, unless false alarms end it.
  spec has_more = any change in @plan.changes { @catches.get(change.item) is none }
  claim result == not (has_more and time < night.length and @false_alarms.size < @patience)

  time == night.length or @has_woken_sleeper() or @is_all_caught()
}

pub fn Round.guess(edit self, item: Size, time: Time) -> Verdict {
  require item < @plan.dusk.size
  spec was = old self

  // Each change can be claimed only once.
  claim (result == :caught)
    == (has_begun(@plan, item, time) and not was.catches.has(item) and not was.is_over(time))
  claim if result == :caught {
    @catches.get(item) == time and @catches.size == was.catches.size + 1
  } else {
    identical(@catches, was.catches)
  }

  // A change would be called missed if the night ended now, exactly when a guess now catches it.
  claim if @plan.change_of(item) is some(change) and not was.is_over(time) {
    (was.fate_of(change, time) == :missed) == (result == :caught)
  }

  // The player is never penalized for a furnishing that really does look different.
  claim if @plan.drawing_at(item, time) != @plan.dusk[item] { result != :false_alarm }
  claim @false_alarms.size == was.false_alarms.size + (if result == :false_alarm { 1 } else { 0 })

  if @is_over(time) { return :too_late }
  if @catches.has(item) { return :already_caught }
  if has_begun(@plan, item, time) {
    @catches[item] = time
    return :caught
  }

  if @false_alarms.any(guess => guess.item == item and time - guess.time < slip_time) {
    return :slip
  }

  @false_alarms.push(Guess { item, time })
  :false_alarm
}

// How long a change had been going on when it was caught, or none if it never was.
pub fn Round.delay_for(self, change: Change) -> Time? {
  claim (result is none) == not @catches.has(change.item)
  claim if result is some(delay) { @catches.get(change.item) == change.start + delay }
  claim if @plan.changes.has(change) and result is some(delay) { delay > 0 }

  (try @catches.get(change.item)) - change.start
}

pub fn Round.fate_of(self, change: Change, ended_at: Time) -> Fate {
  claim (result == :missed) == (change.start < ended_at and not @catches.has(change.item))
  claim if @delay_for(change) is some(delay) { result == :caught(delay) }
  claim if result is :caught(delay) { @delay_for(change) == delay }

  if @delay_for(change) is some(delay) { return :caught(delay) }
  if change.start < ended_at { :missed } else { :not_begun }
}
