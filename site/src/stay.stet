// The week that this tab is playing.
import ./best
import ./guestbook
import ./round { Round }
import ./week { Night, Target, Week, is_under_way, may_follow }

// It's as this tab last knew it, and is none on a single night.
pub var week: Week? = none

// The summary of a finished week stays true, whatever other tabs go on to do.
pub live is_behind = is_under_way(@week) and @week != guestbook.week

pub live has_won = @week is some(week) and week.is_won()

// At dawn this is the night just played, unless that didn't count. At dusk it's the one before.
pub live last_night: Night? = @week?.last_night()

// Returns false if there's another week under way already.
pub fn begin(number: Int, target: Target? = none) -> Bool {
  claim if result {
    @week is some(week)
      and week.nights.is_empty()
      and week.first_night() == number
      and week.target == target
  }

  guestbook.look_again()
  was = copy guestbook.week
  next = Week(number, best.total else 0, target)

  // A dare's link may be opened twice before its first night.
  if was != next {
    if is_under_way(was) { return false }
    if not guestbook.amend(was, next) { return false }
  }

  catch_up()
  true
}

// Whatever night was being played, here or in another tab, has been left.
pub fn take_up() {
  guestbook.look_again()
  while guestbook.week is some(was) and was.is_mid_night() {
    var next = copy was
    next.leave()
    _ = guestbook.amend(was, next)
  }

  catch_up()
}

pub fn catch_up() { @week = guestbook.week }

// Returns false if the night is no longer this tab's to play.
pub fn put_lights_out() -> Bool {
  claim if old @week is not none and result { guestbook.amend returned true }

  var next = copy @week else return true
  next.put_lights_out(Random.below(Int.max_value()))
  move_on(next)
}

// Returns false if the night has already counted as left.
pub fn finish(number: Int, round: Round) -> Bool {
  claim if old @week is not none and result { guestbook.amend returned true }

  var next = copy @week else return true
  if not next.is_mid_night() or number != next.number or round.patience != next.day().patience {
    panic("the night that ended isn't the week's")
  }

  next.finish(round)
  move_on(next)
}

// `asked` is the week as it stood when the player was asked. Returns false if it has moved on.
pub fn give_up(asked: Week) -> Bool {
  @week == asked and not asked.is_mid_night() and not asked.is_over() and move_on(none)
}

// Ends the week for a dare's sake, unless it has moved on since the player was `asked`. A night
// that has begun counts as left first, and that may lose the week.
pub fn make_way(asked: Week) -> Bool {
  var last = copy asked
  if last.is_mid_night() {
    last.leave()
    if not guestbook.amend(copy asked, last) { return false }
  }

  last.is_over() or guestbook.amend(last, none)
}

pub fn step_out() { @week = none }

// A tab that's on a single night has no week to move on.
fn move_on(next: Week?) -> Bool {
  proved require @week is not none and may_follow(@week, next)

  if not guestbook.amend(@week, next) { return false }
  @week = next
  true
}
