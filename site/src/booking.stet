// Which night comes next, as the player goes into a week, on through it and out again.
import ./address
import ./game
import ./giving_up
import ./round { usual_patience }
import ./stay
import ./tonight

// Brings on the dusk of the week's next night, or of any night if there's no week. A finished week
// shows the house of its last night, beside its summary.
pub fn next_night() {
  (number, patience) = match stay.week {
    none => (tonight.any_number(), usual_patience)
    some(week) if week.is_over() => (week.last_night()?.number else week.number, usual_patience)
    some(week) => (week.number, week.day().patience)
  }

  if game.begin_dusk(number, patience) { address.forget_what_was_asked() }
}

pub fn another_night() {
  stay.step_out()
  next_night()
}

pub fn stay_a_week() {
  if stay.begin(game.number) { next_night() }
}

pub fn back_to_the_week() {
  // A tab that has fallen behind may still be playing.
  game.wake_up()
  stay.take_up()
  next_night()
}

pub action give_up_the_week() {
  skip if running

  asked = copy stay.week else return
  is_sure = await giving_up.confirm(asked)
  if is_sure and stay.give_up(asked) { next_night() }
}
