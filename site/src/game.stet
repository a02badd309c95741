// The state of the game, from dusk to dawn.
import router
import widgets/dialog
import ./address
import ./dare { Dare }
import ./deal { deal }
import ./diary
import ./guestbook
import ./report
import ./furnishings { Furnishing }
import ./night { Time }
import ./round { Verdict, usual_patience }
import ./snore { Breath, Snorer }
import ./stay
import ./stopwatch { Stopwatch }
import ./tonight
import ./week { Week }
import ./wording

// The time tells a guess from the same one made earlier, so that each gets its sound.
pub data Outcome { furnishing: Furnishing, verdict: Verdict, time: Time }

pub var last_outcome: Outcome? = none

// A dare that's waiting, because a week was under way when its link was opened.
pub var offer: Dare? = none

// One dusk can follow another, with the same number too, so only this tells them apart.
pub var dusk_count = 1

var chosen_snorer = if prefers_stillness() { Snorer.whiffler } else { Snorer.rumbler }

// The device is asked again at each dusk, and whenever he falls asleep.
var wants_stillness = prefers_stillness()

pub live snorer: Snorer = if stay.week is some(week) {
  if @wants_stillness { :whiffler } else { week.day().snorer }
} else {
  @chosen_snorer
}

pub live number = tonight.session.number
pub live round = tonight.session.round
pub live phase = tonight.session.phase
pub live time = tonight.session.time

live is_under_way = tonight.session.is_under_way()
pub live breath = if @is_under_way { snore.breath_at(@time, @snorer) } else { Breath {} }

pub fn prefers_stillness() -> Bool { Window.matches_media("(prefers-reduced-motion: reduce)") }

pub fn choose_snorer(chosen: Snorer) { @chosen_snorer = chosen }

pub fn fall_asleep() {
  if @phase == :dusk and not stay.put_lights_out() { return }
  @wants_stillness = prefers_stillness()
  var session = tonight.session
  session.fall_asleep()
  tonight.advance(session)
}

pub fn pause() {
  var session = tonight.session
  session.pause()
  tonight.advance(session)
}

pub fn guess(furnishing: Furnishing) {
  var session = tonight.session
  verdict = session.guess(Int(furnishing)) else return
  tonight.advance(session)
  @last_outcome = Outcome { furnishing, verdict, time: @time }
  if @round.is_over(@time) { wake_up() }
}

pub fn wake_up() {
  var session = tonight.session
  if not session.wake_up() { return }
  tonight.advance(session)
  if stay.finish(session.number, session.round) {
    diary.record(report.sightings(session.round, session.time))
  }
}

pub fn stay_a_week() {
  if stay.begin(@number) { next_night() }
}

fn begin_dare(dare: Dare) {
  if stay.begin(dare.first_night, dare.target) { next_night() } else { @offer = dare }
}

pub action take_the_dare() {
  skip if running

  dare = copy @offer else return
  if copy guestbook.week is some(asked) and not asked.is_over() {
    is_sure = await confirm_giving_up(asked)
    if not is_sure or not stay.make_way(asked) { return }
  }

  begin_dare(dare)
}

pub fn back_to_the_week() {
  // A tab that has fallen behind may still be playing.
  wake_up()
  stay.take_up()
  next_night()
}

pub action give_up_the_week() {
  skip if running

  asked = copy stay.week else return
  is_sure = await confirm_giving_up(asked)
  if is_sure and stay.give_up(asked) { next_night() }
}

fn confirm_giving_up(week: Week) -> Bool {
  await dialog.confirm(
    "Give up the week?",
    detail: wording.cost_of_giving_up(week),
    accept: "Give up",
    decline: "Keep going",
    is_destructive: true,
  )
}

// A night's link gives a single night, and leaves the week alone.
task follow_the_address {
  if address.asked_dare() is some(dare) {
    begin_dare(dare)
  } else if not address.names_a_night() and guestbook.has_week_under_way {
    back_to_the_week()
  }
}

pub fn another_night() {
  stay.step_out()
  next_night()
}

// Brings on the dusk of the week's next night, or of any night if there's no week. A finished week
// shows the house of its last night, beside its summary.
pub fn next_night() {
  (next, patience) = match stay.week {
    none => (tonight.any_number(), usual_patience)
    some(week) if week.is_over() => (week.last_night()?.number else week.number, usual_patience)
    some(week) => (week.number, week.day().patience)
  }

  var session = tonight.session
  if not session.begin_again(next, deal(next), patience) { return }
  tonight.advance(session)
  @dusk_count += 1
  @last_outcome = none
  @offer = none
  @wants_stillness = prefers_stillness()

  // Otherwise a reload would bring back the night or the week that a link had asked for.
  router.replace("/")
}

// A tab at dusk follows the week, but waits for a night that's being played elsewhere.
task keep_up {
  run while @phase == :dusk and stay.is_behind and not guestbook.is_mid_night

  stay.catch_up()
  next_night()
}

task pass_the_night {
  run while @phase == :night

  var watch = await Stopwatch.start()
  while not @round.is_over(@time) {
    passed = await watch.next_frame()
    var session = tonight.session
    session.pass(passed)
    tonight.advance(session)
  }

  wake_up()
}
