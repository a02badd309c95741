// Runs one night, from dusk to dawn. booking.stet says which night comes next.
import ./deal { deal }
import ./diary
import ./furnishings { Furnishing }
import ./night { Time }
import ./report
import ./round { Patience, Verdict }
import ./snore { Breath }
import ./snoring
import ./stay
import ./stopwatch { Stopwatch }
import ./tonight

// The time tells a guess from the same one made earlier, so that each gets its sound.
pub data JudgedGuess { furnishing: Furnishing, verdict: Verdict, time: Time }

pub var last_guess: JudgedGuess? = none

// One dusk can follow another, with the same number too, so only this tells them apart.
pub var dusk_count = 1

pub live number = tonight.session.number
pub live round = tonight.session.round
pub live phase = tonight.session.phase
pub live time = tonight.session.time

live is_under_way = tonight.session.is_under_way()
pub live breath = if @is_under_way { snore.breath_at(@time, snoring.snorer) } else { Breath {} }

// Returns false, and does nothing, if a night is under way.
pub fn begin_dusk(number: Int, patience: Patience) -> Bool {
  var session = tonight.session
  if not session.begin_again(number, deal(number), patience) { return false }
  tonight.advance(session)
  @dusk_count += 1
  @last_guess = none
  snoring.ask_the_device()
  true
}

pub fn put_lights_out() {
  if @phase == :dusk and stay.put_lights_out() { fall_asleep() }
}

pub fn pause() {
  var session = tonight.session
  session.pause()
  tonight.advance(session)
}

pub fn end_pause() {
  if @phase == :paused { fall_asleep() }
}

// Sets the night running, whether from dusk or from a pause.
fn fall_asleep() {
  snoring.ask_the_device()
  var session = tonight.session
  session.fall_asleep()
  tonight.advance(session)
}

task pass_the_night {
  run while @phase == :night

  var watch = await Stopwatch.start()
  while not @round.is_over(@time) {
    passed = await watch.next_frame()
    var session = tonight.session
    session.pass(passed)
    tonight.advance(session)
  }

  wake_up()
}

pub fn guess(furnishing: Furnishing) {
  var session = tonight.session
  verdict = session.guess(Int(furnishing)) else return
  tonight.advance(session)
  @last_guess = JudgedGuess { furnishing, verdict, time: @time }
  if @round.is_over(@time) { wake_up() }
}

pub fn wake_up() {
  var session = tonight.session
  if not session.wake_up() { return }
  tonight.advance(session)
  if stay.finish(session.number, session.round) {
    diary.record(report.sightings(session.round, session.time))
  }
}
