// The state of the game, from dusk to dawn.
import router
import ./deal { deal }
import ./diary
import ./report
import ./furnishings { Furnishing }
import ./night { Time }
import ./round { Verdict }
import ./session { Session }
import ./snore { Breath, Snorer }
import ./stopwatch { Stopwatch }

const night_count = 9999

// The time tells a guess from the same one made earlier, so that each gets its sound.
pub data Outcome { furnishing: Furnishing, verdict: Verdict, time: Time }

// An address such as "?night=12" asks for a particular night.
var session = first_session(router.query("night")?.to_int() else any_number())
pub var last_outcome: Outcome? = none
pub var snorer = if prefers_stillness() { Snorer.whiffler } else { Snorer.rumbler }

pub live number = @session.number
pub live round = @session.round
pub live phase = @session.phase
pub live time = @session.time

pub live breath = if @session.is_under_way() { snore.breath_at(@time, @snorer) } else { Breath {} }

fn first_session(number: Int) -> Session { Session(number, deal(number)) }

fn any_number() -> Int { 1 + Random.below(night_count) }

pub fn prefers_stillness() -> Bool { Window.matches_media("(prefers-reduced-motion: reduce)") }

pub fn choose_snorer(chosen: Snorer) { @snorer = chosen }

pub fn fall_asleep() { @session.fall_asleep() }

pub fn pause() { @session.pause() }

pub fn guess(furnishing: Furnishing) {
  verdict = @session.guess(Int(furnishing)) else return
  @last_outcome = Outcome { furnishing, verdict, time: @time }
  if @round.is_over(@time) { wake_up() }
}

pub fn wake_up() {
  if @session.wake_up() { diary.record(report.sightings(@round)) }
}

pub fn next_night() {
  next = any_number()
  if not @session.begin_again(next, deal(next)) { return }
  @last_outcome = none

  // Otherwise a reload would bring back the night that a link had asked for.
  router.replace("/")
}

task pass_the_night {
  run while @phase == :night

  var watch = await Stopwatch.start()
  while not @round.is_over(@time) {
    passed = await watch.next_frame()
    @session.pass(passed)
  }

  wake_up()
}
