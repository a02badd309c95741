// The state of the game, from dusk to dawn.
import router
import ./deal { deal }
import ./diary
import ./report
import ./furnishings { Furnishing }
import ./night { Time }
import ./round { Round, Verdict }
import ./snore { Breath, Snorer }
import ./stopwatch { Stopwatch }

const night_count = 9999

pub type Phase = dusk | night | paused | dawn
pub data Outcome { furnishing: Furnishing, verdict: Verdict }

// An address such as "?night=12" asks for a particular night.
pub var number = router.query("night")?.to_int() else any_number()
pub var round = Round(deal(@number))
pub var phase = Phase.dusk
pub var time: Time = 0
pub var last_outcome: Outcome? = none
pub var snorer = if prefers_stillness() { Snorer.whiffler } else { Snorer.rumbler }

pub live breath = if @phase is :night | :paused {
  snore.breath_at(@time, @snorer)
} else {
  Breath {}
}

fn any_number() -> Int { 1 + Random.below(night_count) }

pub fn prefers_stillness() -> Bool { Window.matches_media("(prefers-reduced-motion: reduce)") }

pub fn choose_snorer(chosen: Snorer) { @snorer = chosen }

pub fn fall_asleep() {
  if @phase is :dusk | :paused { @phase = :night }
}

pub fn pause() {
  if @phase == :night { @phase = :paused }
}

pub fn guess(furnishing: Furnishing) {
  if @phase != :night { return }
  verdict = @round.guess(Int(furnishing), @time)
  @last_outcome = Outcome { furnishing, verdict }
  if @round.is_over(@time) { wake_up() }
}

pub fn wake_up() {
  if @phase is not :night | :paused { return }
  @phase = :dawn
  diary.record(report.sightings(@round))
}

pub fn next_night() {
  // Otherwise a reload would bring back the night that a link had asked for.
  router.replace("/")
  @number = any_number()
  @round = Round(deal(@number))
  @phase = :dusk
  @time = 0
  @last_outcome = none
}

task pass_the_night {
  run while @phase == :night

  var watch = await Stopwatch.start()
  while not @round.is_over(@time) {
    passed = await watch.next_frame()
    @time = min(@time + passed, night.length)
  }

  wake_up()
}
