// The state of the dawn slider, which can show any moment of the night with the house at rest.
import ./game
import ./night { Time }
import ./snoring
import ./stopwatch { Stopwatch }

// The whole night is played back in this many milliseconds.
const replay_length = 1000

pub var time: Time = night.length

pub fn scrub(to: Time) {
  play.stop()
  @time = to
}

// The replay rests on dusk for a moment first, so that the eye can take it in.
pub action play(delay: Duration = 0s) {
  restart if running

  await sleep(delay)
  @time = 0
  await sleep(600ms)
  var watch = await Stopwatch.start()
  while @time < night.length {
    passed = await watch.next_frame()
    @time = min(@time + passed * night.length / replay_length, night.length)
  }
}

task greet_the_dawn {
  run while game.phase == :dawn

  scrub(night.length)
  if not snoring.prefers_stillness() { play(delay: 1500ms) }
}
