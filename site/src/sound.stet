// The snores and the chimes, which are all made from oscillators.
import browser
import storage
import ./diary
import ./game
import ./snore
import ./snoring
import ./stay

live wanted = storage.slot("sound", true)
pub live is_on = @wanted.value

// A browser allows sound only after a click or a key press, so this is made for the first note.
var audio: AudioContext? = none

// A note slides from one pitch to another. Its times are in seconds, and `peak` is when it's
// loudest.
pub data Note {
  from: F64,
  to: F64,
  length: F64,
  volume: F64,
  peak: F64 = 0.01,
  delay: F64 = 0.0,
  is_raspy: Bool = false,
}

// A test can't hear the browser, so it listens here.
pub port Speaker {
  play(note: Note)
}

pub fn toggle() {
  // app.stet lets this write to storage, but not for the diary's sake.
  claim never uses diary.saved

  @wanted.set(not @is_on)
}

live is_breathing_in = game.time % snore.length < snore.fullest

task snore_along {
  run while game.phase == :night
  restart on @is_breathing_in

  strength = snoring.snorer.strength
  if @is_breathing_in {
    play(Note {
      from: 22.0,
      to: 44.0,
      length: 1.7,
      peak: 1.2,
      volume: 0.35 * strength,
      is_raspy: true,
    })
  } else {
    play(Note { from: 880.0, to: 430.0, length: 1.1, peak: 0.3, volume: 0.03 * strength })
  }
}

task answer_guesses {
  restart on game.last_guess

  guess = game.last_guess else return
  match guess.verdict {
    :caught => for i, pitch in [659.3, 784.0, 1046.5] {
      play(Note { from: pitch, to: pitch, length: 0.4, volume: 0.1, delay: F64(i) * 0.08 })
    }
    :false_alarm => play(Note { from: 120.0, to: 50.0, length: 0.35, volume: 0.3, is_raspy: true })
    else => return
  }
}

// A tab that only catches up with a win is at dusk, and keeps quiet.
task sound_the_fanfare {
  run while stay.has_won and game.phase == :dawn

  for (pitch, delay, length) in [
    (392.0, 0.4, 0.25), (523.3, 0.55, 0.25), (587.3, 0.7, 0.25), (784.0, 0.85, 0.5),
    (698.5, 1.25, 0.25), (784.0, 1.4, 1.6), (1046.5, 1.4, 1.6),
  ] {
    play(Note { from: pitch, to: pitch, length, volume: 0.12, delay })
  }
}

fn play(note: Note) {
  if @is_on { Speaker.play(note) }
}

pub data Oscillators {}

pub Oscillators is Speaker {
  fn play(self, note: Note) { synthesize(note) }
}

fn synthesize(note: Note) {
  if @audio is none and window.supports("AudioContext") { @audio = AudioContext() }
  context = @audio else return
  start = context.current_time + note.delay
  end = start + note.length

  tone = OscillatorNode(context, type: if note.is_raspy { :sawtooth } else { :sine })
  tone.frequency.set_value_at_time(note.from, start)
  tone.frequency.exponential_ramp_to_value_at_time(note.to, end)
  throat = BiquadFilterNode(
    context,
    type: :lowpass,
    q: 6.0,
    frequency: if note.is_raspy { 480.0 } else { 4000.0 },
  )
  volume = GainNode(context)
  volume.gain.set_value_at_time(0.0, start)
  volume.gain.linear_ramp_to_value_at_time(note.volume, start + note.peak)
  volume.gain.linear_ramp_to_value_at_time(0.0, end)

  tone.connect(throat)
  throat.connect(volume)
  volume.connect(context.destination)
  tone.start(start)
  tone.stop(end)
}
