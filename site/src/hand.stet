// Which presses of a mouse or a finger are guesses.
import ./furnishings { Furnishing }

// A hand that means to keep still may move this many pixels. Any further is a change of mind.
const wobble = 24.0

// The presses of a double click or tap begin within this many milliseconds, and within a wobble.
// The second is no guess, whatever it's on. A later one may still be a free slip (round.stet).
const double_time = 500.0

// A place in the window, in pixels.
pub data Spot { x: F64, y: F64 }

pub fn Spot.is_near(self, other: Spot) -> Bool {
  claim result == (-24.0 <= other.x - @x <= 24.0 and -24.0 <= other.y - @y <= 24.0)

  (other.x - @x).abs() <= wobble and (other.y - @y).abs() <= wobble
}

// `furnishing` is what it began on, which is none on bare wall. `time` is in milliseconds.
pub data Press { furnishing: Furnishing?, spot: Spot, time: F64 }

fn Press.doubles(self, first: Press) -> Bool {
  @time - first.time <= double_time and first.spot.is_near(@spot)
}

pub type Hand { held: Press? = none, last_guess: Press? = none }

pub fn Hand.new() -> Hand { Hand {} }

pub fn Hand.press(edit self, press: Press) {
  claim identical(self, Hand { ..old self, held: press })

  @held = press
}

// Returns the furnishing that's guessed, if any, by a click that was let go at `end`.
pub fn Hand.click(edit self, end: Spot) -> Furnishing? {
  // A press counts only for what it began on. A drag counts for nothing, and nor does the rest of a
  // double.
  claim if old @held is some(press) {
    is_repeat = old @last_guess is some(first) and press.doubles(first)
    result == if press.spot.is_near(end) and not is_repeat { press.furnishing } else { none }
  }

  // It counts only once.
  claim @held is none and (old @held is not none or result is none)

  // A press that's no guess can't stop a later one from counting.
  claim identical(@last_guess, if result is none { old @last_guess } else { old @held })

  press = try @held.take()
  if press.furnishing is none or not press.spot.is_near(end) { return none }
  if @last_guess is some(first) and press.doubles(first) { return none }
  @last_guess = press
  press.furnishing
}

// Whatever came before, and whatever a snore has put under the second press, a double is one guess
// at most. Presses that are further apart in time or place are separate guesses.
pub fn counts_a_double_once(earlier: Hand, first: Press, second: Press, ends: [Spot; 2]) -> Bool {
  claim result

  var hand = earlier
  hand.press(first)
  if hand.click(ends[0]) is none { return true }
  hand.press(second)
  guessed = hand.click(ends[1])
  is_double = second.time - first.time <= 500.0 and first.spot.is_near(second.spot)
  guessed == if is_double or not second.spot.is_near(ends[1]) { none } else { second.furnishing }
}
