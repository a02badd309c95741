// How hard he snores tonight: as the player chose, or as the week's day says.
import ./snore { Snorer }
import ./stay

var chosen = if prefers_stillness() { Snorer.whiffler } else { Snorer.rumbler }

// What the device said when it was last asked.
var wants_stillness = prefers_stillness()

pub live snorer: Snorer = if stay.week is some(week) {
  if @wants_stillness { :whiffler } else { week.day().snorer }
} else {
  @chosen
}

pub fn prefers_stillness() -> Bool { Window.matches_media("(prefers-reduced-motion: reduce)") }

pub fn choose(snorer: Snorer) { @chosen = snorer }

// The game asks again at each dusk, and whenever he falls asleep.
pub fn ask_the_device() { @wants_stillness = prefers_stillness() }
