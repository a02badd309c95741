// The week that this tab is playing.
import ./best
import ./round { Round }
import ./week { Night, Week }

// It's none on a single night.
pub var week: Week? = none

// At dawn, this is the night that has just been played.
pub live last_night: Night? = @week?.nights.last()

pub fn begin(number: Int) { @week = Week(number, best.total else 0) }

pub fn put_lights_out() {
  if edit @week is some(week) { week.put_lights_out(Random.below(Int.max_value())) }
}

pub fn finish(round: Round) {
  if edit @week is some(week) { week.finish(round) }
  if @week is some(week) and week.is_over() { best.record(week) }
}

pub fn step_out() { @week = none }
