// The sentences that the page puts together.
import ./change { Change }
import ./dare { Dare }
import ./days { Day }
import ./furnishings { Furnishing }
import ./night { Time, clock_text }
import ./round { Fate, Round, Verdict }
import ./score { tenths_of }
import ./snore { Snorer }
import ./week { Night, Outcome, Week }

pub fn story_of(change: Change) -> Text {
  "The {Furnishing.all[change.item].label} {change.story}."
}

pub fn verdict_on(furnishing: Furnishing, verdict: Verdict) -> Text {
  match verdict {
    :caught => "You caught the {furnishing.label}!"
    :already_caught => "You've already caught the {furnishing.label}."
    :false_alarm | :slip => "Nothing has happened to the {furnishing.label} so far. He stirs…"
    :too_late => "The night is over."
  }
}

pub fn seconds_text(milliseconds: Int) -> Text {
  tenths = tenths_of(milliseconds)
  "{tenths / 10}.{tenths % 10} s"
}

pub fn fate_text(fate: Fate) -> Text {
  match fate {
    :caught(delay) => seconds_text(delay)
    :missed => "Missed"
    :not_begun => "Not begun"
  }
}

pub fn ending(round: Round, time: Time) -> Text {
  if round.has_woken_sleeper() { return "Your false alarms woke him at {clock_text(time)}." }
  count = round.false_alarms.size
  alarms = if count == 0 {
    "no false alarms"
  } else {
    count.with_noun("false alarm", "false alarms")
  }

  if round.is_all_caught() { return "All of them by {clock_text(time)}, with {alarms}!" }
  "You watched until {clock_text(time)}, with {alarms}."
}

pub fn briefing(day: Day, snorer: Snorer) -> Text {
  "Tonight he's a {snorer.label}. You need {day.goal} catches, and {day.patience} false alarms wake him."
}

pub fn result_of(night: Night) -> Text {
  match night.outcome {
    :passed => "You passed {night.day.label}, and {night.score} goes on your total."
    :too_few => "You failed, with {night.catches} of the {night.day.goal} catches needed."
    :woke_him => "You failed, because you woke him."
    :left => "You left night {night.number} before dawn, so you failed it."
  }
}

pub fn prospect(week: Week, last: Night) -> Text {
  if week.is_won() { return "That wins the week!" }
  if week.is_over() { return "That was your last candle." }
  if last.outcome == :passed { return "Next is {week.day().label}." }
  "A candle went out, and it's {week.day().label} again."
}

pub fn cost_of_giving_up(week: Week) -> Text {
  if week.is_mid_night() and week.candles() == 1 {
    return "Leaving its night loses it, with a total of {week.total()}."
  }

  "Its total of {week.total()} won't count toward your best."
}

pub fn challenge(dare: Dare) -> Text {
  figure = if dare.target is some(target) { ", with {target} to beat" } else { "" }
  "You've been dared to a week from night {dare.first_night}{figure}."
}

pub fn margin_text(margin: Int) -> Text {
  if margin > 0 { return "You beat the dare by {margin}!" }
  if margin < 0 { return "You fell short of the dare by {-margin}." }
  "You tied the dare."
}

pub table outcome_text(outcome: Outcome) -> Str {
  :passed               => "Passed"
  :too_few or :woke_him => "Failed"
  :left                 => "Left"
}
