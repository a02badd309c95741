// The night's timetable. All times are milliseconds of play.

pub const length = 96_000

// Every change takes equally long, so that the times taken to notice them can be compared.
pub const change_length = 48_000

// This leaves twelve seconds to find the last change after it has finished.
pub const latest_start = 36_000

// Nights are numbered from 1 up to this, though a link can ask for any number.
pub const last_number = 9999

pub type Time = Int where 0 <= it <= length
pub type Start = Int where 0 <= it <= latest_start

const bedtime_hour = 22
const hours = 8

// What the cottage's clocks would say, such as "2:30 am".
pub fn clock_text(time: Time) -> Text {
  minutes = bedtime_hour * 60 + time * hours * 60 / length
  hour = minutes / 60 % 24
  half = if hour < 12 { "am" } else { "pm" }
  "{(hour + 11) % 12 + 1}:{(minutes % 60).zero_pad(2)} {half}"
}

expect clock_text(0) == "10:00 pm"
expect clock_text(25_000) == "12:05 am"
expect clock_text(length) == "6:00 am"
