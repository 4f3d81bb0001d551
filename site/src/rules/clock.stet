// Times as a 24-hour clock shows them, with no date. days.stet settles which day one is on.

const day = 24 * 60

// Minutes since midnight.
pub type ClockTime = Int where 0 <= it < day

// What the clock shows, so many minutes after the scheduled departure.
pub fn time_at(moment: Int, scheduled: ClockTime) -> ClockTime {
  (scheduled + moment).floor_mod(day)
}

// Reads a 24-hour time, as in "09:05", "9.05", "0905" or "905".
pub fn parse(typed: Str) -> ClockTime? {
  text = typed.trim().bytes
  if not (3 <= text.size <= 5) { return none }

  front = text[..text.size - 2]
  hour_digits = front.strip_suffix(":") else front.strip_suffix(".") else front
  hours = try hour_digits.parse_digits(10)
  minutes = try text[text.size - 2..].parse_digits(10)
  if hour_digits.size > 2 or minutes > 59 { return none }
  ClockTime.of(hours * 60 + minutes)
}

pub fn show(time: ClockTime) -> Text { "{(time / 60).zero_pad(2)}:{(time % 60).zero_pad(2)}" }

// For a time that's written in the source.
pub fn at(text: Str) -> ClockTime { parse(text) else panic("that isn't a time") }
