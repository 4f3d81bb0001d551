// People give times as a clock shows them, with no date. The rules work in minutes from the
// scheduled departure instead, so midnight is dealt with here and nowhere else.

const day = 24 * 60

// Unless it's said to be early, a clock time is taken to be at most this long before the scheduled
// departure, and otherwise after it.
pub const look_back = 4 * 60

// Minutes since midnight.
pub type ClockTime = Int where 0 <= it < day

// Minutes since the scheduled departure, which are negative before it.
pub type Offset = Int where -look_back <= it < day - look_back

// The same, for a time that may have been said to be early.
pub type Reading = Int where -day <= it < day - look_back

pub fn offset_of(time: ClockTime, scheduled: ClockTime) -> Offset {
  claim time_at(result, scheduled) == time

  (time - scheduled + look_back).floor_mod(day) - look_back
}

// Reads a time as lying in the 24 hours before the scheduled departure.
pub fn early_offset_of(time: ClockTime, scheduled: ClockTime) -> Int {
  (time - scheduled).floor_mod(day) - day
}

// A time that reads as hours late may really be from the night before.
pub fn could_be_early(time: ClockTime, scheduled: ClockTime) -> Bool {
  offset_of(time, scheduled) >= look_back
}

pub fn time_at(offset: Int, scheduled: ClockTime) -> ClockTime {
  (scheduled + offset).floor_mod(day)
}

// The minutes that really passed can be told from the clock, whether or not midnight came between.
// The limits are README.md's, and are written out so that they don't move with the constants above.
pub proof fn midnight_loses_nothing(passed: Int, scheduled: ClockTime) {
  require -4 * 60 <= passed < 20 * 60
  claim offset_of(time_at(passed, scheduled), scheduled) == passed
  claim scheduled + passed - time_at(passed, scheduled) is -1440 | 0 | 1440
}

pub proof fn the_night_before_loses_nothing(passed: Int, scheduled: ClockTime) {
  require -20 * 60 <= passed < -4 * 60
  claim could_be_early(time_at(passed, scheduled), scheduled)
  claim early_offset_of(time_at(passed, scheduled), scheduled) == passed
}

// Reads a 24-hour time, as in "09:05", "9.05", "0905" or "905".
pub fn parse(typed: Str) -> ClockTime? {
  text = typed.trim().bytes
  if not (3 <= text.size <= 5) { return none }

  front = text[..text.size - 2]
  hour_digits = front.strip_suffix(":") else front.strip_suffix(".") else front
  hours = try hour_digits.parse_digits(10)
  minutes = try text[text.size - 2..].parse_digits(10)
  if hour_digits.size > 2 or minutes > 59 { return none }
  ClockTime.of(hours * 60 + minutes)
}

pub fn show(time: ClockTime) -> Text { "{(time / 60).zero_pad(2)}:{(time % 60).zero_pad(2)}" }

// For a time that's written in the source.
pub fn at(text: Str) -> ClockTime { parse(text) else panic("that isn't a time") }
