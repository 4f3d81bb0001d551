// Which day a time is on. People give times as a clock shows them, with no date. The rules work in
// moments instead, which are minutes since the scheduled departure, and are negative before it.
import ./clock { ClockTime, time_at }
import ./flight { Flight }
import ./questions { Answer, Question }

const day = 24 * 60

// Unless it's said to be early, a time is read as at most this long before the scheduled departure,
// and otherwise as after it.
const look_back = 4 * 60

// A time that reads as this late, or later, may really be from 24 hours before.
const suspiciously_late = 4 * 60

// The moments that a time can be read as, with nothing said about its day.
type Offset = Int where -look_back <= it < day - look_back

// The moments that the form can hold, which take in those that were said to be early.
pub type Reading = Int where -day <= it < day - look_back

// Gives none if the answer isn't a time, or is one that's out of the form's reach.
pub fn moment_of(answer: Answer, flight: Flight) -> Int? {
  // The proofs about reports read times through this, so it's held to the clock by itself.
  claim match answer {
    :time(time) => result is some(moment)
      and -4 * 60 <= moment < 20 * 60
      and flight.scheduled + moment - time is -1440 | 0 | 1440
    :early_time(time) => result is some(moment)
      and -24 * 60 <= moment < 0
      and flight.scheduled + moment - time is -1440 | 0
    else => result is none
  }

  match answer {
    :time(time) => offset_of(time, flight.scheduled)
    :early_time(time) => early_offset_of(time, flight.scheduled)
    else => none
  }
}

pub fn offset_of(time: ClockTime, scheduled: ClockTime) -> Offset {
  claim time_at(result, scheduled) == time

  (time - scheduled + look_back).floor_mod(day) - look_back
}

// Reads a time as lying in the 24 hours before the scheduled departure.
fn early_offset_of(time: ClockTime, scheduled: ClockTime) -> Int {
  (time - scheduled).floor_mod(day) - day
}

// An early time keeps its day if it's typed again.
pub fn read_typed(time: ClockTime, saved: Answer?) -> Answer {
  if saved == :early_time(time) { :early_time(time) } else { :time(time) }
}

// A moment's date, beside that of the scheduled departure.
pub type Day = before | same | next

pub fn day_of(moment: Int, flight: Flight) -> Day {
  since_midnight = flight.scheduled + moment
  if since_midnight < 0 { :before } else if since_midnight < day { :same } else { :next }
}

// Whether a moment is so early that its time, with no day, would be read as a late one.
pub fn reads_a_day_late(moment: Int) -> Bool { moment < -look_back }

fn could_be_early(moment: Int) -> Bool { moment >= suspiciously_late }

// The same time on the other day that could have been meant, if there is one.
pub fn other_reading(answer: Answer, flight: Flight) -> Answer? {
  moment = try moment_of(answer, flight)
  match answer {
    :time(time) if could_be_early(moment) => :early_time(time)
    :early_time(time) if reads_a_day_late(moment) => :time(time)
    else => none
  }
}

// Any other time that's read a day late comes after something that it can't, and is refused. But
// luggage may arrive after the bags were loaded, so if it may have been early, its day is in doubt.
pub fn is_in_doubt(event: Question, moment: Int, bags_loaded: Int?) -> Bool {
  event == :finished(:connecting_luggage)
    and could_be_early(moment)
    and bags_loaded is some(loaded)
    and moment > loaded
}

// How far every moment moves when the scheduled departure is corrected. The pushback is read as if
// it had just been typed, and the other times keep their distance from it.
pub fn shift(pushback: Answer?, was: Flight, now: Flight) -> Int {
  claim now.scheduled + result - was.scheduled is -1440 | 0 | 1440

  anchor = if pushback is some(:time(time)) { time } else { was.scheduled }
  offset_of(anchor, now.scheduled) - offset_of(anchor, was.scheduled)
}

// Like `moment_of`, but even for a time that a correction has left out of the form's reach.
pub fn kept_moment(answer: Answer, flight: Flight) -> Int? {
  if answer is :distant_time(moment) { moment } else { moment_of(answer, flight) }
}

// The answer that stands for a moment.
pub fn answer_at(moment: Int, flight: Flight) -> Answer {
  claim kept_moment(result, flight) == moment
  claim (result is :distant_time(_)) == not (-24 * 60 <= moment < 20 * 60)

  if Reading.of(moment) is none { return :distant_time(moment) }
  time = time_at(moment, flight.scheduled)
  if reads_a_day_late(moment) { :early_time(time) } else { :time(time) }
}

// The minutes that really passed can be told from the clock, whether or not midnight came between.
// The limits are README.md's, and are written out so that they don't move with the constants above.
pub proof fn midnight_loses_nothing(passed: Int, scheduled: ClockTime) {
  require -4 * 60 <= passed < 20 * 60
  claim offset_of(time_at(passed, scheduled), scheduled) == passed
  claim scheduled + passed - time_at(passed, scheduled) is -1440 | 0 | 1440
}

pub proof fn the_night_before_loses_nothing(passed: Int, scheduled: ClockTime) {
  require -20 * 60 <= passed < -4 * 60
  claim could_be_early(offset_of(time_at(passed, scheduled), scheduled))
  claim early_offset_of(time_at(passed, scheduled), scheduled) == passed
}
