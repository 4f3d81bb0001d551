// The three ways to word a time, which differ in when they name its day. days.stet says which day
// that is.
import ../rules/clock
import ../rules/days { Day }
import ../rules/flight { Flight }
import ../rules/inquiry { Inquiry }
import ../rules/questions { Question }

// For a time in the plan or a deadline, and for a label on the timeline.
pub fn without_day(moment: Int, flight: Flight) -> Text {
  clock.show(clock.time_at(moment, flight.scheduled))
}

// For a time whose day matters in itself: one that's being typed, and the pushback that opens the
// statement. The flight's own day goes without saying.
pub fn with_day(moment: Int, flight: Flight) -> Text {
  if days.day_of(moment, flight) == :same { return without_day(moment, flight) }
  with_day_spelled_out(moment, flight)
}

// For a sentence about something that happened, whose time the report has to have. A reader can
// follow a turnaround across midnight, so this has its day only if the time would mislead without.
pub fn of_event(report: Inquiry, event: Question) -> Text {
  (moment, flight) = (report.known_moment(event), report.flight)
  is_misleading = days.reads_a_day_late(moment) or report.doubts_day(event, moment)
  if is_misleading { with_day(moment, flight) } else { without_day(moment, flight) }
}

// The button that reads a typed time as being on one particular day.
pub fn day_offer(moment: Int, flight: Flight) -> Text {
  "It was {with_day_spelled_out(moment, flight)}"
}

fn with_day_spelled_out(moment: Int, flight: Flight) -> Text {
  "{without_day(moment, flight)} {day_name(days.day_of(moment, flight))}"
}

table day_name(day: Day) -> Str {
  :before => "the day before"
  :same   => "the same day"
  :next   => "the next day"
}
