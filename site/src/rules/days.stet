// A typed time has no date, so its day can be in doubt.
import ./clock
import ./inquiry { Inquiry }
import ./questions { Answer }

// The other way to read a time, if its day is in doubt and the form would accept that.
pub fn other_reading(answer: Answer, inquiry: Inquiry) -> Answer? {
  flight = inquiry.flight
  other: Answer = match answer {
    :time(time) if clock.could_be_early(time, flight.scheduled) => :early_time(time)
    :early_time(time) if flight.moment_of(:time(time)) != flight.moment_of(answer) => :time(time)
    else => return none
  }

  if inquiry.objection(other) is none { other } else { none }
}

// However a time came to be a day out, the true one is on offer if the form would accept it, and
// it's no more than 20 hours before the scheduled departure.
pub proof fn a_wrong_day_can_be_put_right(inquiry: Inquiry, wrong: Answer, right: Answer) {
  require inquiry.objection(right) is none
  claim if inquiry.flight.moment_of(wrong) is some(read)
      and inquiry.flight.moment_of(right) is some(meant)
      and read - meant is -1440 | 1440
      and meant >= -20 * 60 {
    other_reading(wrong, inquiry) == right
  }
}
