// A typed time has no date, so its day can be in doubt.
import ./clock
import ./inquiry { Inquiry }
import ./questions { Answer, Question }

// The other way to read a time, if its day is in doubt and the form would accept that.
pub fn other_reading(answer: Answer, inquiry: Inquiry) -> Answer? {
  flight = inquiry.flight
  other: Answer = match answer {
    :time(time) if clock.could_be_early(time, flight.scheduled) => :early_time(time)
    :early_time(time) if flight.moment_of(:time(time)) != flight.moment_of(answer) => :time(time)
    else => return none
  }

  if inquiry.objection(other) is none { other } else { none }
}

// Luggage may come after loading has finished, so its time isn't refused if it's read a day late.
// Where that could have happened, the day has to be chosen, and is named if it's the next.
pub fn has_to_be_chosen(question: Question, answer: Answer, inquiry: Inquiry) -> Bool {
  (:finished(:connecting_luggage), :time(time)) = (question, answer) else return false
  loaded = inquiry.moment_of(:finished(:bags)) else return false
  scheduled = inquiry.flight.scheduled
  clock.offset_of(time, scheduled) > loaded and clock.could_be_early(time, scheduled)
}

// However a time came to be a day out, the true one is on offer if the form would accept it, and
// it's no more than 20 hours before the scheduled departure.
pub proof fn a_wrong_day_can_be_put_right(inquiry: Inquiry, wrong: Answer, right: Answer) {
  require inquiry.objection(right) is none
  claim if inquiry.flight.moment_of(wrong) is some(read)
      and inquiry.flight.moment_of(right) is some(meant)
      and read - meant is -1440 | 1440
      and meant >= -20 * 60 {
    other_reading(wrong, inquiry) == right
  }
}
