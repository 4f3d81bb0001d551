// A typed time has no date, so its day can be in doubt.
import ./clock
import ./flight { Flight }
import ./inquiry { Inquiry }
import ./questions { Answer, Question }

const day = 24 * 60

// Beside the day of the scheduled departure.
pub type Day = before | same | next

pub fn day_of(moment: Int, flight: Flight) -> Day {
  since_midnight = flight.scheduled + moment
  if since_midnight < 0 { :before } else if since_midnight < day { :same } else { :next }
}

// Whether a moment is so early that its time, with no day, would be read as a late one.
pub fn reads_a_day_late(moment: Int) -> Bool { moment < -clock.look_back }

// The other way to read a time, if its day is in doubt and the form would accept that.
pub fn other_reading(answer: Answer, inquiry: Inquiry) -> Answer? {
  flight = inquiry.flight
  other: Answer = match answer {
    :time(time) if clock.could_be_early(time, flight.scheduled) => :early_time(time)
    :early_time(time) if flight.moment_of(:time(time)) != flight.moment_of(answer) => :time(time)
    else => return none
  }

  if inquiry.objection(other) is none { other } else { none }
}

// Luggage may come after loading has finished, so its time isn't refused if it's read a day late.
// Where that could have happened, the day has to be chosen.
pub fn has_to_be_chosen(event: Question, moment: Int, inquiry: Inquiry) -> Bool {
  event == :finished(:connecting_luggage)
    and inquiry.moment_of(:finished(:bags)) is some(loaded)
    and moment > loaded
    and moment >= clock.look_back
}

// However a time came to be a day out, the true one is on offer if the form would accept it, and
// it's no more than 20 hours before the scheduled departure.
pub proof fn a_wrong_day_can_be_put_right(inquiry: Inquiry, wrong: Answer, right: Answer) {
  require inquiry.objection(right) is none
  claim if inquiry.flight.moment_of(wrong) is some(read)
      and inquiry.flight.moment_of(right) is some(meant)
      and read - meant is -1440 | 1440
      and meant >= -20 * 60 {
    other_reading(wrong, inquiry) == right
  }
}
