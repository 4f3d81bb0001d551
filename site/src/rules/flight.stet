import ./clock { ClockTime, Offset, Reading }
import ./plan { Plan }
import ./questions { Answer }

pub data Flight { key id: Int, number: Text, destination: Text, scheduled: ClockTime, plan: Plan }

pub fn Flight.title(self) -> Text { "{@number} to {@destination}" }

// In minutes from the scheduled departure, or none if the answer isn't a time.
pub fn Flight.moment_of(self, answer: Answer) -> Int? {
  // The proofs about reports read times through this, so it's held to the clock by itself.
  claim match answer {
    :time(time) => result is some(moment)
      and -4 * 60 <= moment < 20 * 60
      and @scheduled + moment - time is -1440 | 0 | 1440
    :early_time(time) =>
      result is some(moment) and -24 * 60 <= moment < 0 and @scheduled + moment - time is -1440 | 0
    else => result is none
  }

  match answer {
    :time(time) => clock.offset_of(time, @scheduled)
    :early_time(time) => clock.early_offset_of(time, @scheduled)
    else => none
  }
}

// The same, even for a time that's out of the form's reach.
pub fn Flight.kept_moment(self, answer: Answer) -> Int? {
  if answer is :distant_time(moment) { moment } else { @moment_of(answer) }
}

// The answer that stands for so many minutes after the scheduled departure.
pub fn Flight.answer_at(self, moment: Int) -> Answer {
  claim @kept_moment(result) == moment
  claim (result is :distant_time(_)) == not (-24 * 60 <= moment < 20 * 60)

  if Reading.of(moment) is none { return :distant_time(moment) }
  time = clock.time_at(moment, @scheduled)
  if Offset.of(moment) is none { :early_time(time) } else { :time(time) }
}
