import ./clock { ClockTime }
import ./plan { Plan }
import ./questions { Answer }

pub data Flight { key id: Int, number: Text, destination: Text, scheduled: ClockTime, plan: Plan }

pub fn Flight.title(self) -> Text { "{@number} to {@destination}" }

// In minutes from the scheduled departure, or none if the answer isn't a time.
pub fn Flight.moment_of(self, answer: Answer) -> Int? {
  // The proofs about reports read times through this, so it's held to the clock by itself.
  claim match answer {
    :time(time) => result is some(moment)
      and -4 * 60 <= moment < 20 * 60
      and @scheduled + moment - time is -1440 | 0 | 1440
    :early_time(time) =>
      result is some(moment) and -24 * 60 <= moment < 0 and @scheduled + moment - time is -1440 | 0
    else => result is none
  }

  match answer {
    :time(time) => clock.offset_of(time, @scheduled)
    :early_time(time) => clock.early_offset_of(time, @scheduled)
    else => none
  }
}

// What the clock shows, so many minutes after the scheduled departure.
pub fn Flight.clock_at(self, offset: Int) -> Text { clock.show(clock.time_at(offset, @scheduled)) }
