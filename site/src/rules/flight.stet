import ./clock { ClockTime }
import ./plan { Plan }

pub data Flight { key id: Int, number: Text, destination: Text, scheduled: ClockTime, plan: Plan }

pub fn Flight.title(self) -> Text { "{@number} to {@destination}" }

pub fn Flight.offset_of(self, time: ClockTime) -> Int {
  // The proofs about reports read times through this, so it's held to the clock by itself.
  claim -4 * 60 <= result < 20 * 60 and @scheduled + result - time is -1440 | 0 | 1440

  clock.offset_of(time, @scheduled)
}

// What the clock shows, so many minutes after the scheduled departure.
pub fn Flight.clock_at(self, offset: Int) -> Text { clock.show(clock.time_at(offset, @scheduled)) }
