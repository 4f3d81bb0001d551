import ./clock { ClockTime }
import ./plan { Plan }

pub data Flight { key id: Int, number: Text, destination: Text, scheduled: ClockTime, plan: Plan }

pub fn Flight.title(self) -> Text { "{@number} to {@destination}" }
