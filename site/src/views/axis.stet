// The stretch of time that the timeline covers, in minutes from the scheduled departure.
import ../rules/chain { Link }
import ../rules/flight { Flight }

pub data Axis { from: Int, to: Int } where from < to

// Takes in the plan and the real times of every link, with a margin at each end.
pub fn Axis.around(links: [Link], flight: Flight) -> Axis {
  var from = -flight.plan.turnaround(), to = 0
  for link in links {
    from = min(from, link.start else link.finish else 0)
    to = max(to, link.finish else link.start else 0)
  }

  margin = (to - from).ceil_div(20)
  Axis { from: from - margin, to: to + margin }
}

// Positions and widths are percentages of the axis.
pub fn Axis.position(self, moment: Int) -> F64 { @width(@from, moment) }

pub fn Axis.width(self, from: Int, to: Int) -> F64 { 100.0 * F64(to - from) / F64(@to - @from) }

// A few moments at which the clock shows a round time.
pub fn Axis.ticks(self, flight: Flight) -> List<Int> {
  spacing = [15, 30, 60, 120, 360].first_where(it => @to - @from < 5 * it) else 720
  var ticks = List<Int>()
  for moment in @from..=@to {
    if (flight.scheduled + moment) % spacing == 0 { ticks.push(moment) }
  }

  ticks
}
