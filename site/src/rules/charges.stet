// The figures that a report quotes. An overrun on both sides of a stop is two losses, but one
// charge.
import ./causes { Cause }
import ./ledger { Fault, Loss }
import ./plan { Job }

pub data Charge { job: Job, fault: Fault, cause: Cause?, minutes: Int }

// A stop's minutes are lost during one job, but belong to what it waited for.
pub fn Charge.owner(self) -> Job {
  if @fault is :stop(awaited) { awaited } else { @job }
}

// In the order of their first losses.
pub fn of(losses: [Loss]) -> List<Charge> {
  var totals = Map<(Job, Fault, Cause?), Int>()
  for loss in losses {
    totals.get_or_insert((loss.job, loss.fault, loss.cause), 0) += loss.minutes()
  }

  totals.map(((job, fault, cause), minutes) => Charge { job, fault, cause, minutes })
}
