// The account of the delay. It hands out real minutes of the clock, from the pushback backward, so
// a minute that has gone to one job is out of reach of the next.
import ./causes { Cause }
import ./days { Reading }
import ./plan { Job }

// A job loses time by starting or arriving late, by taking too long, or by stopping to wait.
pub type Fault = lateness | overrun | stop(awaited: Job)

// The minutes `from..to`, in which a job stood waiting partway through.
pub data Stop { awaited: Job, from: Reading, to: Reading }

pub fn Stop.minutes(self) -> Int { @to - @from }

// The minutes `from..to`, counted from the scheduled departure, which were lost in one job.
pub data Loss { job: Job, fault: Fault, from: Int, to: Int, cause: Cause? }

pub fn Loss.minutes(self) -> Int { @to - @from }

fn with_cause(loss: Loss) -> Int {
  if loss.cause is none { 0 } else { loss.minutes() }
}

fn without_cause(loss: Loss) -> Int {
  if loss.cause is none { loss.minutes() } else { 0 }
}

fn lacks_cause(loss: Loss, job: Job, fault: Fault) -> Bool {
  loss.job == job and loss.fault == fault and loss.cause is none
}

pub type Ledger {
  pub readonly delay: Int,
  // The latest comes first.
  pub readonly losses: List<Loss>,
  // The latest that the event being traced could have happened, for the flight to leave on time.
  pub readonly due: Int,
  // How many minutes after `due` are still to be traced.
  pub readonly untraced: Int,
}
  claim @untraced >= 0
  claim @losses.sum(with_cause) + @losses.sum(without_cause) + @untraced == @delay
  claim @losses.sum(loss => loss.to - loss.from) + @untraced == @delay
  claim every loss in @losses { @due + @untraced <= loss.from < loss.to }
  claim every j in 0..@losses.size {
    every i in 0..j { @losses[j].to <= @losses[i].from }
  }

pub fn Ledger.new(delay: Int) -> Ledger {
  require delay >= 0

  Ledger { delay, losses: [], due: 0, untraced: delay }
}

pub fn Ledger.assigned(self) -> Int { @losses.sum(with_cause) }

// Minutes that were traced to a job are still unexplained if nobody knows why they were lost.
pub fn Ledger.unexplained(self) -> Int { @untraced + @losses.sum(without_cause) }

pub fn Ledger.lost_in(self, job: Job) -> Int {
  @losses.sum(loss => if loss.job == job { loss.minutes() } else { 0 })
}

pub fn Ledger.unexplained_in(self, job: Job, fault: Fault) -> Int {
  claim result >= 0 and (result == 0) == every loss in @losses { not lacks_cause(loss, job, fault) }

  @losses.sum(loss => if lacks_cause(loss, job, fault) { loss.minutes() } else { 0 })
}

pub fn Ledger.untraced_after(self, moment: Int) -> Int {
  (@due + @untraced - moment).clamp(0, @untraced)
}

// Puts down to a job all the untraced minutes that came after a moment.
pub fn Ledger.add_loss(edit self, job: Job, fault: Fault, after: Int, cause: Cause?) {
  minutes = @untraced_after(after)
  if minutes == 0 { return }

  to = @due + @untraced
  @losses.push(Loss { job, fault, from: to - minutes, to, cause })
  @untraced -= minutes
}

// Steps back over minutes that the plan allows for, which are nobody's fault.
pub fn Ledger.rewind(edit self, minutes: Int) {
  require minutes >= 0

  @due -= minutes
}

// Steps back from a job's finish to its start, and divides its overrun between its own work and its
// stop. The job uses its planned minutes first, so it may have some left when it goes on. Its own
// overrun can lie on both sides of the stop, so the causes are left for `explain`.
pub fn Ledger.divide(edit self, job: Job, planned: Size, start: Reading, stop: Stop) {
  require start <= stop.from <= stop.to

  // What's left to trace is just as it would be without the stop.
  claim @due == old @due - planned
  claim @untraced == old @untraced - old @untraced_after(start + planned)
  claim @unexplained() == old @unexplained()

  used = min(stop.from - start, planned)
  @add_loss(job, :overrun, after: stop.to + planned - used, cause: none)
  @rewind(planned - used)
  @add_loss(job, :stop(stop.awaited), after: stop.from, cause: none)
  @add_loss(job, :overrun, after: start + used, cause: none)
  @rewind(used)
}

// Gives a cause to the minutes that a job lost in one way, if they have none.
pub fn Ledger.explain(edit self, job: Job, fault: Fault, cause: Cause?) {
  claim @unexplained()
    == old @unexplained() - (if cause is none { 0 } else { old @unexplained_in(job, fault) })

  @losses =
    @losses.map(loss => if lacks_cause(loss, job, fault) { Loss { ..loss, cause } } else { loss })
}

pub proof fn every_minute_is_counted(ledger: Ledger) {
  claim ledger.assigned() + ledger.unexplained() == ledger.delay
  claim ledger.assigned() >= 0 and ledger.unexplained() >= 0
}

pub proof fn no_minute_is_claimed_twice(ledger: Ledger, minute: Int) {
  claim every i, a in ledger.losses {
    every j, b in ledger.losses {
      if a.from <= minute < a.to and b.from <= minute < b.to { i == j }
    }
  }
}
