// The jobs that a report has traced, for the timeline and the statement to describe.
import ./inquiry { Inquiry }
import ./ledger { Loss, Stop }
import ./plan { Job }

// Times are in minutes from the scheduled departure. An arrival has no start, and the pushback has
// no finish.
pub data Link {
  key job: Job,
  start: Int?,
  finish: Int?,
  stop: Stop?,
  held_up_by: Job?,
  losses: List<Loss>,
}

// In the order that things happened, which ends with the pushback.
pub fn links(inquiry: Inquiry) -> List<Link> {
  var found = List<Link>(), next: Job? = :pushback, inherited = inquiry.ledger.delay
  while next is some(job) {
    next = awaited_by(inquiry, job)
    inherited -= inquiry.ledger.lost_in(job)
    found.push(Link {
      job,
      start: inquiry.moment_of(:started(job)),
      finish: inquiry.moment_of(:finished(job)),
      stop: stop_of(inquiry, job),
      held_up_by: if inherited > 0 { next } else { none },
      losses: inquiry.ledger.losses.filter(loss => loss.job == job).reversed(),
    })
  }

  found.reversed()
}

pub fn awaited_by(inquiry: Inquiry, job: Job) -> Job? {
  if inquiry.answer_to(:waited_for(job)) is some(:job(awaited)) { awaited } else { none }
}

// Gives none unless it's known what the job stopped for, and both times.
pub fn stop_of(inquiry: Inquiry, job: Job) -> Stop? {
  some(:job(awaited)) = inquiry.answer_to(:stopped_for(job)) else return none
  Stop {
    awaited,
    from: try inquiry.moment_of(:stopped(job)),
    to: try inquiry.moment_of(:resumed(job)),
  }
}

pub fn luggage_missed_loading(inquiry: Inquiry) -> Bool {
  inquiry.moment_of(:finished(:connecting_luggage)) is some(arrival)
    and inquiry.moment_of(:finished(:bags)) is some(end)
    and arrival > end
}
