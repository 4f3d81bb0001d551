// What every report owes to the people that it names, in terms of the times that were given. These
// are proofs, so nothing here runs.
import ./answers { Answers }
import ./days
import ./flight { Flight }
import ./inquiry { Inquiry }
import ./ledger { Loss, Stop }
import ./plan { Job }
import ./questions { Answer, Question }
import ./stages { remaining }
import ./tracing { advance, follow, replay, skips_no_stop, usable_answer }
import ./trail { may_stop, saved_moment }

pub proof fn every_report_is_fair(flight: Flight, answers: Answers) {
  spec report = replay(flight, answers)
  spec ledger = report.ledger

  // The minutes add up to the time from the scheduled departure to the pushback.
  claim if saved_moment(flight, answers, :started(:pushback)) is some(delay) and delay > 0 {
    ledger.delay == delay and ledger.assigned() + ledger.unexplained() == delay
  }

  claim every loss in ledger.losses { is_deserved(loss, flight, answers) }
  claim every loss in ledger.losses { spares_a_waiting_job(loss, flight, answers) }
  claim has_the_given_causes(report, answers)
  claim stops_when_it_should(report)

  // A finished report has unexplained minutes only if something wasn't known.
  claim if report.stage == :done and knows_all(report) { ledger.unexplained() == 0 }

  stays_sound(Inquiry(flight), answers)
}

// No job is charged for a minute in which it's known to have stood waiting. Times from before its
// start aren't a stop, but answers that were refused or set aside.
spec fn spares_a_waiting_job(loss: Loss, flight: Flight, answers: Answers) -> Bool {
  stop = saved_stop(loss.job, flight, answers) else return true
  start = saved_moment(flight, answers, :started(loss.job)) else return false
  loss.fault is :stop(_) or stop.from < start or loss.to <= stop.from or stop.to <= loss.from
}

spec fn saved_stop(job: Job, flight: Flight, answers: Answers) -> Stop? {
  if not may_stop(job) { return none }
  some(:job(awaited)) = answers.get(:stopped_for(job)) else return none
  from = try days.moment_of(try answers.get(:stopped(job)), flight)
  to = try days.moment_of(try answers.get(:resumed(job)), flight)
  Stop { awaited, from, to }
}

// The job stopped, but it isn't known what for, or when.
spec fn has_vague_stop(job: Job, answers: Answers) -> Bool {
  may_stop(job) and match answers.get(:stopped_for(job)) {
    some(:unknown) => true
    some(:job(_)) =>
      answers.get(:stopped(job)) == :unknown or answers.get(:resumed(job)) == :unknown
    else => false
  }
}

// An overrun comes after the job has worked for all of its planned time, and before it finished.
// Lateness comes between the planned start and the real one, and not while the job was still being
// held up. A stop's minutes lie within it, and go to what it was for.
spec fn is_deserved(loss: Loss, flight: Flight, answers: Answers) -> Bool {
  job = loss.job
  finish = saved_moment(flight, answers, :finished(job))
  start = (if job.is_arrival { finish } else { saved_moment(flight, answers, :started(job)) })
    else return false

  match loss.fault {
    :overrun => start + flight.plan.duration(job) <= loss.from
      and finish is some(end)
      and loss.to <= end
      and (if saved_stop(job, flight, answers) is some(stop) and loss.to > stop.from {
        stop.to <= loss.from
          and start + flight.plan.duration(job) + stop.to - stop.from <= loss.from
      })
    :lateness => flight.plan.start(job) <= loss.from
      and loss.to <= start
      and is_free(job, loss.from, flight, answers)
    :stop(awaited) => saved_stop(job, flight, answers) is some(stop)
      and stop.awaited == awaited
      and stop.from <= loss.from
      and loss.to <= stop.to
  }
}

spec fn is_free(job: Job, moment: Int, flight: Flight, answers: Answers) -> Bool {
  if job.is_arrival { return true }
  some(:job(awaited)) = answers.get(:waited_for(job)) else return true
  saved_moment(flight, answers, :finished(awaited)) is some(end)
    and end + flight.plan.lead(awaited, job) <= moment
}

// No cause is made up, dropped, moved to another job, or charged with more than it was given for.
spec fn has_the_given_causes(inquiry: Inquiry, answers: Answers) -> Bool {
  every loss in inquiry.ledger.losses {
    awaits_cause(loss, inquiry) or has_its_cause(loss, answers)
  }
}

spec fn has_its_cause(loss: Loss, answers: Answers) -> Bool {
  if loss.fault != :lateness and has_vague_stop(loss.job, answers) { return loss.cause is none }

  why: Question = match loss.fault {
    :lateness => :why_late(loss.job)
    :overrun => :why_slow(loss.job)
    :stop(awaited) => :why_kept_waiting(loss.job, awaited)
  }

  cause = loss.cause else return answers.get(why) == :unknown
  answers.get(why) == :cause(cause)
    and answers.minutes_shown_for(why) is some(most)
    and loss.to - loss.from <= most
}

// A divided overrun is in the ledger while the form is still asking for its causes.
spec fn awaits_cause(loss: Loss, inquiry: Inquiry) -> Bool {
  loss.cause is none and match inquiry.stage {
    :kept_waiting(job, awaited) =>
      loss.job == job and (loss.fault == :overrun or loss.fault == :stop(awaited))
    :own_overrun(job) => loss.job == job and loss.fault == :overrun
    else => false
  }
}

// The questions go on for as long as there are minutes to trace or to ask the cause of, unless a
// time or a job isn't known. An unknown stop doesn't end them.
spec fn stops_when_it_should(inquiry: Inquiry) -> Bool {
  last = inquiry.steps.last() else return inquiry.stage == :departure
  is_cold = last.answer == :unknown and last.question is :started(_) | :finished(_) | :waited_for(_)
  if inquiry.stage.divided_job() is not none { return inquiry.at_stake() > 0 and not is_cold }

  (inquiry.stage == :done) == (inquiry.ledger.untraced == 0 or is_cold)
}

spec fn knows_all(inquiry: Inquiry) -> Bool {
  every step in inquiry.steps { step.answer != :unknown }
}

// The rest of the file is the induction. This holds before and after each answer.
spec fn is_sound(inquiry: Inquiry, answers: Answers) -> Bool {
  (every loss in inquiry.ledger.losses { is_deserved(loss, inquiry.flight, answers) })
    and has_the_delay(inquiry, answers)
    and is_on_track(inquiry, answers)
    and follows_the_stop(inquiry, answers)
    and (not knows_all(inquiry) or has_dropped_nothing(inquiry))
}

spec fn has_the_delay(inquiry: Inquiry, answers: Answers) -> Bool {
  inquiry.stage == :departure
    or saved_moment(inquiry.flight, answers, :started(:pushback)) == inquiry.ledger.delay
}

spec fn has_dropped_nothing(inquiry: Inquiry) -> Bool {
  (every loss in inquiry.ledger.losses { loss.cause is not none or awaits_cause(loss, inquiry) })
    and (inquiry.stage != :done or inquiry.ledger.untraced == 0)
}

// The untraced minutes lie between the plan and the real time of the event that's being traced.
spec fn is_on_track(inquiry: Inquiry, answers: Answers) -> Bool {
  flight = inquiry.flight
  match inquiry.stage {
    :departure | :done => true
    :waiting(job) => is_within_late_start(job, inquiry, answers)
    :finish(job, waiter) => is_held_by(job, waiter, inquiry, answers)
    :handover(job, waiter, ready) => is_held_by(job, waiter, inquiry, answers)
      and saved_moment(flight, answers, :finished(job)) is some(end)
      and ready == end + flight.plan.lead(job, waiter)
    :start(job) => not job.is_arrival and is_within_late_finish(job, inquiry, answers)
    :origin(job) if job.is_arrival => is_within_late_finish(job, inquiry, answers)
    :origin(job) =>
      is_within_late_start(job, inquiry, answers) and answers.get(:waited_for(job)) == :nothing
    _ if inquiry.stage.unsettled() is some((job, start)) => not job.is_arrival
      and is_within_late_finish(job, inquiry, answers)
      and saved_moment(flight, answers, :started(job)) == start
    else => inquiry.stage.divided_job() is some(job)
      and (inquiry.ledger.untraced == 0 or is_within_late_start(job, inquiry, answers))
  }
}

spec fn follows_the_stop(inquiry: Inquiry, answers: Answers) -> Bool {
  match inquiry.stage {
    :stop(job, _) => may_stop(job)
    :stopping(job, _, awaited) => may_stop(job) and answers.get(:stopped_for(job)) == :job(awaited)
    :resuming(job, _, awaited, stopped) => may_stop(job)
      and answers.get(:stopped_for(job)) == :job(awaited)
      and saved_moment(inquiry.flight, answers, :stopped(job)) == stopped
    _ if inquiry.stage.divided_job() is some(job) => not has_vague_stop(job, answers)
    else => true
  }
}

spec fn is_held_by(job: Job, waiter: Job, inquiry: Inquiry, answers: Answers) -> Bool {
  is_within_late_start(waiter, inquiry, answers)
    and plan.can_wait_for(waiter).has(job)
    and answers.get(:waited_for(waiter)) == :job(job)
}

// The untraced minutes lie between the job's planned start and its real one.
spec fn is_within_late_start(job: Job, inquiry: Inquiry, answers: Answers) -> Bool {
  start = saved_moment(inquiry.flight, answers, :started(job)) else return false
  not job.is_arrival
    and inquiry.flight.plan.start(job) <= inquiry.ledger.due <= start - inquiry.ledger.untraced
}

// The same for its finish.
spec fn is_within_late_finish(job: Job, inquiry: Inquiry, answers: Answers) -> Bool {
  end = saved_moment(inquiry.flight, answers, :finished(job)) else return false
  inquiry.flight.plan.finish(job) <= inquiry.ledger.due <= end - inquiry.ledger.untraced
}

proof fn stays_sound(inquiry: Inquiry, answers: Answers) {
  require is_sound(inquiry, answers) and skips_no_stop(inquiry, answers)
  require has_the_given_causes(inquiry, answers) and stops_when_it_should(inquiry)

  spec report = follow(inquiry, answers)
  claim is_sound(report, answers) and report.flight == inquiry.flight
  claim has_the_given_causes(report, answers) and stops_when_it_should(report)

  decreases remaining(inquiry.stage)

  answer = usable_answer(inquiry, answers) else return
  one_answer_is_sound(inquiry, answers, answer)
  one_answer_is_heeded(inquiry, answers, answer)
  stays_sound(advance(inquiry, answer, answers), answers)
}

proof fn one_answer_is_sound(inquiry: Inquiry, answers: Answers, answer: Answer) {
  require is_sound(inquiry, answers) and skips_no_stop(inquiry, answers)
  require usable_answer(inquiry, answers) == answer
  claim is_sound(inquiry.after(answer), answers) by { cases inquiry.stage }
  claim inquiry.after(answer).flight == inquiry.flight
}

proof fn one_answer_is_heeded(inquiry: Inquiry, answers: Answers, answer: Answer) {
  require has_the_given_causes(inquiry, answers) and stops_when_it_should(inquiry)
  require follows_the_stop(inquiry, answers) and skips_no_stop(inquiry, answers)
  require usable_answer(inquiry, answers) == answer
  claim has_the_given_causes(inquiry.after(answer), answers) by { cases inquiry.stage }
  claim stops_when_it_should(inquiry.after(answer)) by { cases inquiry.stage }
}
