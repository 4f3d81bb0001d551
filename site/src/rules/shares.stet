// Exactly how much of the delay each job keeps, and how much it passes back. fairness.stet says
// where on the clock those minutes may lie. These are proofs, so nothing here runs.
import ./answers { Answers }
import ./causes { Cause }
import ./flight { Flight }
import ./inquiry { Inquiry, Step }
import ./ledger { Fault, Loss }
import ./plan { Job, Plan }
import ./questions { Answer, Question }
import ./stages { remaining }
import ./tracing { advance, follow, replay, usable_answer }
import ./trail { saved_moment, has_time, is_in_order, one_answer_is_in_order, reported, waited }

pub proof fn each_job_keeps_its_share(flight: Flight, answers: Answers, job: Job, awaited: Job) {
  spec report = replay(flight, answers)
  claim passed_to(:pushback, report) == report.ledger.delay
  claim keeps_its_overrun(job, report, answers)
  claim keeps_its_idle_minutes(job, awaited, report, answers)
  claim keeps_the_rest_if_first(job, report, answers)
  claim ends_earlier_charges(job, report, answers)
  claim fits_its_cause(job, report, answers)

  stays_shared(Inquiry(flight), answers, job, awaited)
}

// Of the minutes that reach a job, all are its overrun but those by which it started too late.
// A stop only divides those minutes, so it doesn't come into this or any other share.
spec fn keeps_its_overrun(job: Job, report: Inquiry, answers: Answers) -> Bool {
  start = reported(:started(job), report, answers) else return true
  report.stage.unsettled_job() == job
    or left_at_start(job, report)
      == min(passed_to(job, report), max(start - latest_start(job, report), 0))
}

// It passes back just the minutes by which the job that it waited for finished too late. In the
// others it could have started, and didn't.
spec fn keeps_its_idle_minutes(job: Job, awaited: Job, report: Inquiry, answers: Answers) -> Bool {
  if not waited(job, awaited, report) or report.question() == :why_late(job) { return true }
  end = reported(:finished(awaited), report, answers) else return true
  left = left_at_start(job, report)
  passed = min(left, max(end - latest_finish(awaited, report), 0))
  passed_to(awaited, report) == passed and charged(job, :lateness, report) == left - passed
}

// With nothing to wait for, a job has nobody to pass minutes to.
spec fn keeps_the_rest_if_first(job: Job, report: Inquiry, answers: Answers) -> Bool {
  report.stage != :done
    or not is_first(job, report, answers)
    or charged(job, :lateness, report) == left_at_start(job, report)
}

// Once a job has started, nothing that it waited for is charged, however long that went on.
spec fn ends_earlier_charges(job: Job, report: Inquiry, answers: Answers) -> Bool {
  start = reported(:started(job), report, answers) else return true
  every loss in report.ledger.losses { Int(loss.job) <= Int(job) or loss.to <= start }
}

// An overrun's cause is good for both sides of a stop together, and not for each.
spec fn fits_its_cause(job: Job, report: Inquiry, answers: Answers) -> Bool {
  assigned_overrun(job, report) == 0
    or (answers.minutes_shown_for(:why_slow(job)) is some(most)
      and assigned_overrun(job, report) <= most)
}

spec fn assigned_overrun(job: Job, report: Inquiry) -> Int {
  report.ledger.losses.sum(
    loss => if loss.job == job and loss.fault == :overrun and loss.cause is not none {
      loss.to - loss.from
    } else {
      0
    }
  )
}

// The latest that a job could have finished, for the flight to leave on time with the rest of the
// chain at its planned pace. Measuring from here, and not from the plan, uses up the slack first.
spec fn latest_finish(job: Job, report: Inquiry) -> Int {
  -report.steps.sum(step => needed_after(job, step, report.flight.plan))
}

spec fn needed_after(job: Job, step: Step, kind: Plan) -> Int {
  (:waited_for(waiter), :job(awaited)) = (step.question, step.answer) else return 0
  if Int(awaited) <= Int(job) { kind.lead(awaited, waiter) + kind.duration(waiter) } else { 0 }
}

spec fn latest_start(job: Job, report: Inquiry) -> Int {
  latest_finish(job, report) - report.flight.plan.duration(job)
}

// The minutes of this job, of those before it in the chain, and those not traced yet.
spec fn passed_to(job: Job, report: Inquiry) -> Int {
  report.ledger.untraced + report.ledger.losses.sum(loss => if Int(loss.job) >= Int(job) {
    loss.to - loss.from
  } else {
    0
  })
}

spec fn left_at_start(job: Job, report: Inquiry) -> Int {
  passed_to(job, report) - overrun_of(job, report)
}

// This includes the minutes of its stop.
spec fn overrun_of(job: Job, report: Inquiry) -> Int {
  report.ledger.losses.sum(loss => if loss.job == job and loss.fault != :lateness {
    loss.to - loss.from
  } else {
    0
  })
}

spec fn charged(job: Job, fault: Fault, report: Inquiry) -> Int {
  report.ledger.losses.sum(loss => if loss.job == job and loss.fault == fault {
    loss.to - loss.from
  } else {
    0
  })
}

spec fn is_first(job: Job, report: Inquiry, answers: Answers) -> Bool {
  if job.is_arrival { return has_time(:finished(job), report, answers) }
  report.steps.has(Step { question: :waited_for(job), answer: :nothing })
}

// The rest of the file is the induction. The ledger stands at the event that's being traced.
spec fn is_in_step(inquiry: Inquiry, answers: Answers) -> Bool {
  passed_to(:pushback, inquiry) == inquiry.ledger.delay and match inquiry.stage {
    :departure | :done => true
    :finish(job, waiter) => is_between(job, waiter, inquiry)
    :handover(job, waiter, ready) => is_between(job, waiter, inquiry)
      and reported(:finished(job), inquiry, answers) is some(end)
      and ready == end + inquiry.flight.plan.lead(job, waiter)
    :start(job) => is_rewound_to_finish(job, inquiry)
    :waiting(job) | :origin(job) => is_rewound_to_start(job, inquiry)
    _ if inquiry.stage.unsettled() is some((job, start)) =>
      is_rewound_to_finish(job, inquiry) and reported(:started(job), inquiry, answers) == start
    else => inquiry.stage.divided_job() is some(job) and is_rewound_to_start(job, inquiry)
  }
}

// The ledger is due at the job's latest finish, and has charged nothing to it or beyond it.
spec fn is_rewound_to_finish(job: Job, inquiry: Inquiry) -> Bool {
  inquiry.ledger.due == latest_finish(job, inquiry)
    and every loss in inquiry.ledger.losses { Int(loss.job) < Int(job) }
}

// The ledger is due at the job's latest start, and has charged it with its overrun alone.
spec fn is_rewound_to_start(job: Job, inquiry: Inquiry) -> Bool {
  inquiry.ledger.due == latest_start(job, inquiry)
    and inquiry.ledger.untraced == left_at_start(job, inquiry)
    and charged(job, :lateness, inquiry) == 0
    and every loss in inquiry.ledger.losses { Int(loss.job) <= Int(job) }
}

spec fn is_between(job: Job, waiter: Job, inquiry: Inquiry) -> Bool {
  is_rewound_to_start(waiter, inquiry)
    and latest_finish(job, inquiry) == inquiry.ledger.due - inquiry.flight.plan.lead(job, waiter)
}

// The form goes no further back than a job that waited for nothing.
spec fn stops_at_first(job: Job, inquiry: Inquiry, answers: Answers) -> Bool {
  not is_first(job, inquiry, answers) or match inquiry.stage {
    :handover(current, _, _) => current == job and job.is_arrival
    :origin(current) => current == job
    :done => keeps_the_rest_if_first(job, inquiry, answers)
    else => false
  }
}

// Once a job's overrun is settled, all the untraced minutes lie before its start.
spec fn stays_before_start(job: Job, inquiry: Inquiry, answers: Answers) -> Bool {
  start = reported(:started(job), inquiry, answers) else return true
  ends_earlier_charges(job, inquiry, answers)
    and (inquiry.stage == :done
      or inquiry.ledger.untraced == 0
      or inquiry.stage.unsettled_job() == job
      or inquiry.ledger.due + inquiry.ledger.untraced <= start)
}

spec fn is_assigned_once(job: Job, inquiry: Inquiry, answers: Answers) -> Bool {
  if inquiry.stage.divided_job() == job {
    assigned_overrun(job, inquiry) == 0
  } else {
    fits_its_cause(job, inquiry, answers)
  }
}

spec fn is_shared(inquiry: Inquiry, answers: Answers, job: Job, awaited: Job) -> Bool {
  is_in_order(inquiry, answers)
    and is_in_step(inquiry, answers)
    and keeps_its_overrun(job, inquiry, answers)
    and keeps_its_idle_minutes(job, awaited, inquiry, answers)
    and stops_at_first(job, inquiry, answers)
    and stays_before_start(job, inquiry, answers)
    and is_assigned_once(job, inquiry, answers)
}

proof fn stays_shared(inquiry: Inquiry, answers: Answers, job: Job, awaited: Job) {
  require is_shared(inquiry, answers, job, awaited)
  claim is_shared(follow(inquiry, answers), answers, job, awaited)
  decreases remaining(inquiry.stage)

  answer = usable_answer(inquiry, answers) else return
  one_answer_is_in_order(inquiry, answers, answer)
  one_answer_is_in_step(inquiry, answers, answer)
  one_answer_is_shared(inquiry, answers, answer, job, awaited)
  one_answer_stops_at_first(inquiry, answers, answer, job)
  one_answer_stays_before_start(inquiry, answers, answer, job)
  one_answer_is_assigned_once(inquiry, answers, answer, job)
  stays_shared(advance(inquiry, answer, answers), answers, job, awaited)
}

proof fn one_answer_is_in_step(inquiry: Inquiry, answers: Answers, answer: Answer) {
  require is_next(answer, inquiry, answers)

  spec next = inquiry.after(answer)
  claim is_in_step(next, answers) by { cases inquiry.stage }

  if inquiry.stage is :finish(job, waiter) | :handover(job, waiter, _) {
    prove latest_finish(job, next) == latest_finish(job, inquiry)
    prove latest_finish(waiter, next) == latest_finish(waiter, inquiry)
    prove if job.is_arrival { inquiry.flight.plan.duration(job) == 0 }
    is_not_charged_yet(job, next)
  }

  if inquiry.stage.running_job() is some(job) {
    prove latest_finish(job, next) == latest_finish(job, inquiry)
    is_not_charged_yet(job, inquiry)
  }

  if inquiry.stage.sharing_job() is some(job) {
    a_stop_moves_no_minutes(inquiry, answer, job)
    a_stop_moves_no_minutes(inquiry, answer, :pushback)
  }
}

proof fn one_answer_is_shared(
  inquiry: Inquiry,
  answers: Answers,
  answer: Answer,
  job: Job,
  awaited: Job,
) {
  require is_next(answer, inquiry, answers) and keeps_its_overrun(job, inquiry, answers)
  require keeps_its_idle_minutes(job, awaited, inquiry, answers)

  spec next = inquiry.after(answer)
  claim keeps_its_overrun(job, next, answers) by { cases inquiry.stage }
  claim keeps_its_idle_minutes(job, awaited, next, answers) by { cases inquiry.stage }

  if inquiry.stage.sharing_job() is not none {
    a_stop_moves_no_minutes(inquiry, answer, job)
    a_stop_moves_no_minutes(inquiry, answer, awaited)
  }
}

proof fn one_answer_stops_at_first(inquiry: Inquiry, answers: Answers, answer: Answer, job: Job) {
  require is_next(answer, inquiry, answers) and stops_at_first(job, inquiry, answers)

  spec next = inquiry.after(answer)
  claim stops_at_first(job, next, answers) by { cases inquiry.stage }

  if inquiry.stage is :finish(current, _) | :handover(current, _, _) {
    is_not_charged_yet(current, next)
  }
}

proof fn one_answer_stays_before_start(
  inquiry: Inquiry,
  answers: Answers,
  answer: Answer,
  job: Job,
) {
  require is_next(answer, inquiry, answers) and stays_before_start(job, inquiry, answers)
  claim stays_before_start(job, inquiry.after(answer), answers) by { cases inquiry.stage }
}

proof fn one_answer_is_assigned_once(inquiry: Inquiry, answers: Answers, answer: Answer, job: Job) {
  require is_next(answer, inquiry, answers) and is_assigned_once(job, inquiry, answers)
  claim is_assigned_once(job, inquiry.after(answer), answers) by { cases inquiry.stage }

  if inquiry.stage.unsettled_job() == job { prove assigned_overrun(job, inquiry) == 0 }
  if inquiry.stage.sharing_job() is not none { a_stop_moves_no_minutes(inquiry, answer, job) }
}

// Dividing an overrun, or giving its parts their causes, changes no other total.
proof fn a_stop_moves_no_minutes(inquiry: Inquiry, answer: Answer, job: Job) {
  require inquiry.objection(answer) is none
  require inquiry.stage.sharing_job() is not none

  spec next = inquiry.after(answer)
  spec divided = inquiry.ledger.untraced - next.ledger.untraced
  spec is_earlier = inquiry.stage is :resuming(stopped, _, _, _) and Int(stopped) < Int(job)
  claim overrun_of(job, next)
    == overrun_of(job, inquiry) + (if inquiry.stage.unsettled_job() == job { divided } else { 0 })
  claim passed_to(job, next) == passed_to(job, inquiry) - (if is_earlier { divided } else { 0 })
  claim charged(job, :lateness, next) == charged(job, :lateness, inquiry)
  claim latest_finish(job, next) == latest_finish(job, inquiry)

  spec is_assigned = inquiry.stage == :own_overrun(job) and answer is :cause(_)
  claim assigned_overrun(job, next)
    == assigned_overrun(job, inquiry) + (if is_assigned { inquiry.at_stake() } else { 0 })

  cause = if answer is :cause(it) { some(it) } else { none }
  match inquiry.stage {
    :resuming(stopped, _, _, _) => totals_after_dividing(inquiry, next, stopped, job)
    :kept_waiting(stopped, awaited) =>
      totals_after_explaining(inquiry, next, stopped, :stop(awaited), cause, job)
    :own_overrun(stopped) => totals_after_explaining(inquiry, next, stopped, :overrun, cause, job)
    else => {}
  }
}

proof fn totals_after_dividing(inquiry: Inquiry, next: Inquiry, stopped: Job, job: Job) {
  spec known = inquiry.ledger.losses.size

  require next.ledger.losses.size >= known and next.ledger.losses[..known] == inquiry.ledger.losses
  require every loss in next.ledger.losses[known..] {
    loss.job == stopped and loss.fault != :lateness and loss.cause is none
  }

  require next.ledger.delay == inquiry.ledger.delay

  spec divided = inquiry.ledger.untraced - next.ledger.untraced
  claim overrun_of(job, next)
    == overrun_of(job, inquiry) + (if job == stopped { divided } else { 0 })
  claim passed_to(job, next)
    == passed_to(job, inquiry) - (if Int(stopped) < Int(job) { divided } else { 0 })
  claim charged(job, :lateness, next) == charged(job, :lateness, inquiry)
  claim assigned_overrun(job, next) == assigned_overrun(job, inquiry)

  added = next.ledger.losses[known..]
  prove next.ledger.losses == inquiry.ledger.losses + added
  prove added.sum(loss => loss.to - loss.from) == divided
}

proof fn totals_after_explaining(
  inquiry: Inquiry,
  next: Inquiry,
  stopped: Job,
  fault: Fault,
  cause: Cause?,
  job: Job,
) {
  require next.ledger.untraced == inquiry.ledger.untraced
  require next.ledger.losses
    == inquiry.ledger.losses.map(
      loss => if loss.job == stopped and loss.fault == fault and loss.cause is none {
        Loss { ..loss, cause }
      } else {
        loss
      }
    )
  claim overrun_of(job, next) == overrun_of(job, inquiry)
  claim passed_to(job, next) == passed_to(job, inquiry)
  claim charged(job, :lateness, next) == charged(job, :lateness, inquiry)

  spec is_assigned = job == stopped and fault == :overrun and cause is not none
  claim assigned_overrun(job, next)
    == assigned_overrun(job, inquiry)
      + (if is_assigned { inquiry.ledger.unexplained_in(stopped, fault) } else { 0 })
}

proof fn is_not_charged_yet(job: Job, inquiry: Inquiry) {
  require every loss in inquiry.ledger.losses { Int(loss.job) < Int(job) }
  claim passed_to(job, inquiry) == inquiry.ledger.untraced
  claim overrun_of(job, inquiry) == 0 and charged(job, :lateness, inquiry) == 0
}

spec fn is_next(answer: Answer, inquiry: Inquiry, answers: Answers) -> Bool {
  is_in_order(inquiry, answers)
    and is_in_step(inquiry, answers)
    and usable_answer(inquiry, answers) == answer
}
