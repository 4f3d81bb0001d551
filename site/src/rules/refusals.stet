// The form refuses what can't be true, and nothing else. These are proofs, so nothing here runs.
import ./clock { ClockTime }
import ./flight { Flight }
import ./inquiry { Inquiry, Step, remaining }
import ./questions { Answer, Answers, Question }
import ./tracing { follow, replay, usable_answer }
import ./trail { given, has_time, is_in_order, one_answer_is_in_order, waited }
import ./plan { Job }

pub proof fn just_the_possible_times_are_accepted(
  flight: Flight,
  answers: Answers,
  time: ClockTime,
) {
  spec report = replay(flight, answers)
  claim if report.question() is some(asked) and asked is :started(_) | :finished(_) {
    (report.objection(:time(time)) is none) == is_possible(asked, flight.offset_of(time), report)
  }

  keeps_its_times(Inquiry(flight), answers)
  question = report.question() else return
  if report.objection(:time(time)) is none {
    an_accepted_time_is_possible(report, answers, question, time)
  } else if question.asks_for_time() {
    a_refused_time_is_impossible(report, answers, question, time)
  }
}

// So is every choice that a question offers, and "not known" for anything but the pushback.
pub proof fn what_is_offered_is_accepted(inquiry: Inquiry, asked: Question) {
  require inquiry.question() == asked
  claim every choice in asked.choices() { inquiry.objection(choice) is none }
  claim (inquiry.objection(:unknown) is none) == (asked != :started(:pushback))
}

// A time is set against every other in the report, in both directions.
spec fn is_possible(event: Question, moment: Int, report: Inquiry) -> Bool {
  (event != :started(:pushback) or moment > 0) and every step in report.steps {
    if step.answer is :time(time) {
      other = report.flight.offset_of(time)
      (moment <= other or not comes_first(event, step.question, report))
        and (other <= moment or not comes_first(step.question, event, report))
    }
  }
}

// A job starts before it finishes, and not before the aircraft is there. It finishes no later than
// the job that waited for it, and the pushback is over as it starts.
spec fn comes_first(earlier: Question, later: Question, report: Inquiry) -> Bool {
  match (earlier, later) {
    (:started(job), :finished(same)) => job == same
    (:finished(:inbound), :started(_)) => true
    (:finished(job), :finished(waiter)) => waited(waiter, job, report)
    (:finished(job), :started(:pushback)) => waited(:pushback, job, report)
    else => false
  }
}

// The rest of the file is the induction. The times that the next one has to be compared with are
// there, and each job that the form has left behind started before it finished.
spec fn has_its_times(inquiry: Inquiry, answers: Answers) -> Bool {
  (match inquiry.stage {
    :waiting(job) | :finish(_, job) | :handover(job, _, _) | :start(job) | :overrun(job, _) =>
      has_time(if job == :pushback { :started(job) } else { :finished(job) }, inquiry, answers)
    else => true
  })
    and (if inquiry.stage is :start(job) { job != :pushback and not job.is_arrival })
    and (every step in inquiry.steps {
      if step.answer is :time(_) { step.question.asks_for_time() }
    })
    and every step in inquiry.steps {
      if step.question is :finished(job) {
        job != :pushback and (is_open(job, inquiry) or has_run(job, inquiry, answers))
      }
    }
}

spec fn is_open(job: Job, inquiry: Inquiry) -> Bool {
  match inquiry.stage {
    :handover(open, _, _) | :start(open) => open == job
    :origin(_) | :done => true
    else => false
  }
}

spec fn has_run(job: Job, inquiry: Inquiry, answers: Answers) -> Bool {
  has_time(:started(job), inquiry, answers)
    and given(inquiry.flight, answers, :started(job)) is some(start)
    and given(inquiry.flight, answers, :finished(job)) is some(end)
    and start <= end
}

proof fn keeps_its_times(inquiry: Inquiry, answers: Answers) {
  require is_in_order(inquiry, answers) and has_its_times(inquiry, answers)

  spec report = follow(inquiry, answers)
  claim is_in_order(report, answers) and has_its_times(report, answers)
  claim report.flight == inquiry.flight

  decreases remaining(inquiry.stage)

  answer = usable_answer(inquiry, answers) else return
  one_answer_is_in_order(inquiry, answers, answer)
  one_answer_keeps_its_times(inquiry, answers, answer)
  keeps_its_times(inquiry.after(answer), answers)
}

proof fn one_answer_keeps_its_times(inquiry: Inquiry, answers: Answers, answer: Answer) {
  require is_in_order(inquiry, answers) and has_its_times(inquiry, answers)
  require usable_answer(inquiry, answers) == answer
  claim has_its_times(inquiry.after(answer), answers)
}

proof fn an_accepted_time_is_possible(
  inquiry: Inquiry,
  answers: Answers,
  asked: Question,
  time: ClockTime,
) {
  require is_in_order(inquiry, answers) and has_its_times(inquiry, answers)
  require inquiry.question() == asked and inquiry.objection(:time(time)) is none

  spec moment = inquiry.flight.offset_of(time)
  claim is_possible(asked, moment, inquiry)

  prove every step in inquiry.steps { not comes_first(step.question, asked, inquiry) }

  prove every step in inquiry.steps {
    if comes_first(asked, step.question, inquiry) { inquiry.limits().has(step.question) }
  }
}

proof fn a_refused_time_is_impossible(
  inquiry: Inquiry,
  answers: Answers,
  asked: Question,
  time: ClockTime,
) {
  require is_in_order(inquiry, answers) and has_its_times(inquiry, answers)
  require inquiry.question() == asked and asked.asks_for_time()
  require inquiry.objection(:time(time)) is not none

  spec moment = inquiry.flight.offset_of(time)
  claim not is_possible(asked, moment, inquiry)

  if not is_possible(asked, moment, inquiry) { return }
  prove every limit in inquiry.limits() {
    if inquiry.time_of(limit) is some(other) {
      inquiry.steps.has(Step { question: limit, answer: :time(other) })
    }
  }

  prove every limit in inquiry.limits() {
    if inquiry.time_of(limit) is some(other) { moment <= inquiry.flight.offset_of(other) }
  } by {
    cases inquiry.stage
  }
}
