// The form refuses a time for just README.md's reasons. These are proofs, so nothing here runs.
import ./answers { Answers }
import ./days
import ./flight { Flight }
import ./inquiry { Inquiry, Step }
import ./plan { Job }
import ./questions { Answer, Question }
import ./stages { remaining }
import ./tracing { advance, follow, replay, usable_answer }
import ./trail { saved_moment, has_time, is_in_order, one_answer_is_in_order, reported, waited }

pub proof fn just_the_possible_times_are_accepted(flight: Flight, answers: Answers, time: Answer) {
  spec report = replay(flight, answers)
  claim if report.question() is some(asked)
      and asked is :started(_) | :finished(_) | :stopped(_) | :resumed(_)
      and days.moment_of(time, flight) is some(moment) {
    (report.objection(time) is none) == is_possible(asked, moment, report)
  }

  keeps_its_times(Inquiry(flight), answers)
  question = report.question() else return
  moment = days.moment_of(time, flight) else return
  if report.objection(time) is none {
    an_accepted_time_is_possible(report, answers, question, time, moment)
  } else if question.asks_for_time() {
    a_refused_time_is_impossible(report, answers, question, time, moment)
  }
}

// So is every choice that a question offers, and "not known" for anything but the pushback.
pub proof fn what_is_offered_is_accepted(inquiry: Inquiry, asked: Question) {
  require inquiry.question() == asked
  claim every choice in asked.choices() { inquiry.objection(choice) is none }
  claim (inquiry.objection(:unknown) is none) == (asked != :started(:pushback))
}

// A time that's out of the form's reach never is, so a report stops at it.
pub proof fn a_distant_time_is_refused(inquiry: Inquiry, moment: Int) {
  claim inquiry.objection(:distant_time(moment)) is not none
}

// However a time came to be a day out, the true one is on offer if the form would accept it, and
// it's no more than 20 hours before the scheduled departure.
pub proof fn a_wrong_day_can_be_put_right(inquiry: Inquiry, wrong: Answer, right: Answer) {
  require inquiry.objection(right) is none
  claim if days.moment_of(wrong, inquiry.flight) is some(read)
      and days.moment_of(right, inquiry.flight) is some(meant)
      and read - meant is -1440 | 1440
      and meant >= -20 * 60 {
    inquiry.other_reading(wrong) == right
  }
}

// A time is set against every other in the report, in both directions.
spec fn is_possible(event: Question, moment: Int, report: Inquiry) -> Bool {
  (event != :started(:pushback) or moment > 0) and every step in report.steps {
    if days.moment_of(step.answer, report.flight) is some(other) {
      (moment <= other or not comes_first(event, step.question, report))
        and (other <= moment or not comes_first(step.question, event, report))
    }
  }
}

// A job starts before it finishes, and not before the aircraft is there. It finishes no later than
// the job that waited for it, and the pushback is over as it starts. Only luggage can be given up
// on. A job stops and then goes on, between its start and its finish.
spec fn comes_first(earlier: Question, later: Question, report: Inquiry) -> Bool {
  match (earlier, later) {
    (:started(job), :finished(same)) => job == same
    (:started(job), :stopped(same)) | (:stopped(job), :resumed(same)) => job == same
    (:stopped(job) | :resumed(job), :finished(same)) => job == same
    (:finished(:inbound), :started(_) | :stopped(_) | :resumed(_)) => true
    (:finished(job), :finished(waiter)) =>
      waited(waiter, job, report) and not (waiter == :bags and job == :connecting_luggage)
    (:finished(job), :started(:pushback)) => waited(:pushback, job, report)
    else => false
  }
}

// The rest of the file is the induction. The times that the next one has to be compared with are
// there, and each job that the form has left behind started before it finished.
spec fn has_its_times(inquiry: Inquiry, answers: Answers) -> Bool {
  has_the_later_time(inquiry, answers)
    and has_the_earlier_time(inquiry, answers)
    and (if inquiry.stage.running_job() is some(job) { job != :pushback and not job.is_arrival })
    and (every step in inquiry.steps {
      if step.answer is :time(_) | :early_time(_) { step.question.asks_for_time() }
    })
    and every step in inquiry.steps {
      if step.question is :finished(job) {
        job != :pushback and (is_open(job, inquiry) or has_run(job, inquiry, answers))
      }
    }
}

// The next time can't come after the end of its job, or of the one that waited for it.
spec fn has_the_later_time(inquiry: Inquiry, answers: Answers) -> Bool {
  if inquiry.stage is :origin(_) { return true }
  latest = if inquiry.stage is :finish(_, waiter) { some(waiter) } else { inquiry.stage.job() }
  job = latest else return true
  has_time(if job == :pushback { :started(job) } else { :finished(job) }, inquiry, answers)
}

// A stop can't begin before its job did, or end before it began.
spec fn has_the_earlier_time(inquiry: Inquiry, answers: Answers) -> Bool {
  if inquiry.stage is :resuming(job, _, _, stopped) {
    return reported(:stopped(job), inquiry, answers) == stopped
  }

  (job, start) = inquiry.stage.unsettled() else return true
  reported(:started(job), inquiry, answers) == start
}

spec fn is_open(job: Job, inquiry: Inquiry) -> Bool {
  match inquiry.stage {
    :handover(open, _, _) | :start(open) => open == job
    :origin(_) | :done => true
    else => false
  }
}

spec fn has_run(job: Job, inquiry: Inquiry, answers: Answers) -> Bool {
  has_time(:started(job), inquiry, answers)
    and saved_moment(inquiry.flight, answers, :started(job)) is some(start)
    and saved_moment(inquiry.flight, answers, :finished(job)) is some(end)
    and start <= end
}

proof fn keeps_its_times(inquiry: Inquiry, answers: Answers) {
  require is_in_order(inquiry, answers) and has_its_times(inquiry, answers)

  spec report = follow(inquiry, answers)
  claim is_in_order(report, answers) and has_its_times(report, answers)
  claim report.flight == inquiry.flight

  decreases remaining(inquiry.stage)

  answer = usable_answer(inquiry, answers) else return
  one_answer_is_in_order(inquiry, answers, answer)
  one_answer_keeps_its_times(inquiry, answers, answer)
  keeps_its_times(advance(inquiry, answer, answers), answers)
}

proof fn one_answer_keeps_its_times(inquiry: Inquiry, answers: Answers, answer: Answer) {
  require is_in_order(inquiry, answers) and has_its_times(inquiry, answers)
  require usable_answer(inquiry, answers) == answer
  claim has_its_times(inquiry.after(answer), answers) by { cases inquiry.stage }
}

proof fn an_accepted_time_is_possible(
  inquiry: Inquiry,
  answers: Answers,
  asked: Question,
  time: Answer,
  moment: Int,
) {
  require is_in_order(inquiry, answers) and has_its_times(inquiry, answers)
  require inquiry.question() == asked and inquiry.objection(time) is none
  require days.moment_of(time, inquiry.flight) == moment
  claim is_possible(asked, moment, inquiry)

  prove every step in inquiry.steps {
    if comes_first(step.question, asked, inquiry)
        and days.moment_of(step.answer, inquiry.flight) is some(other) {
      other <= moment
    }
  }

  prove every step in inquiry.steps {
    if comes_first(asked, step.question, inquiry) { inquiry.limits().has(step.question) }
  }
}

proof fn a_refused_time_is_impossible(
  inquiry: Inquiry,
  answers: Answers,
  asked: Question,
  time: Answer,
  moment: Int,
) {
  require is_in_order(inquiry, answers) and has_its_times(inquiry, answers)
  require inquiry.question() == asked and asked.asks_for_time()
  require inquiry.objection(time) is not none
  require days.moment_of(time, inquiry.flight) == moment
  claim not is_possible(asked, moment, inquiry)

  if not is_possible(asked, moment, inquiry) { return }
  prove every limit in inquiry.limits() {
    if inquiry.answer_to(limit) is some(other) {
      inquiry.steps.has(Step { question: limit, answer: other })
    }
  }

  prove every limit in inquiry.limits() {
    if inquiry.moment_of(limit) is some(other) { moment <= other }
  } by {
    cases inquiry.stage
  }
}
