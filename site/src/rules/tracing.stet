// A report is never stored. It's worked out afresh from the answers, so that a change to one of
// them can't leave anything stale behind.
import ./answers { Answers }
import ./flight { Flight }
import ./inquiry { Inquiry, Stage, remaining }
import ./ledger { Ledger }
import ./plan { Job }
import ./questions { Answer, Question }

// Goes as far as the answers allow, which is to the end or to the question that's to be asked next.
pub fn replay(flight: Flight, answers: Answers) -> Inquiry {
  // The report has the answers as they were given, and none that still applies is asked for again.
  claim every step in result.steps { answers.get(step.question) == step.answer }
  claim has_to_ask(result, answers)

  // No saved answers can make it panic. That leaves out overflow in the ledger's 64-bit minutes.
  claim never panics except ["deep recursion", Ledger.untraced_after, Ledger.rewind]

  follow(Inquiry(flight), answers)
}

// The question has no answer, or one that's refused, or a cause that wasn't given for so long.
spec fn has_to_ask(inquiry: Inquiry, answers: Answers) -> Bool {
  next = inquiry.question() else return true
  kept = answers.get(next) else return true
  is_covered = answers.minutes_shown_for(next) is some(most) and inquiry.at_stake() <= most
  (kept is :cause(_) and not is_covered) or inquiry.objection(kept) is not none
}

// Stops at a question even if it has been answered, so that it can be asked again.
pub fn replay_until(flight: Flight, take answers: Answers, question: Question) -> Inquiry {
  :stopped_for(job) = question else return replay(flight, answers.without(question))

  // The form doesn't ask this of its own accord, so go to the question that it comes ahead of.
  report = replay(flight, answers.without(question).without(:why_slow(job)))
  if report.stop_question() == question { report.asking_about_stop() } else { report }
}

pub fn follow(inquiry: Inquiry, answers: Answers) -> Inquiry {
  claim usable_answer(result, answers) is none
  claim has_to_ask(result, answers)
  claim every step in inquiry.steps { result.steps.has(step) }
  claim every step in result.steps {
    inquiry.steps.has(step) or answers.get(step.question) == step.answer
  }

  claim terminates
  decreases remaining(inquiry.stage)

  answer = usable_answer(inquiry, answers) else return inquiry
  follow(advance(inquiry, answer, answers), answers)
}

// Goes on by one question, which is about a stop only if the form has been told of one.
pub fn advance(inquiry: Inquiry, answer: Answer, answers: Answers) -> Inquiry {
  require inquiry.objection(answer) is none
  claim remaining(result.stage) < remaining(inquiry.stage) and skips_no_stop(result, answers)

  next = inquiry.after(answer)
  is_told = next.stop_question() is some(question) and answers.get(question) is not none
  if is_told { next.asking_about_stop() } else { next }
}

pub spec fn skips_no_stop(inquiry: Inquiry, answers: Answers) -> Bool {
  if inquiry.stop_question() is some(question) { answers.get(question) is none } else { true }
}

pub fn usable_answer(inquiry: Inquiry, answers: Answers) -> Answer? {
  question = try inquiry.question()
  answer = try answers.get(question)
  if answers.is_outgrown(question, inquiry.at_stake()) { return none }
  if inquiry.objection(answer) is none { answer } else { none }
}

// Two sets of answers give the same report if they agree on the questions that it asks or offers.
// So nothing from an abandoned branch can show in it.
pub proof fn abandoned_answers_have_no_effect(flight: Flight, answers: Answers, others: Answers) {
  require agree_on(replay(flight, answers), answers, others)
  claim replay(flight, others) == replay(flight, answers)

  same_path(Inquiry(flight), answers, others)
}

spec fn agree_on(report: Inquiry, answers: Answers, others: Answers) -> Bool {
  (every step in report.steps { agree_around(step.question, answers, others) })
    and (if report.question() is some(next) { agree_around(next, answers, others) } else { true })
}

// The question on an overrun offers the one on a stop, if the job can have one.
spec fn agree_around(question: Question, answers: Answers, others: Answers) -> Bool {
  agree_at(question, answers, others)
    and (if question is :why_slow(job) and job is :bags | :boarding {
      others.get(:stopped_for(job)) == answers.get(:stopped_for(job))
    })
}

spec fn agree_at(question: Question, answers: Answers, others: Answers) -> Bool {
  others.get(question) == answers.get(question)
    and (if answers.get(question) is some(:cause(_)) {
      others.minutes_shown_for(question) == answers.minutes_shown_for(question)
    })
}

proof fn same_path(inquiry: Inquiry, answers: Answers, others: Answers) {
  require agree_on(follow(inquiry, answers), answers, others)
  claim follow(inquiry, others) == follow(inquiry, answers)
  decreases remaining(inquiry.stage)

  if usable_answer(inquiry, answers) is some(answer) {
    next = advance(inquiry, answer, answers)
    prove follow(next, answers) == follow(inquiry, answers)
    prove if next.question() is some(asked) { agree_around(asked, answers, others) }
    prove advance(inquiry, answer, others) == next
    same_path(next, answers, others)
  }
}

pub proof fn any_answer_can_be_reopened(flight: Flight, answers: Answers, question: Question) {
  require replay(flight, answers).answer_to(question) is not none
  claim replay_until(flight, answers, question).question() == question

  if question is :stopped_for(job) {
    only_two_jobs_stop(Inquiry(flight), answers, job)
    stops_at_the_offer(
      Inquiry(flight),
      answers,
      answers.without(question).without(:why_slow(job)),
      job,
    )
  } else {
    stops_at_the_gap(Inquiry(flight), answers, answers.without(question), question)
  }
}

proof fn stops_at_the_gap(inquiry: Inquiry, answers: Answers, others: Answers, gap: Question) {
  require others.get(gap) is none and gap is not :stopped_for(_)
  require every asked: Question { asked == gap or agree_at(asked, answers, others) }

  spec report = follow(inquiry, others)
  claim report.question() == gap or report == follow(inquiry, answers)

  decreases remaining(inquiry.stage)

  if usable_answer(inquiry, others) is some(answer) {
    stops_at_the_gap(advance(inquiry, answer, others), answers, others, gap)
  }
}

proof fn stops_at_the_offer(inquiry: Inquiry, answers: Answers, others: Answers, job: Job) {
  require others.get(:stopped_for(job)) is none and others.get(:why_slow(job)) is none
  require every asked: Question {
    asked == :stopped_for(job) or asked == :why_slow(job) or agree_at(asked, answers, others)
  }

  require job is :bags | :boarding and not is_past_the_offer(inquiry.stage, job)

  spec report = follow(inquiry, others)
  claim report.stop_question() == :stopped_for(job) or report == follow(inquiry, answers)

  decreases remaining(inquiry.stage)

  if usable_answer(inquiry, others) is some(answer) {
    prove not is_past_the_offer(inquiry.after(answer).stage, job) by { cases inquiry.stage }
    stops_at_the_offer(advance(inquiry, answer, others), answers, others, job)
  }
}

proof fn only_two_jobs_stop(inquiry: Inquiry, answers: Answers, job: Job) {
  claim if job is not :bags | :boarding and has_no_stop(job, inquiry) {
    has_no_stop(job, follow(inquiry, answers))
  }

  decreases remaining(inquiry.stage)

  if usable_answer(inquiry, answers) is some(answer) {
    only_two_jobs_stop(advance(inquiry, answer, answers), answers, job)
  }
}

spec fn has_no_stop(job: Job, inquiry: Inquiry) -> Bool {
  inquiry.question() != :stopped_for(job)
    and every step in inquiry.steps { step.question != :stopped_for(job) }
}

spec fn is_past_the_offer(stage: Stage, job: Job) -> Bool {
  match stage {
    :stop(it, _) | :stopping(it, _, _) | :resuming(it, _, _, _) => it == job
    :kept_waiting(it, _) | :own_overrun(it) => it == job
    else => false
  }
}
