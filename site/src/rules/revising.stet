// What going back and changing an answer can and can't do to a report. These are proofs, so nothing
// here runs.
import ./answers { Answers }
import ./flight { Flight }
import ./inquiry { Inquiry }
import ./plan { Job }
import ./questions { Question }
import ./stages { Stage, remaining }
import ./tracing { advance, follow, replay, replay_until, usable_answer }
import ./trail { may_stop }

// Two sets of answers give the same report if they agree on the questions that it asks or offers.
// So nothing from an abandoned branch can show in it.
pub proof fn abandoned_answers_have_no_effect(flight: Flight, answers: Answers, others: Answers) {
  require agree_on(replay(flight, answers), answers, others)
  claim replay(flight, others) == replay(flight, answers)

  same_path(Inquiry(flight), answers, others)
}

// Any answer that's in the report can be selected, and the form then shows its question.
pub proof fn any_answer_can_be_reopened(flight: Flight, answers: Answers, question: Question) {
  require replay(flight, answers).answer_to(question) is not none
  claim replay_until(flight, answers, question).question() == question

  if question is :stopped_for(job) {
    only_two_jobs_stop(Inquiry(flight), answers, job)
    stops_at_the_offer(
      Inquiry(flight),
      answers,
      answers.without(question).without(:why_slow(job)),
      job,
    )
  } else {
    stops_at_the_gap(Inquiry(flight), answers, answers.without(question), question)
  }
}

spec fn agree_on(report: Inquiry, answers: Answers, others: Answers) -> Bool {
  (every step in report.steps { agree_around(step.question, answers, others) })
    and (if report.question() is some(next) { agree_around(next, answers, others) } else { true })
}

// The question on an overrun offers the one on a stop, if the job can have one.
spec fn agree_around(question: Question, answers: Answers, others: Answers) -> Bool {
  agree_at(question, answers, others)
    and (if question is :why_slow(job) and may_stop(job) {
      others.get(:stopped_for(job)) == answers.get(:stopped_for(job))
    })
}

spec fn agree_at(question: Question, answers: Answers, others: Answers) -> Bool {
  others.get(question) == answers.get(question)
    and (if answers.get(question) is some(:cause(_)) {
      others.minutes_shown_for(question) == answers.minutes_shown_for(question)
    })
}

// The rest of the file is the inductions. Answers that agree lead through the same questions.
proof fn same_path(inquiry: Inquiry, answers: Answers, others: Answers) {
  require agree_on(follow(inquiry, answers), answers, others)
  claim follow(inquiry, others) == follow(inquiry, answers)
  decreases remaining(inquiry.stage)

  if usable_answer(inquiry, answers) is some(answer) {
    next = advance(inquiry, answer, answers)
    prove follow(next, answers) == follow(inquiry, answers)
    prove if next.question() is some(asked) { agree_around(asked, answers, others) }
    prove advance(inquiry, answer, others) == next
    same_path(next, answers, others)
  }
}

// With one answer taken away, the form stops at its question, if the report reached that at all.
proof fn stops_at_the_gap(inquiry: Inquiry, answers: Answers, others: Answers, gap: Question) {
  require others.get(gap) is none and gap is not :stopped_for(_)
  require every asked: Question { asked == gap or agree_at(asked, answers, others) }

  spec report = follow(inquiry, others)
  claim report.question() == gap or report == follow(inquiry, answers)

  decreases remaining(inquiry.stage)

  if usable_answer(inquiry, others) is some(answer) {
    stops_at_the_gap(advance(inquiry, answer, others), answers, others, gap)
  }
}

// The same for a stop, which isn't asked about, but is offered by the question on the overrun.
proof fn stops_at_the_offer(inquiry: Inquiry, answers: Answers, others: Answers, job: Job) {
  require others.get(:stopped_for(job)) is none and others.get(:why_slow(job)) is none
  require every asked: Question {
    asked == :stopped_for(job) or asked == :why_slow(job) or agree_at(asked, answers, others)
  }

  require may_stop(job) and not is_past_the_offer(inquiry.stage, job)

  spec report = follow(inquiry, others)
  claim report.stop_question() == :stopped_for(job) or report == follow(inquiry, answers)

  decreases remaining(inquiry.stage)

  if usable_answer(inquiry, others) is some(answer) {
    prove not is_past_the_offer(inquiry.after(answer).stage, job) by { cases inquiry.stage }
    stops_at_the_offer(advance(inquiry, answer, others), answers, others, job)
  }
}

// The form has gone on to this job's stop.
spec fn is_past_the_offer(stage: Stage, job: Job) -> Bool {
  (stage.unsettled_job() == job and stage is not :overrun(_, _)) or stage.divided_job() == job
}

// No other job offers a stop, so no other has one in the report to reopen.
proof fn only_two_jobs_stop(inquiry: Inquiry, answers: Answers, job: Job) {
  claim if not may_stop(job) and has_no_stop(job, inquiry) {
    has_no_stop(job, follow(inquiry, answers))
  }

  decreases remaining(inquiry.stage)

  if usable_answer(inquiry, answers) is some(answer) {
    only_two_jobs_stop(advance(inquiry, answer, answers), answers, job)
  }
}

spec fn has_no_stop(job: Job, inquiry: Inquiry) -> Bool {
  inquiry.question() != :stopped_for(job)
    and every step in inquiry.steps { step.question != :stopped_for(job) }
}
