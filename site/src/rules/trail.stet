// The order in which a report's answers come, which other proofs build on. Nothing here runs.
import ./answers { Answers }
import ./days
import ./flight { Flight }
import ./inquiry { Inquiry, Step }
import ./plan { Job }
import ./questions { Answer, Question }
import ./stages { Stage, remaining }
import ./tracing { advance, follow, replay, usable_answer }

pub proof fn nothing_is_asked_twice(flight: Flight, answers: Answers) {
  spec report = replay(flight, answers)
  claim every step in report.steps { step.question != report.question() }

  stays_in_order(Inquiry(flight), answers)
}

// The time that's saved for a question, whether or not the report reaches it.
pub spec fn saved_moment(flight: Flight, answers: Answers, question: Question) -> Int? {
  days.moment_of(try answers.get(question), flight)
}

// The same, but only for a time that's in the report.
pub spec fn reported(event: Question, report: Inquiry, answers: Answers) -> Int? {
  if has_time(event, report, answers) { saved_moment(report.flight, answers, event) } else { none }
}

pub spec fn has_time(question: Question, inquiry: Inquiry, answers: Answers) -> Bool {
  answers.get(question) is some(answer)
    and days.moment_of(answer, inquiry.flight) is not none
    and inquiry.steps.has(Step { question, answer })
}

pub spec fn waited(waiter: Job, job: Job, report: Inquiry) -> Bool {
  report.steps.has(Step { question: :waited_for(waiter), answer: :job(job) })
}

// README.md's rule is written out here, so that it doesn't move with the plan.
pub spec fn may_stop(job: Job) -> Bool { job is :bags | :boarding }

// This holds before and after each answer.
pub spec fn is_in_order(inquiry: Inquiry, answers: Answers) -> Bool {
  (every step in inquiry.steps {
    answers.get(step.question) == step.answer and is_behind(step.question, inquiry.stage)
  })
    and (every step in inquiry.steps {
      if step.question is :waited_for(_) and step.answer is :job(job) {
        has_reached(job, step.question, inquiry.stage)
      }
    })
    and is_linked(inquiry)
}

// There are this many kinds of question about a job.
const questions_per_job = 9

// Each job has its own run of ranks, below those of every job that it can wait for.
spec fn first_rank(job: Job) -> Int { questions_per_job * Int(job) }

spec fn rank(question: Question) -> Int {
  match question {
    :finished(job) => first_rank(job)
    :started(job) => first_rank(job) + 1
    :stopped_for(job) => first_rank(job) + 2
    :stopped(job) => first_rank(job) + 3
    :resumed(job) => first_rank(job) + 4
    :why_kept_waiting(job, _) => first_rank(job) + 5
    :why_slow(job) => first_rank(job) + 6
    :waited_for(job) => first_rank(job) + 7
    :why_late(job) => first_rank(job) + 8
  }
}

// Questions are asked by rank, except that a job's finish comes before why its waiter was late.
spec fn is_behind(question: Question, stage: Stage) -> Bool {
  match stage {
    :departure => false
    :finish(_, waiter) => rank(question) < rank(:why_late(waiter))
    :handover(job, waiter, _) =>
      rank(question) < rank(:why_late(waiter)) or question == :finished(job)
    :start(job) => rank(question) < rank(:started(job))
    :overrun(job, _) | :stop(job, _) => rank(question) < rank(:stopped_for(job))
    :stopping(job, _, _) => rank(question) < rank(:stopped(job))
    :resuming(job, _, _, _) => rank(question) < rank(:resumed(job))
    :kept_waiting(job, awaited) => rank(question) < rank(:why_kept_waiting(job, awaited))
    :own_overrun(job) => rank(question) < rank(:why_slow(job))
    :waiting(job) => rank(question) < rank(:waited_for(job))
    :origin(job) => rank(question) < rank(:why_late(job))
    :done => true
  }
}

// Once a question has named a job, the form is at that job or beyond it.
spec fn has_reached(named: Job, by: Question, stage: Stage) -> Bool {
  rank(by) < rank(:finished(named)) and match stage {
    :finish(job, waiter) | :handover(job, waiter, _) =>
      Int(named) <= Int(waiter) or (named == job and by == :waited_for(waiter))
    else => if stage.job() is some(job) { Int(named) <= Int(job) } else { true }
  }
}

spec fn is_linked(inquiry: Inquiry) -> Bool {
  match inquiry.stage {
    :finish(job, waiter) | :handover(job, waiter, _) => Int(waiter) < Int(job)
      and inquiry.steps.has(Step { question: :waited_for(waiter), answer: :job(job) })
    else => true
  }
}

proof fn stays_in_order(inquiry: Inquiry, answers: Answers) {
  require is_in_order(inquiry, answers)
  claim is_in_order(follow(inquiry, answers), answers)
  decreases remaining(inquiry.stage)

  answer = usable_answer(inquiry, answers) else return
  one_answer_is_in_order(inquiry, answers, answer)
  stays_in_order(advance(inquiry, answer, answers), answers)
}

pub proof fn one_answer_is_in_order(inquiry: Inquiry, answers: Answers, answer: Answer) {
  require is_in_order(inquiry, answers) and usable_answer(inquiry, answers) == answer
  claim is_in_order(inquiry.after(answer), answers)
  claim inquiry.after(answer).flight == inquiry.flight
}
