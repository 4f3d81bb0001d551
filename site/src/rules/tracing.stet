// A report is never stored. It's worked out afresh from the answers, so that a change to one of
// them can't leave anything stale behind.
import ./answers { Answers }
import ./flight { Flight }
import ./inquiry { Inquiry }
import ./ledger { Ledger }
import ./questions { Answer, Question }
import ./stages { remaining }

// Goes as far as the answers allow, which is to the end or to the question that's to be asked next.
pub fn replay(flight: Flight, answers: Answers) -> Inquiry {
  // The report has the answers as they were given, and none that still applies is asked for again.
  claim every step in result.steps { answers.get(step.question) == step.answer }
  claim has_to_ask(result, answers)

  // No saved answers can make it panic. That leaves out overflow in the ledger's 64-bit minutes.
  claim never panics except ["deep recursion", Ledger.untraced_after, Ledger.rewind]

  follow(Inquiry(flight), answers)
}

// The question has no answer, or one that's refused, or a cause that wasn't given for so long.
spec fn has_to_ask(inquiry: Inquiry, answers: Answers) -> Bool {
  next = inquiry.question() else return true
  kept = answers.get(next) else return true
  is_covered = answers.minutes_shown_for(next) is some(most) and inquiry.at_stake() <= most
  (kept is :cause(_) and not is_covered) or inquiry.objection(kept) is not none
}

// Stops at a question even if it has been answered, so that it can be asked again.
pub fn replay_until(flight: Flight, take answers: Answers, question: Question) -> Inquiry {
  :stopped_for(job) = question else return replay(flight, answers.without(question))

  // The form doesn't ask this of its own accord, so go to the question that it comes ahead of.
  report = replay(flight, answers.without(question).without(:why_slow(job)))
  if report.stop_question() == question { report.asking_about_stop() } else { report }
}

pub fn follow(inquiry: Inquiry, answers: Answers) -> Inquiry {
  claim usable_answer(result, answers) is none
  claim has_to_ask(result, answers)
  claim every step in inquiry.steps { result.steps.has(step) }
  claim every step in result.steps {
    inquiry.steps.has(step) or answers.get(step.question) == step.answer
  }

  claim terminates
  decreases remaining(inquiry.stage)

  answer = usable_answer(inquiry, answers) else return inquiry
  follow(advance(inquiry, answer, answers), answers)
}

// Goes on by one question, which is about a stop only if the form has been told of one.
pub fn advance(inquiry: Inquiry, answer: Answer, answers: Answers) -> Inquiry {
  require inquiry.objection(answer) is none
  claim remaining(result.stage) < remaining(inquiry.stage) and skips_no_stop(result, answers)

  next = inquiry.after(answer)
  is_told = next.stop_question() is some(question) and answers.get(question) is not none
  if is_told { next.asking_about_stop() } else { next }
}

pub spec fn skips_no_stop(inquiry: Inquiry, answers: Answers) -> Bool {
  if inquiry.stop_question() is some(question) { answers.get(question) is none } else { true }
}

pub fn usable_answer(inquiry: Inquiry, answers: Answers) -> Answer? {
  question = try inquiry.question()
  answer = try answers.get(question)
  if answers.is_outgrown(question, inquiry.at_stake()) { return none }
  if inquiry.objection(answer) is none { answer } else { none }
}
