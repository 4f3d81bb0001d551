// A report is never stored. It's worked out afresh from the answers, so that a change to one of
// them can't leave anything stale behind.
import ./flight { Flight }
import ./inquiry { Inquiry }
import ./questions { Answer, Answers, Question }

// Goes as far as the answers allow, which is to the end or to the question that's to be asked next.
pub fn replay(flight: Flight, answers: Answers) -> Inquiry { follow(Inquiry(flight), answers) }

// Stops at a question even if it has been answered, so that it can be asked again.
pub fn replay_until(flight: Flight, take answers: Answers, question: Question) -> Inquiry {
  _ = answers.swap_remove(question)
  replay(flight, answers)
}

pub fn follow(take inquiry: Inquiry, answers: Answers) -> Inquiry {
  answer = usable_answer(inquiry, answers) else return inquiry
  inquiry.accept(answer)
  follow(inquiry, answers)
}

pub fn usable_answer(inquiry: Inquiry, answers: Answers) -> Answer? {
  answer = try answers.get(try inquiry.question())
  if inquiry.objection(answer) is none { answer } else { none }
}
