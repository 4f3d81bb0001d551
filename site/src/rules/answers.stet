import json { Json }
import ./days
import ./flight { Flight }
import ./questions { Answer, Question }

// Everything that the form has been told, including on branches that were abandoned.
pub type Answers {
  by_question: Map<Question, Answer> = Map(),
  cause_minutes: Map<Question, Int> = Map(),
}

// Browsers have reports saved under the old name.
pub Answers is Json { by_question as "given" }

pub fn Answers.new(take by_question: Map<Question, Answer> = Map()) -> Answers {
  Answers { by_question }
}

pub fn Answers.is_empty(self) -> Bool { @by_question.is_empty() }

pub fn Answers.get(self, question: Question) -> Answer? { @by_question.get(question) }

// The minutes that a question showed when a cause was last given for it. Gives none for a cause
// that an earlier version of the page had set aside.
pub fn Answers.minutes_shown_for(self, question: Question) -> Int? { @cause_minutes.get(question) }

// Whether the question has a cause that isn't good for so many minutes.
pub fn Answers.is_outgrown(self, question: Question, minutes: Int) -> Bool {
  if @get(question) is not some(:cause(_)) { return false }
  most = @minutes_shown_for(question) else return true
  minutes > most
}

pub fn Answers.record(edit self, question: Question, answer: Answer, minutes_shown: Int) {
  @by_question[question] = answer
  if answer is :cause(_) { @cause_minutes[question] = minutes_shown }
}

// A time gets its day from the scheduled departure, so each has to be restated when that changes.
pub fn Answers.reschedule(edit self, was: Flight, now: Flight) {
  spec moved = days.shift(old @get(:started(:pushback)), was, now)
  claim @cause_minutes == old @cause_minutes
  claim every asked: Question {
    if old @kept_moment(asked, was) is some(moment) {
      @kept_moment(asked, now) == moment + moved
        and (@get(asked) is some(:distant_time(_))) == not (-24 * 60 <= moment + moved < 20 * 60)
    } else {
      @get(asked) == old @get(asked)
    }
  }

  shift = days.shift(@get(:started(:pushback)), was, now)
  for _, edit answer in @by_question {
    if days.kept_moment(answer, was) is some(moment) {
      answer = days.answer_at(moment + shift, now)
    }
  }
}

pub spec fn Answers.kept_moment(self, question: Question, flight: Flight) -> Int? {
  days.kept_moment(try @get(question), flight)
}

pub fn Answers.without(take self, question: Question) -> Answers {
  _ = @by_question.swap_remove(question)
  self
}
