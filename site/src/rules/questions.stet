// What the form can ask, and what it can be told.
import json { Json }
import ./causes { Cause }
import ./clock { ClockTime }
import ./flight { Flight }
import ./plan { Job }

// A question names a fact about the turnaround, and not a place in the form. So its answer still
// applies when a different branch leads to the same job.
pub type Question =
  | started(Job)
  | finished(Job)
  | waited_for(Job)
  | why_late(Job)
  | why_slow(Job)
  | stopped_for(Job)
  | stopped(Job)
  | resumed(Job)
  | why_kept_waiting(job: Job, awaited: Job)

// An early time is one that was said to come before the scheduled departure, as on the night
// before. A distant time is one that a corrected flight has left out of the form's reach. It's
// refused, and is kept in minutes from the scheduled departure in case the flight is put back.
pub type Answer =
  | time(ClockTime)
  | early_time(ClockTime)
  | job(Job)
  | nothing
  | cause(Cause)
  | unknown
  | distant_time(Int)

// Everything that the form has been told, including on branches that were abandoned.
pub type Answers { given: Map<Question, Answer> = Map(), cause_minutes: Map<Question, Int> = Map() }

pub Answers is Json

pub fn Answers.new(take given: Map<Question, Answer> = Map()) -> Answers { Answers { given } }

pub fn Answers.is_empty(self) -> Bool { @given.is_empty() }

pub fn Answers.get(self, question: Question) -> Answer? { @given.get(question) }

// The minutes that a question showed when a cause was last given for it. Gives none for a cause
// that an earlier version of the page had set aside.
pub fn Answers.given_for(self, question: Question) -> Int? { @cause_minutes.get(question) }

// Whether the question has a cause that isn't good for so many minutes.
pub fn Answers.is_outgrown(self, question: Question, minutes: Int) -> Bool {
  if @get(question) is not some(:cause(_)) { return false }
  most = @given_for(question) else return true
  minutes > most
}

pub fn Answers.record(edit self, question: Question, answer: Answer, minutes_shown: Int) {
  @given[question] = answer
  if answer is :cause(_) { @cause_minutes[question] = minutes_shown }
}

// A time gets its day from the scheduled departure, so each has to be restated when that changes.
pub fn Answers.reschedule(edit self, was: Flight, now: Flight) {
  claim @cause_minutes == old @cause_minutes
  claim every asked: Question {
    if old @kept_moment(asked, was) is some(moment) {
      @kept_moment(asked, now) == moment + old @shift(was, now)
        and (@get(asked) is some(:distant_time(_)))
          == not (-24 * 60 <= moment + old @shift(was, now) < 20 * 60)
    } else {
      @get(asked) == old @get(asked)
    }
  }

  shift = @shift(was, now)
  for _, edit answer in @given {
    if was.kept_moment(answer) is some(moment) { answer = now.answer_at(moment + shift) }
  }
}

// The pushback is read as if it had just been typed, and the other times keep their distance from
// it.
fn Answers.shift(self, was: Flight, now: Flight) -> Int {
  claim now.scheduled + result - was.scheduled is -1440 | 0 | 1440

  anchor = if @get(:started(:pushback)) is some(:time(time)) { time } else { was.scheduled }
  clock.offset_of(anchor, now.scheduled) - clock.offset_of(anchor, was.scheduled)
}

pub spec fn Answers.kept_moment(self, question: Question, flight: Flight) -> Int? {
  flight.kept_moment(try @get(question))
}

pub fn Answers.without(take self, question: Question) -> Answers {
  _ = @given.swap_remove(question)
  self
}

pub fn Question.asks_for_time(self) -> Bool {
  self is :started(_) | :finished(_) | :stopped(_) | :resumed(_)
}

// The answers to pick from, of which a question about a time has none.
pub fn Question.choices(self) -> List<Answer> {
  match self {
    :started(_) | :finished(_) | :stopped(_) | :resumed(_) => []
    :waited_for(job) => plan.can_wait_for(job).map(it => Answer.job(it)) + [:nothing, :unknown]
    :why_late(job) => causes.of_lateness(job).map(it => Answer.cause(it)) + [:unknown]
    :why_slow(job) => causes.of_overrun(job).map(it => Answer.cause(it)) + [:unknown]
    :stopped_for(job) => plan.can_stop_for(job).map(it => Answer.job(it)) + [:nothing, :unknown]
    :why_kept_waiting(_, awaited) =>
      causes.of_wait(awaited).map(it => Answer.cause(it)) + [:unknown]
  }
}

// Anything may be unknown but the pushback, without which there's no delay to explain.
pub fn Question.allows(self, answer: Answer) -> Bool {
  match (self, answer) {
    (_, :unknown) => self != :started(:pushback)
    (_, :time(_) | :early_time(_)) => @asks_for_time()
    (:waited_for(_) | :stopped_for(_), :nothing) => true
    (:waited_for(job), :job(awaited)) => plan.can_wait_for(job).has(awaited)
    (:why_late(job), :cause(cause)) => causes.of_lateness(job).has(cause)
    (:why_slow(job), :cause(cause)) => causes.of_overrun(job).has(cause)
    (:stopped_for(job), :job(awaited)) => plan.can_stop_for(job).has(awaited)
    (:why_kept_waiting(_, awaited), :cause(cause)) => causes.of_wait(awaited).has(cause)
    else => false
  }
}

test "the choices are just the answers that are allowed" (question: Question, answer: Answer) {
  if question.asks_for_time() { return }
  expect question.choices().has(answer) == question.allows(answer)
}
