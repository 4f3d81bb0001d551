// What the form can ask, and what it can be told.
import ./causes { Cause }
import ./clock { ClockTime }
import ./plan { Job }

// A question names a fact about the turnaround, and not a place in the form. So its answer still
// applies when a different branch leads to the same job.
pub type Question =
  | started(Job)
  | finished(Job)
  | waited_for(Job)
  | why_late(Job)
  | why_slow(Job)
  | stopped_for(Job)
  | stopped(Job)
  | resumed(Job)
  | why_kept_waiting(job: Job, awaited: Job)

// An early time is one that was said to come before the scheduled departure, as on the night
// before. A distant time is one that a corrected flight has left out of the form's reach. It's
// refused, and is kept in minutes from the scheduled departure in case the flight is put back.
pub type Answer =
  | time(ClockTime)
  | early_time(ClockTime)
  | job(Job)
  | nothing
  | cause(Cause)
  | unknown
  | distant_time(Int)

pub fn Question.asks_for_time(self) -> Bool {
  self is :started(_) | :finished(_) | :stopped(_) | :resumed(_)
}

// The answers to pick from, of which a question about a time has none.
pub fn Question.choices(self) -> List<Answer> {
  match self {
    :started(_) | :finished(_) | :stopped(_) | :resumed(_) => []
    :waited_for(job) => plan.can_wait_for(job).map(it => Answer.job(it)) + [:nothing, :unknown]
    :why_late(job) => causes.of_lateness(job).map(it => Answer.cause(it)) + [:unknown]
    :why_slow(job) => causes.of_overrun(job).map(it => Answer.cause(it)) + [:unknown]
    :stopped_for(job) => plan.can_stop_for(job).map(it => Answer.job(it)) + [:nothing, :unknown]
    :why_kept_waiting(_, awaited) =>
      causes.of_wait(awaited).map(it => Answer.cause(it)) + [:unknown]
  }
}

// Anything may be unknown but the pushback, without which there's no delay to explain.
pub fn Question.allows(self, answer: Answer) -> Bool {
  match (self, answer) {
    (_, :unknown) => self != :started(:pushback)
    (_, :time(_) | :early_time(_)) => @asks_for_time()
    (:waited_for(_) | :stopped_for(_), :nothing) => true
    (:waited_for(job), :job(awaited)) => plan.can_wait_for(job).has(awaited)
    (:why_late(job), :cause(cause)) => causes.of_lateness(job).has(cause)
    (:why_slow(job), :cause(cause)) => causes.of_overrun(job).has(cause)
    (:stopped_for(job), :job(awaited)) => plan.can_stop_for(job).has(awaited)
    (:why_kept_waiting(_, awaited), :cause(cause)) => causes.of_wait(awaited).has(cause)
    else => false
  }
}

test "the choices are just the answers that are allowed" (question: Question, answer: Answer) {
  if question.asks_for_time() { return }
  expect question.choices().has(answer) == question.allows(answer)
}
