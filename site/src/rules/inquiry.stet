// The questioning, one answer at a time. It works backward from the pushback, and stops as soon as
// no minutes are left to trace.
import ./causes { Cause }
import ./clock { ClockTime }
import ./flight { Flight }
import ./ledger { Ledger }
import ./plan { Job }
import ./questions { Answer, Question }

pub type Stage =
  | departure
  | waiting(job: Job)
  | finish(job: Job, waiter: Job)
  // The waiter could have started at `ready`, and didn't.
  | handover(job: Job, waiter: Job, ready: Int)
  | start(job: Job)
  // At its planned pace, the job would have finished at `expected`.
  | overrun(job: Job, expected: Int)
  // The job was late with nothing to wait for, so the chain begins with it.
  | origin(job: Job)
  | done

// Counts down with each answer, which is why the questions come to an end.
pub spec fn remaining(stage: Stage) -> Int {
  claim result >= 0

  match stage {
    :departure => 5 * Job.all.size + 5
    :finish(job, _) => 5 * (Job.all.size - Int(job)) + 4
    :handover(job, _, _) => 5 * (Job.all.size - Int(job)) + 3
    :start(job) => 5 * (Job.all.size - Int(job)) + 2
    :overrun(job, _) => 5 * (Job.all.size - Int(job)) + 1
    :waiting(job) => 5 * (Job.all.size - Int(job))
    :origin(_) => 1
    :done => 0
  }
}

pub data Step { key question: Question, answer: Answer }

pub type Objection = not_allowed | not_late | later_than(Question, ClockTime)

pub type Inquiry {
  pub readonly flight: Flight,
  pub readonly stage: Stage,
  pub readonly steps: List<Step>,
  pub readonly ledger: Ledger,
}

pub fn Inquiry.new(flight: Flight) -> Inquiry {
  Inquiry { flight, stage: :departure, steps: [], ledger: Ledger(0) }
}

pub fn Inquiry.question(self) -> Question? {
  match @stage {
    :departure => :started(:pushback)
    :waiting(job) => :waited_for(job)
    :finish(job, _) => :finished(job)
    :handover(_, waiter, _) => :why_late(waiter)
    :start(job) => :started(job)
    :overrun(job, _) => :why_slow(job)
    :origin(job) => :why_late(job)
    :done => none
  }
}

// How many minutes the answer to the present question will assign.
pub fn Inquiry.at_stake(self) -> Int {
  match @stage {
    :handover(_, _, moment) | :overrun(_, moment) => @ledger.untraced_after(moment)
    :origin(_) => @ledger.untraced
    else => 0
  }
}

pub fn Inquiry.answer_to(self, question: Question) -> Answer? {
  @steps.first_where(step => step.question == question)?.answer
}

pub fn Inquiry.moment_of(self, question: Question) -> Int? {
  @flight.moment_of(try @answer_to(question))
}

pub fn Inquiry.objection(self, answer: Answer) -> Objection? {
  question = @question() else return :not_allowed
  if not question.allows(answer) { return :not_allowed }

  moment = try @flight.moment_of(answer)
  if @stage == :departure and moment <= 0 { return :not_late }
  @conflict(moment)
}

// Of the times already given that this one can't come after, names the earliest that it does.
fn Inquiry.conflict(self, moment: Int) -> Objection? {
  claim (result is none) == every limit in @limits() {
    if @moment_of(limit) is some(latest) { moment <= latest }
  }

  limits = @limits().filter_map(limit => (limit, try @moment_of(limit)))
  (question, latest) = try limits.min_by(limit => limit.1)
  if moment <= latest { return none }
  :later_than(question, clock.time_at(latest, @flight.scheduled))
}

// A job may begin before the one that it's waiting for has ended, but can't be over first. Nothing
// can begin before the aircraft is there. Loaders can give up on luggage, so it may come at any
// time.
pub fn Inquiry.limits(self) -> List<Question> {
  match @stage {
    :finish(:inbound, _) => @steps.map(step => step.question)
    :finish(:connecting_luggage, :bags) => []
    :finish(_, :pushback) => [:started(:pushback)]
    :finish(_, job) | :start(job) => [:finished(job)]
    else => []
  }
}

pub fn Inquiry.after(self, answer: Answer) -> Inquiry {
  require @objection(answer) is none
  claim remaining(result.stage) < remaining(@stage)
  claim @question() is some(asked) and result.steps == @steps + [Step { question: asked, answer }]

  // Once the delay is known, the bar shrinks only when a cause is named, and by what was at stake.
  claim if @stage != :departure {
    result.ledger.unexplained()
      == @ledger.unexplained() - (if answer is :cause(_) { @at_stake() } else { 0 })
  }

  var next = self
  next.steps.push(Step { question: @question() else never, answer })
  match (@stage, answer) {
    (_, :time(_) | :early_time(_)) => next.accept_time(@flight.moment_of(answer) else never)
    (_, :cause(cause)) => next.accept_cause(cause)
    (:waiting(job), :job(awaited)) => next.stage = :finish(awaited, job)
    (:waiting(job), :nothing) => next.stage = :origin(job)
    // The trail goes on past an unknown cause, but ends at an unknown time or job.
    (:handover(_, _, _) | :overrun(_, _) | :origin(_), _) => next.accept_cause(none)
    else => next.stage = :done
  }

  next
}

fn Inquiry.accept_time(edit self, moment: Int) {
  match @stage {
    :departure => {
      @ledger = Ledger(moment)
      @stage = :waiting(:pushback)
    }
    :finish(job, waiter) => {
      @stage = :handover(job, waiter, moment + @flight.plan.lead(job, waiter))
      if @at_stake() == 0 { @rewind_to_finish(job, waiter) }
    }
    :start(job) => {
      @stage = :overrun(job, moment + @flight.plan.duration(job))
      if @at_stake() == 0 { @rewind_to_start(job) }
    }
    else => panic("no time was asked for")
  }
}

fn Inquiry.accept_cause(edit self, cause: Cause?) {
  match @stage {
    :handover(job, waiter, ready) => {
      @ledger.charge(waiter, :lateness, after: ready, cause: cause)
      @rewind_to_finish(job, waiter)
    }
    :overrun(job, expected) => {
      @ledger.charge(job, :overrun, after: expected, cause: cause)
      @rewind_to_start(job)
    }
    :origin(job) => {
      @ledger.charge(job, :lateness, after: @ledger.due, cause: cause)
      @stage = :done
    }
    else => panic("no cause was asked for")
  }
}

fn Inquiry.rewind_to_finish(edit self, job: Job, waiter: Job) {
  @ledger.rewind(@flight.plan.lead(job, waiter))
  @go_on(if job.is_arrival { :origin(job) } else { :start(job) })
}

fn Inquiry.rewind_to_start(edit self, job: Job) {
  @ledger.rewind(@flight.plan.duration(job))
  @go_on(:waiting(job))
}

fn Inquiry.go_on(edit self, next: Stage) {
  @stage = if @ledger.untraced == 0 { :done } else { next }
}
