// The questioning, one answer at a time. It works backward from the pushback, and stops as soon as
// no minutes are left to trace.
import ./causes { Cause }
import ./clock { ClockTime }
import ./days { Reading }
import ./flight { Flight }
import ./ledger { Ledger, Stop }
import ./plan { Job }
import ./questions { Answer, Question }
import ./stages { Stage, remaining }

pub data Step { key question: Question, answer: Answer }

pub type Objection =
  | not_allowed
  | not_late
  | earlier_than(Question, ClockTime)
  | later_than(Question, ClockTime)

pub type Inquiry {
  pub readonly flight: Flight,
  pub readonly stage: Stage,
  pub readonly steps: List<Step>,
  pub readonly ledger: Ledger,
}
  claim if @stage is :resuming(_, start, _, stopped) { start <= stopped }

pub fn Inquiry.new(flight: Flight) -> Inquiry {
  Inquiry { flight, stage: :departure, steps: [], ledger: Ledger(0) }
}

pub fn Inquiry.question(self) -> Question? {
  match @stage {
    :departure => :started(:pushback)
    :waiting(job) => :waited_for(job)
    :finish(job, _) => :finished(job)
    :handover(_, waiter, _) => :why_late(waiter)
    :start(job) => :started(job)
    :overrun(job, _) | :own_overrun(job) => :why_slow(job)
    :stop(job, _) => :stopped_for(job)
    :stopping(job, _, _) => :stopped(job)
    :resuming(job, _, _, _) => :resumed(job)
    :kept_waiting(job, awaited) => :why_kept_waiting(job, awaited)
    :origin(job) => :why_late(job)
    :done => none
  }
}

// The question about a stop that can be asked ahead of the present one.
pub fn Inquiry.stop_question(self) -> Question? {
  :overrun(job, _) = @stage else return none
  if plan.can_stop_for(job).is_empty() { none } else { :stopped_for(job) }
}

pub fn Inquiry.asking_about_stop(take self) -> Inquiry {
  require @stop_question() is not none

  :overrun(job, start) = @stage else never
  @stage = :stop(job, start)
  self
}

// How many minutes the answer to the present question will assign.
pub fn Inquiry.at_stake(self) -> Int {
  match @stage {
    :handover(_, _, ready) => @ledger.untraced_after(ready)
    :overrun(job, start) => @ledger.untraced_after(start + @flight.plan.duration(job))
    :kept_waiting(job, awaited) => @ledger.unexplained_in(job, :stop(awaited))
    :own_overrun(job) => @ledger.unexplained_in(job, :overrun)
    :origin(_) => @ledger.untraced
    else => 0
  }
}

pub fn Inquiry.answer_to(self, question: Question) -> Answer? {
  @steps.first_where(step => step.question == question)?.answer
}

pub fn Inquiry.moment_of(self, question: Question) -> Int? {
  days.moment_of(try @answer_to(question), @flight)
}

// For a time that the report can't be without by now.
pub fn Inquiry.known_moment(self, question: Question) -> Int {
  @moment_of(question) else panic("an earlier step should have asked for that time")
}

pub fn Inquiry.objection(self, answer: Answer) -> Objection? {
  question = @question() else return :not_allowed
  if not question.allows(answer) { return :not_allowed }

  moment = try days.moment_of(answer, @flight)
  if @stage == :departure and moment <= 0 { return :not_late }
  if @earliest() is some((limit, earliest)) and moment < earliest {
    return :earlier_than(limit, clock.time_at(earliest, @flight.scheduled))
  }

  @conflict(moment)
}

// A time's other day is offered only if the form would accept it.
pub fn Inquiry.other_reading(self, answer: Answer) -> Answer? {
  other = try days.other_reading(answer, @flight)
  if @objection(other) is none { other } else { none }
}

pub fn Inquiry.doubts_day(self, event: Question, moment: Int) -> Bool {
  days.is_in_doubt(event, moment, @moment_of(:finished(:bags)))
}

// Only a stop's times are asked for after one that they can't come before.
fn Inquiry.earliest(self) -> (Question, Reading)? {
  match @stage {
    :stopping(job, start, _) => (:started(job), start)
    :resuming(job, _, _, stopped) => (:stopped(job), stopped)
    else => none
  }
}

// Of the times already given that this one can't come after, names the earliest that it does.
fn Inquiry.conflict(self, moment: Int) -> Objection? {
  claim (result is none) == every limit in @limits() {
    if @moment_of(limit) is some(latest) { moment <= latest }
  }

  limits = @limits().filter_map(limit => (limit, try @moment_of(limit)))
  (question, latest) = try limits.min_by(limit => limit.1)
  if moment <= latest { return none }
  :later_than(question, clock.time_at(latest, @flight.scheduled))
}

// A job may begin before the one that it's waiting for has ended, but can't be over first. Nothing
// can begin before the aircraft is there. Loaders can give up on luggage, so it may come at any
// time.
pub fn Inquiry.limits(self) -> List<Question> {
  match @stage {
    :finish(:inbound, _) => @steps.map(step => step.question)
    :finish(:connecting_luggage, :bags) => []
    :finish(_, :pushback) => [:started(:pushback)]
    :finish(_, job) | :start(job) | :stopping(job, _, _) | :resuming(job, _, _, _) => [
      :finished(job),
    ]
    else => []
  }
}

pub fn Inquiry.after(self, answer: Answer) -> Inquiry {
  require @objection(answer) is none
  claim remaining(result.stage) < remaining(@stage)
  claim @question() is some(asked) and result.steps == @steps + [Step { question: asked, answer }]

  // Once the delay is known, the bar shrinks only when a cause is named, and by what was at stake.
  claim if @stage != :departure {
    result.ledger.unexplained()
      == @ledger.unexplained() - (if answer is :cause(_) { @at_stake() } else { 0 })
  } by {
    cases @stage
  }

  var next = self
  next.steps.push(Step { question: @question() else never, answer })
  match (@stage, answer) {
    (_, :time(_) | :early_time(_)) => next.accept_time(days.moment_of(answer, @flight) else never)
    (_, :cause(cause)) => next.accept_cause(cause)
    (:waiting(job), :job(awaited)) => next.stage = :finish(awaited, job)
    (:waiting(job), :nothing) => next.stage = :origin(job)
    (:stop(job, start), :job(awaited)) => next.stage = :stopping(job, start, awaited)
    (:stop(job, start), :nothing) => {
      next.add_whole_overrun(job, start, none)
      next.ask_about_own_overrun(job)
    }
    // The trail goes on past an unknown cause or stop, but ends at any other unknown time or job.
    (:stop(job, start) | :stopping(job, start, _) | :resuming(job, start, _, _), _) =>
      next.add_whole_overrun(job, start, none)
    (:handover(_, _, _) | :overrun(_, _) | :kept_waiting(_, _) | :own_overrun(_) | :origin(_), _) =>
      next.accept_cause(none)
    else => next.stage = :done
  }

  next
}

fn Inquiry.accept_time(edit self, moment: Reading) {
  proved require match @stage {
    :departure => moment > 0
    :stopping(_, earliest, _) | :resuming(_, _, _, earliest) => earliest <= moment
    else => @stage is :finish(_, _) | :start(_)
  }

  match @stage {
    :departure => {
      @ledger = Ledger(moment)
      @stage = :waiting(:pushback)
    }
    :finish(job, waiter) => {
      @stage = :handover(job, waiter, moment + @flight.plan.lead(job, waiter))
      if @at_stake() == 0 { @rewind_to_finish(job, waiter) }
    }
    :start(job) => {
      @stage = :overrun(job, moment)
      if @at_stake() == 0 { @rewind_to_start(job) }
    }
    :stopping(job, start, awaited) => @stage = :resuming(job, start, awaited, moment)
    :resuming(job, start, awaited, from) => {
      @ledger.divide(job, @flight.plan.duration(job), start, Stop { awaited, from, to: moment })
      @stage = :kept_waiting(job, awaited)
      if @at_stake() == 0 { @ask_about_own_overrun(job) }
    }
    else => panic("no time was asked for")
  }
}

fn Inquiry.accept_cause(edit self, cause: Cause?) {
  proved require @question() is some(:why_late(_) | :why_slow(_) | :why_kept_waiting(_, _))

  match @stage {
    :handover(job, waiter, ready) => {
      @ledger.add_loss(waiter, :lateness, after: ready, cause: cause)
      @rewind_to_finish(job, waiter)
    }
    :overrun(job, start) => @add_whole_overrun(job, start, cause)
    :kept_waiting(job, awaited) => {
      @ledger.explain(job, :stop(awaited), cause)
      @ask_about_own_overrun(job)
    }
    :own_overrun(job) => {
      @ledger.explain(job, :overrun, cause)
      @go_on(:waiting(job))
    }
    :origin(job) => {
      @ledger.add_loss(job, :lateness, after: @ledger.due, cause: cause)
      @stage = :done
    }
    else => panic("no cause was asked for")
  }
}

fn Inquiry.add_whole_overrun(edit self, job: Job, start: Reading, cause: Cause?) {
  @ledger.add_loss(job, :overrun, after: start + @flight.plan.duration(job), cause: cause)
  @rewind_to_start(job)
}

fn Inquiry.ask_about_own_overrun(edit self, job: Job) {
  @stage = :own_overrun(job)
  if @at_stake() == 0 { @go_on(:waiting(job)) }
}

fn Inquiry.rewind_to_finish(edit self, job: Job, waiter: Job) {
  @ledger.rewind(@flight.plan.lead(job, waiter))
  @go_on(if job.is_arrival { :origin(job) } else { :start(job) })
}

fn Inquiry.rewind_to_start(edit self, job: Job) {
  @ledger.rewind(@flight.plan.duration(job))
  @go_on(:waiting(job))
}

fn Inquiry.go_on(edit self, next: Stage) {
  proved require next is :origin(_) | :start(_) | :waiting(_)

  @stage = if @ledger.untraced == 0 { :done } else { next }
}
