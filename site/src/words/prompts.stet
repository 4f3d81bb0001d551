// The wording of each question and its answers.
import ../rules/chain
import ../rules/clock
import ../rules/flight { Flight }
import ../rules/inquiry { Inquiry, Objection }
import ../rules/plan { Job }
import ../rules/questions { Answer, Question }
import ./phrases { capitalized, minutes, stopped_for, topic }
import ./times

pub const time_format = "Enter a 24-hour time, such as 0935 or 21:05."
pub const day_in_doubt = "That could be early or late, depending on the day."
pub const day_needed = "Choose the day that it arrived."

pub fn heading(inquiry: Inquiry) -> Text {
  match inquiry.stage {
    :departure => "When did the aircraft push back?"
    :waiting(:pushback) => "What finished last?"
    :waiting(job) => "What was {job.noun} waiting for?"
    :finish(job, _) if job.is_arrival => "When did {job.noun} arrive?"
    :finish(job, _) => "When did {job.noun} finish?"
    :handover(_, waiter, _) => "Why didn't {waiter.noun} start sooner?"
    :start(job) => "When did {job.noun} start?"
    :overrun(job, _) | :own_overrun(job) => "Why did {job.noun} take so long?"
    :stop(job, _) => "What did {job.noun} stop for?"
    :stopping(job, _, _) => "When did {job.noun} stop?"
    :resuming(job, _, _, _) => "When could {job.noun} go on?"
    :kept_waiting(job, _) => "Why was {job.noun} kept waiting?"
    :origin(job) if job.is_arrival => "Why did {job.noun} arrive late?"
    :origin(job) => "Why did {job.noun} start late?"
    :done => "Statement of delay"
  }
}

// Says why the form is asking, by comparing what it has been told with the plan.
pub fn background(inquiry: Inquiry) -> Text {
  (flight, ledger) = (inquiry.flight, inquiry.ledger)
  due = times.without_day(ledger.due, flight)
  match inquiry.stage {
    :departure => "It was due out at {due}."
    :waiting(:pushback) =>
      "The flight left {minutes(ledger.delay)} late. Naming a job here doesn't blame it."
    :waiting(job) =>
      "{late_start(inquiry, job)} If it waited for several things, choose the last to be ready."
    :finish(job, waiter) => deadline(inquiry, job, waiter)
    :handover(job, waiter, ready) => handover(inquiry, job, waiter, ready)
    :start(job) => "The plan gives it {minutes(flight.plan.duration(job))}, from {times.without_day(flight.plan.start(job), flight)}."
    :overrun(job, _) | :own_overrun(job) => overrun(inquiry, job)
    :stop(job, _) => "{run(inquiry, job)} If it stopped more than once, give the longest stop."
    :stopping(job, _, _) => run(inquiry, job)
    :resuming(job, _, _, _) =>
      "{fact(inquiry, :stopped(job))}, and finished at {times.of_event(inquiry, :finished(job))}."
    :kept_waiting(job, _) => wait(inquiry, job)
    :origin(job) if job.is_arrival =>
      "{fact(inquiry, :finished(job))}, and had to be there by {due}."
    :origin(job) => late_start(inquiry, job)
    :done => ""
  }
}

// The slack is only this waiter's. A job on another branch may have needed it sooner.
fn deadline(inquiry: Inquiry, job: Job, waiter: Job) -> Text {
  flight = inquiry.flight
  needed = inquiry.ledger.due - flight.plan.lead(job, waiter)
  planned = flight.plan.finish(job)
  slack = if needed > planned {
    " For {waiter.noun}, {times.without_day(needed, flight)} was soon enough."
  } else {
    ""
  }

  "The plan says {times.without_day(planned, flight)}.{slack}"
}

fn late_start(inquiry: Inquiry, job: Job) -> Text {
  "{fact(inquiry, :started(job))}, and had to start by {times.without_day(inquiry.ledger.due, inquiry.flight)}."
}

fn handover(inquiry: Inquiry, job: Job, waiter: Job, ready: Int) -> Text {
  (flight, due) = (inquiry.flight, inquiry.ledger.due)
  effect = if ready < due {
    "in time for {waiter.noun}, which had to start by {times.without_day(due, flight)}"
  } else {
    "so {waiter.noun} could have started at {times.without_day(ready, flight)}"
  }

  actual = times.without_day(inquiry.known_moment(:started(waiter)), flight)
  "{fact(inquiry, :finished(job))}, {effect}. It started at {actual}."
}

fn run(inquiry: Inquiry, job: Job) -> Text {
  "It ran from {times.of_event(inquiry, :started(job))} to {times.of_event(inquiry, :finished(job))}."
}

fn wait(inquiry: Inquiry, job: Job) -> Text {
  stop = chain.stop_of(inquiry, job) else panic("earlier steps should have asked about the stop")
  caveat = if inquiry.at_stake() < stop.minutes() {
    " Not all of the stop held up the flight."
  } else {
    ""
  }

  "It {stopped_for(job, stop, inquiry)}.{caveat}"
}

fn overrun(inquiry: Inquiry, job: Job) -> Text {
  ran = inquiry.known_moment(:finished(job)) - inquiry.known_moment(:started(job))
  (verb, worked) = if chain.stop_of(inquiry, job) is some(stop) {
    ("worked for", ran - stop.minutes())
  } else {
    ("took", ran)
  }

  allowed = inquiry.flight.plan.duration(job)
  caveat = if inquiry.at_stake() < worked - allowed {
    " Not all of the extra time held up the flight."
  } else {
    ""
  }

  "It {verb} {minutes(worked)}, and the plan allows {allowed}.{caveat}"
}

fn fact(inquiry: Inquiry, question: Question) -> Text {
  "{capitalized(topic(question))} at {times.of_event(inquiry, question)}"
}

pub fn answer_text(question: Question, answer: Answer) -> Text {
  match answer {
    :time(time) | :early_time(time) => clock.show(time)
    :job(job) => job.title
    :nothing if question == :waited_for(:pushback) => "Everything was ready in time"
    :nothing if question is :stopped_for(_) => "It didn't stop"
    :nothing => "None of these"
    :cause(cause) => cause.title
    :unknown => "Not known"
    :distant_time(_) => panic("the form refuses that time, so it's in no report")
  }
}

pub fn objection_text(objection: Objection) -> Text {
  match objection {
    :not_allowed => "Choose one of the answers."
    :not_late => "That isn't after the scheduled time, so there's no delay to explain. This form takes delays of under 20 hours."
    :earlier_than(question, time) => "That can't be before {topic(question)}, at {clock.show(time)}. Correct this time, or go back and change that one."
    :later_than(question, time) => "That can't be after {topic(question)}, at {clock.show(time)}. Correct this time, or go back and change that one."
  }
}

// Says why a cause has to be confirmed.
pub fn outgrown_cause(minutes_shown: Int?) -> Text {
  count = minutes_shown else return "Check that this cause still applies."
  "You gave this cause for {minutes(count)}."
}

// Says why a time has to be given again.
pub fn distant_time(flight: Flight, moment: Int) -> Text {
  distance = if moment < 0 { "over 24 hours before" } else { "20 hours or more after" }
  "You gave {times.without_day(moment, flight)}, which is now {distance} the scheduled departure. This form can't hold that, so check the flight's details or answer again."
}

// Compares a time with the plan while it's being typed. The plan has no stops, so each of their
// times is compared with the one before it.
pub fn comparison(inquiry: Inquiry, question: Question, moment: Int) -> Text {
  flight = inquiry.flight
  planned = match question {
    :started(job) => flight.plan.start(job)
    :finished(job) => flight.plan.finish(job)
    :stopped(job) => return comparison_with(:started(job), inquiry, moment)
    :resumed(job) => return comparison_with(:stopped(job), inquiry, moment)
    else => panic("no time was asked for")
  }

  late = moment - planned
  verdict = if late == 0 {
    "exactly as planned"
  } else {
    "{minutes(late.abs())} {if late > 0 { "behind" } else { "ahead of" }} the plan"
  }

  "{times.with_day(moment, flight)} is {verdict}."
}

fn comparison_with(event: Question, inquiry: Inquiry, moment: Int) -> Text {
  since = moment - inquiry.known_moment(event)
  verdict = if since == 0 {
    "just when"
  } else {
    "{minutes(since.abs())} {if since > 0 { "after" } else { "before" }}"
  }

  "{times.with_day(moment, inquiry.flight)} is {verdict} {topic(event)}."
}
