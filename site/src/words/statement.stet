// The statement on the last page. It's written from the inquiry and not from the saved answers, so
// it can't mention an abandoned branch.
import ../rules/chain { Link }
import ../rules/charges
import ../rules/clock
import ../rules/inquiry { Inquiry }
import ../rules/ledger { Fault }
import ./phrases { capitalized, fault_label, minutes, stopped_for, topic, uncapitalized }
import ./times

// As plain text, with a blank line between paragraphs.
pub fn write(inquiry: Inquiry, remarks: Str) -> Text {
  var events = List<Text>()
  for link in chain.links(inquiry) {
    if describe(link, inquiry) is some(event) { events.push("{events.size + 1}. {event}") }
  }

  var paragraphs: List<Text> = [opening(inquiry), events.join("\n"), closing(inquiry)]
  if not remarks.is_blank() { paragraphs.push("Remarks: {remarks.trim()}") }
  paragraphs.join("\n\n")
}

fn opening(inquiry: Inquiry) -> Text {
  (flight, delay) = (inquiry.flight, inquiry.ledger.delay)
  pushback = times.with_day(delay, flight)
  "{flight.title()} was due out at {clock.show(flight.scheduled)} and pushed back at {pushback}, "
    + "{minutes(delay)} late."
}

// Gives none for a job whose times aren't known.
fn describe(link: Link, inquiry: Inquiry) -> Text? {
  start = link.start.map(_ => times.of_event(inquiry, :started(link.job)))
  finish = link.finish.map(_ => times.of_event(inquiry, :finished(link.job)))
  timing = match (start, finish) {
    (some(from), some(to)) => "ran from {from} to {to}"
    (some(time), none) => "began at {time}"
    (none, some(time)) if link.job.is_arrival => "arrived at {time}"
    (none, some(time)) => "finished at {time}"
    (none, none) => return none
  }

  wait = if link.held_up_by is some(job) { "waited for {job.noun} and " } else { "" }
  is_missed = link.job == :connecting_luggage and chain.luggage_missed_loading(inquiry)
  missed = if is_missed { " It came too late to be loaded." } else { "" }
  costs =
    describe_fault(link, :lateness) + describe_stop(link, inquiry) + describe_fault(link, :overrun)
  "{capitalized(link.job.noun)} {wait}{timing}.{missed}{costs}"
}

fn describe_fault(link: Link, fault: Fault) -> Text {
  cost = cost_of(link, fault) else return ""
  " {fault_label(link.job, fault)} {cost}."
}

fn describe_stop(link: Link, inquiry: Inquiry) -> Text {
  answer = inquiry.answer_to(:stopped_for(link.job))
  if answer == :unknown { return " It stopped to wait, but for what is not known." }
  some(:job(awaited)) = answer else return ""
  stop = link.stop else return " It stopped for {awaited.noun}, at times not known."

  effect = if cost_of(link, :stop(awaited)) is some(cost) { ", which {cost}" } else { "" }
  " It {stopped_for(link.job, stop, inquiry)}{effect}."
}

// Gives none if the job lost no minutes in that way.
fn cost_of(link: Link, fault: Fault) -> Text? {
  charge = try charges.of(link.losses).first_where(it => it.fault == fault)
  reason = if charge.cause is some(cause) {
    "{uncapitalized(cause.title)} ({cause.code})"
  } else {
    "cause not known"
  }

  "cost {minutes(charge.minutes)}: {reason}"
}

fn closing(inquiry: Inquiry) -> Text {
  ledger = inquiry.ledger
  var sentences = List<Text>()
  if ledger.untraced > 0 and inquiry.steps.last() is some(step) {
    missing = if step.question.asks_for_time() {
      "when {topic(step.question)}"
    } else {
      topic(step.question)
    }

    sentences.push("It is not known {missing}, so {minutes(ledger.untraced)} could not be traced.")
  }

  if finding(inquiry) is some(sentence) { sentences.push(sentence) }
  sentences.push(
    "Assigned: {minutes(ledger.assigned())}. Unexplained: {minutes(ledger.unexplained())}."
  )
  sentences.join(" ")
}

// Says how much of the delay belongs to the job that would otherwise get the blame. Gives none if
// any unexplained minutes could be that job's, since it can then be neither blamed nor cleared.
pub fn finding(inquiry: Inquiry) -> Text? {
  last = try chain.awaited_by(inquiry, :pushback)
  its_charges = charges.of(inquiry.ledger.losses).filter(charge => charge.owner() == last)
  if its_charges.any(charge => charge.cause is none) { return none }
  if inquiry.ledger.untraced > 0 {
    awaited = try chain.awaited_by(inquiry, last)
    if inquiry.moment_of(:finished(awaited)) is none { return none }
  }

  (own, delay) = (its_charges.sum(charge => charge.minutes), inquiry.ledger.delay)
  share = if own == 0 {
    "but accounts for none of the delay"
  } else if own == delay {
    "and accounts for all of the delay"
  } else if own * 2 < delay {
    "but accounts for only {own} of the {delay} minutes"
  } else {
    "and accounts for {own} of the {delay} minutes"
  }

  "{capitalized(last.noun)} finished last, {share}."
}
