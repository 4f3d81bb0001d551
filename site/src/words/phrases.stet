import ../rules/clock
import ../rules/days
import ../rules/flight { Flight }
import ../rules/inquiry { Inquiry }
import ../rules/ledger { Stop }
import ../rules/questions { Question }

pub fn minutes(count: Int) -> Text {
  if count == 1 { "1 minute" } else { "{count} minutes" }
}

pub fn time_of_day(moment: Int, flight: Flight) -> Text {
  clock.show_in_sentence(moment, flight.scheduled)
}

// The time that a report gives for something, which it has to have.
pub fn time_of(inquiry: Inquiry, question: Question) -> Text {
  answer = inquiry.answer_to(question) else panic("an earlier step should have asked for that time")
  moment = inquiry.flight.moment_of(answer) else panic("that time isn't known")
  if days.has_to_be_chosen(question, answer, inquiry) {
    return clock.show_with_day(moment, inquiry.flight.scheduled)
  }

  time_of_day(moment, inquiry.flight)
}

pub fn stopped_for(stop: Stop, flight: Flight) -> Text {
  (from, to) = (time_of_day(stop.from, flight), time_of_day(stop.to, flight))
  "stopped for {stop.awaited.noun} from {from} to {to}"
}

pub fn capitalized(text: Str) -> Text { text[..1].upper_ascii() + text[1..] }

pub fn uncapitalized(text: Str) -> Text { text[..1].lower_ascii() + text[1..] }

// What a question is about, as it would read in the middle of a sentence.
pub fn topic(question: Question) -> Text {
  match question {
    :started(:pushback) => "the aircraft pushed back"
    :started(job) => "{job.noun} started"
    :finished(job) => if job.is_arrival { "{job.noun} arrived" } else { "{job.noun} finished" }
    :waited_for(:pushback) => "what finished last"
    :waited_for(job) => "what {job.noun} waited for"
    :why_late(:loaders) => "why the loaders were late"
    :why_late(job) => "why {job.noun} was late"
    :why_slow(job) => "why {job.noun} overran"
    :stopped_for(job) => "what {job.noun} stopped for"
    :stopped(job) => "{job.noun} stopped"
    :resumed(job) => "{job.noun} could go on"
    :why_kept_waiting(job, _) => "why {job.noun} was kept waiting"
  }
}
