import ../rules/inquiry { Inquiry }
import ../rules/ledger { Fault, Stop }
import ../rules/plan { Job }
import ../rules/questions { Question }
import ./times

pub fn minutes(count: Int) -> Text {
  if count == 1 { "1 minute" } else { "{count} minutes" }
}

pub fn stopped_for(job: Job, stop: Stop, report: Inquiry) -> Text {
  (from, to) = (times.of_event(report, :stopped(job)), times.of_event(report, :resumed(job)))
  "stopped for {stop.awaited.noun} from {from} to {to}"
}

pub fn capitalized(text: Str) -> Text { text[..1].upper_ascii() + text[1..] }

pub fn uncapitalized(text: Str) -> Text { text[..1].lower_ascii() + text[1..] }

// Names a way of losing time, for the statement, the table and the timeline.
pub fn fault_label(job: Job, fault: Fault) -> Text {
  match fault {
    :lateness => if job.is_arrival { "Late arrival" } else { "Late start" }
    :overrun => "Overrun"
    :stop(awaited) => "Wait for {awaited.noun}"
  }
}

// What a question is about, as it would read in the middle of a sentence.
pub fn topic(question: Question) -> Text {
  match question {
    :started(:pushback) => "the aircraft pushed back"
    :started(job) => "{job.noun} started"
    :finished(job) => if job.is_arrival { "{job.noun} arrived" } else { "{job.noun} finished" }
    :waited_for(:pushback) => "what finished last"
    :waited_for(job) => "what {job.noun} waited for"
    :why_late(:loaders) => "why the loaders were late"
    :why_late(job) => "why {job.noun} was late"
    :why_slow(job) => "why {job.noun} overran"
    :stopped_for(job) => "what {job.noun} stopped for"
    :stopped(job) => "{job.noun} stopped"
    :resumed(job) => "{job.noun} could go on"
    :why_kept_waiting(job, _) => "why {job.noun} was kept waiting"
  }
}
