// Turnarounds that several files' tests share.
import ./answers { Answers }
import ./clock { ClockTime }
import ./flight { Flight }
import ./inquiry { Inquiry }
import ./plan { Plan }
import ./questions { Answer, Question }
import ./tracing

pub const lisbon = Flight {
  id: 1,
  number: "TN 412",
  destination: "Lisbon",
  scheduled: clock.at("23:45"),
  plan: :short_haul,
}

pub const noon = Flight { ..lisbon, scheduled: clock.at("12:00") }

pub fn at(time: Str) -> Answer { :time(clock.at(time)) }

// Each cause is given for a whole day, so that no change of times makes the form ask for it again.
pub fn changed(take answers: Answers, changes: [(Question, Answer)]) -> Answers {
  for (question, answer) in changes { answers.record(question, answer, 24 * 60) }
  answers
}

// Lisbon's flight left 37 minutes late. The aircraft came in 19 late, cleaning overran by 11 and
// boarding by 3, and the tug took 4 more.
pub const lisbon_steps: List<(Question, Answer)> = [
  (:started(:pushback), at("00:22")),
  (:waited_for(:pushback), :job(:boarding)),
  (:finished(:boarding), at("00:13")),
  (:why_late(:pushback), :cause(:no_tug)),
  (:started(:boarding), at("23:50")),
  (:why_slow(:boarding), :cause(:cabin_bags)),
  (:waited_for(:boarding), :job(:cleaning)),
  (:finished(:cleaning), at("23:50")),
  (:started(:cleaning), at("23:26")),
  (:why_slow(:cleaning), :cause(:deep_clean)),
  (:waited_for(:cleaning), :job(:inbound)),
  (:finished(:inbound), at("23:14")),
  (:why_late(:inbound), :cause(:weather_en_route)),
]

pub const lisbon_answers = changed(Answers(), lisbon_steps)

// Lisbon's report, with some of its answers changed.
pub fn lisbon_with(changes: [(Question, Answer)]) -> Inquiry {
  tracing.replay(lisbon, changed(lisbon_answers, changes))
}

// The noon flight left 30 minutes late. Bag loading lost 25 waiting for luggage, and overran by 5.
pub const stopped_loading_steps: List<(Question, Answer)> = [
  (:started(:pushback), at("12:30")),
  (:waited_for(:pushback), :job(:bags)),
  (:finished(:bags), at("12:25")),
  (:started(:bags), at("11:30")),
  (:stopped_for(:bags), :job(:connecting_luggage)),
  (:stopped(:bags), at("11:50")),
  (:resumed(:bags), at("12:20")),
  (:why_kept_waiting(:bags, :connecting_luggage), :cause(:late_connection)),
  (:why_slow(:bags), :cause(:too_few_loaders)),
]

pub const stopped_loading = changed(Answers(), stopped_loading_steps)

pub type Delay = Int where 1 <= it < 20 * 60

// Any way through the form, for a test to generate.
pub data Walk { scheduled: ClockTime, kind: Plan, delay: Delay, picks: [u8; 30] }

// The report after each answer. Times mostly go backward, but some overlap, are from the night
// before or aren't known. Most jobs that can stop do.
pub fn Walk.reports(self, has_stops: Bool = true) -> List<Inquiry> {
  var moment: Int = @delay
  var report = Inquiry(Flight { ..lisbon, scheduled: @scheduled, plan: @kind })
    .after(:time(clock.time_at(moment, @scheduled)))
  var all: List<Inquiry> = [report]
  for pick in @picks {
    if has_stops and pick % 3 != 2 and report.stop_question() is not none {
      report = report.asking_about_stop()
      all.push(report)
    }

    choices = (report.question() else break).choices()
    if choices.is_empty() { moment += 10 - Int(pick) % 60 }
    answer = if not choices.is_empty() {
      choices[Int(pick) % choices.size]
    } else if pick % 16 == 9 {
      Answer.unknown
    } else if pick % 16 == 10 {
      Answer.early_time(clock.time_at(-6 * Int(pick), @scheduled))
    } else if report.stage is :stopping(job, earliest, _) | :resuming(job, _, _, earliest) {
      room = (report.moment_of(:finished(job)) else never) - earliest
      Answer.time(clock.time_at(earliest + Int(pick) % (room + 1), @scheduled))
    } else {
      Answer.time(clock.time_at(moment, @scheduled))
    }

    if report.objection(answer) is not none { continue }
    report = report.after(answer)
    all.push(report)
  }

  all
}
