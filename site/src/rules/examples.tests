// A turnaround that several files' tests share.
import ./clock
import ./flight { Flight }
import ./questions { Answer, Answers, Question }

pub const lisbon = Flight {
  id: 1,
  number: "TN 412",
  destination: "Lisbon",
  scheduled: clock.at("23:45"),
  plan: :short_haul,
}

pub fn at(time: Str) -> Answer { :time(clock.at(time)) }

pub fn changed(take answers: Answers, changes: [(Question, Answer)]) -> Answers {
  for (question, answer) in changes { answers[question] = answer }
  answers
}

// The flight left 37 minutes late. The aircraft came in 19 late, cleaning overran by 11 and
// boarding by 3, and the tug took 4 more.
pub const long_chain = changed(Map(), [
  (:started(:pushback), at("00:22")),
  (:waited_for(:pushback), :job(:boarding)),
  (:finished(:boarding), at("00:13")),
  (:why_late(:pushback), :cause(:no_tug)),
  (:started(:boarding), at("23:50")),
  (:why_slow(:boarding), :cause(:cabin_bags)),
  (:waited_for(:boarding), :job(:cleaning)),
  (:finished(:cleaning), at("23:50")),
  (:started(:cleaning), at("23:26")),
  (:why_slow(:cleaning), :cause(:deep_clean)),
  (:waited_for(:cleaning), :job(:inbound)),
  (:finished(:inbound), at("23:14")),
  (:why_late(:inbound), :cause(:weather_en_route)),
])
