// What the page remembers, in this browser only.
import json { Json }
import storage
import ./rules/flight { Flight }
import ./rules/questions { Answer, Answers, Question }
import ./samples

pub data Draft { answers: Answers = Map(), remarks: Text = "" }

data Desk { drafts: Map<Int, Draft> = Map() }
Desk is Json

live saved = storage.slot("late-departure-reports", Desk {})

pub live flights = samples.all.map(sample => sample.flight)

pub fn draft_for(flight: Flight) -> Draft { @saved.value.drafts.get(flight.id) else Draft {} }

pub fn record(flight: Flight, question: Question, answer: Answer) {
  @saved.change(desk => desk.drafts.get_or_insert(flight.id, Draft {}).answers[question] = answer)
}

pub fn set_remarks(flight: Flight, remarks: Str) {
  @saved.change(desk => desk.drafts.get_or_insert(flight.id, Draft {}).remarks = remarks)
}

pub fn start_over(flight: Flight) {
  @saved.change(desk => desk.drafts.retain((id, _) => id != flight.id))
}
