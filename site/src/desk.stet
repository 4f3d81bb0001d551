// What the page remembers, in this browser only.
import json { Json }
import storage
import ./rules/flight { Flight }
import ./rules/questions { Answer, Answers, Question }
import ./samples

pub data Draft { answers: Answers = Map(), remarks: Text = "" }

// The ids below this are left for the samples.
const first_own_id = 100

data Desk {
  own_flights: List<Flight> = [],
  next_id: Int = first_own_id,
  drafts: Map<Int, Draft> = Map(),
}

Desk is Json

live saved = storage.slot("late-departure-reports", Desk {})

pub live flights = @saved.value.own_flights.reversed() + samples.all.map(sample => sample.flight)

// Gives the flight an id that has never been used, and returns that.
pub fn add_flight(flight: Flight) -> Int {
  @saved.change(desk => {
    id = desk.next_id
    desk.next_id += 1
    desk.own_flights.push(Flight { ..flight, id })
    id
  })
}

pub fn correct_flight(flight: Flight) {
  @saved.change(desk => {
    for edit own in desk.own_flights {
      if own.id == flight.id { own = flight }
    }
  })
}

pub fn remove_flight(flight: Flight) {
  start_over(flight)
  @saved.change(desk => desk.own_flights.retain(own => own.id != flight.id))
}

pub fn draft_for(flight: Flight) -> Draft { @saved.value.drafts.get(flight.id) else Draft {} }

pub fn record(flight: Flight, question: Question, answer: Answer) {
  @saved.change(desk => desk.drafts.get_or_insert(flight.id, Draft {}).answers[question] = answer)
}

pub fn set_remarks(flight: Flight, remarks: Str) {
  @saved.change(desk => desk.drafts.get_or_insert(flight.id, Draft {}).remarks = remarks)
}

pub fn start_over(flight: Flight) {
  @saved.change(desk => desk.drafts.retain((id, _) => id != flight.id))
}
