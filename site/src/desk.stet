// What the page remembers, in this browser only.
import json
import storage
import ./rules/draft { Draft }
import ./rules/filing { Desk }
import ./rules/flight { Flight }
import ./rules/questions { Answer, Question }
import ./rules/remarks { Remarks }
import ./samples

// The library's notice of a failed save can be dismissed for good, so the page draws its own.
live saved =
  storage.slot("late-departure-reports", Desk(), from_text: read_desk, shows_notice: false)

// A lenient reader would skip a field whose name is damaged, and everything in it.
fn read_desk(text: Str) -> Desk? {
  var desk = json.decode_strict<Desk>(text) catch _ { return none }
  desk.finish_upgrades(samples.all.map(sample => sample.flight))
  desk
}

pub live is_unreadable = @saved.is_unreadable

pub live is_unsaved = @saved.has_failed

pub live flights = @saved.value.own_flights.reversed() + samples.all.map(sample => sample.flight)

// Gives the flight an id that has never been used, and returns that.
pub fn add_flight(flight: Flight) -> Int { @saved.change(desk => desk.add_flight(flight)) }

pub fn correct_flight(flight: Flight) { @saved.change(desk => desk.correct_flight(flight)) }

pub fn remove_flight(flight: Flight) { @saved.change(desk => desk.remove_flight(flight.id)) }

pub fn draft_for(flight: Flight) -> Draft { @saved.value.draft(flight.id) }

pub fn record(flight: Flight, question: Question, answer: Answer, minutes_shown: Int) {
  @saved.change(desk => desk.record(flight.id, question, answer, minutes_shown))
}

pub fn set_remarks(flight: Flight, remarks: Remarks) {
  @saved.change(desk => desk.set_remarks(flight.id, remarks))
}

pub fn start_over(flight: Flight) { @saved.change(desk => desk.start_over(flight.id)) }
