// The flights and answers that are kept. Each change says what it does, and that it leaves the rest
// alone.
import json { Json }
import ./draft { Draft }
import ./flight { Flight }
import ./questions { Answer, Question }
import ./remarks { Remarks }
import ./trail { given }

// The ids below this are left for the samples.
pub const first_own_id = 100

pub type Desk {
  pub readonly own_flights: List<Flight> = [],
  next_id: Int = first_own_id,
  drafts: Map<Int, Draft> = Map(),
}
  // No two flights have the same id, so none can show another's answers.
  claim @next_id >= first_own_id
  claim every flight in @own_flights { first_own_id <= flight.id < @next_id }
  // allow(slow-guard): Each flight is typed in by hand, so there are few of them.
  claim every j in 0..@own_flights.size {
    every i in 0..j { @own_flights[i].id != @own_flights[j].id }
  }

pub Desk is Json { is_saved = true }

pub fn Desk.new() -> Desk { Desk {} }

pub fn Desk.draft(self, id: Int) -> Draft { @drafts.get(id) else Draft {} }

pub fn Desk.add_flight(edit self, flight: Flight) -> Int {
  claim result == old @next_id and @next_id > result
  claim @own_flights == old @own_flights + [Flight { ..flight, id: result }]
  claim not @drafts.has(result) and keeps_other_drafts(old self, self, result)

  // A tab that outlived the browser's data may have saved answers under this id.
  id = @next_id
  @start_over(id)
  @next_id += 1
  @own_flights.push(Flight { ..flight, id })
  id
}

pub fn Desk.correct_flight(edit self, flight: Flight) {
  claim @own_flights.size == old @own_flights.size
  claim every i, before in old @own_flights {
    @own_flights[i] == if before.id == flight.id { flight } else { before }
  }

  claim identical(@drafts, old @drafts) and @next_id == old @next_id

  for edit own in @own_flights {
    if own.id == flight.id { own = flight }
  }
}

// Any two times that the form can read, before a correction and after it, are as far apart as they
// were. That goes for those on an abandoned branch too.
pub proof fn a_correction_moves_no_time(
  desk: Desk,
  was: Flight,
  now: Flight,
  a: Question,
  b: Question,
) {
  require desk.own_flights.has(was) and now.id == was.id
  claim if gap(desk, was, a, b) is some(before)
      and gap(corrected(desk, now), now, a, b) is some(after) {
    after == before
  }
}

spec fn corrected(desk: Desk, flight: Flight) -> Desk {
  var after = desk
  after.correct_flight(flight)
  after
}

spec fn gap(desk: Desk, flight: Flight, a: Question, b: Question) -> Int? {
  answers = desk.draft(flight.id).answers
  (try given(flight, answers, b)) - (try given(flight, answers, a))
}

pub fn Desk.remove_flight(edit self, id: Int) {
  claim @own_flights == (old @own_flights).filter(own => own.id != id)
  claim not @drafts.has(id) and keeps_other_drafts(old self, self, id) and @next_id == old @next_id

  @start_over(id)
  @own_flights.retain(own => own.id != id)
}

pub fn Desk.record(edit self, id: Int, question: Question, answer: Answer, minutes_shown: Int) {
  spec before = old @draft(id)
  claim every asked: Question {
    @draft(id).answers.get(asked)
      == if asked == question { some(answer) } else { before.answers.get(asked) }
  }

  claim every asked: Question {
    @draft(id).answers.given_for(asked)
      == if asked == question and answer is :cause(_) {
        some(minutes_shown)
      } else {
        before.answers.given_for(asked)
      }
  }

  claim @draft(id).remarks == before.remarks and changes_one_draft(old self, self, id)

  @drafts.get_or_insert(id, Draft {}).answers.record(question, answer, minutes_shown)
}

pub fn Desk.set_remarks(edit self, id: Int, remarks: Remarks) {
  claim @draft(id).remarks == remarks and @draft(id).answers == old @draft(id).answers
  claim changes_one_draft(old self, self, id)

  @drafts.get_or_insert(id, Draft {}).remarks = remarks
}

pub fn Desk.start_over(edit self, id: Int) {
  claim not @drafts.has(id) and changes_one_draft(old self, self, id)

  @drafts.retain((other, _) => other != id)
}

// This has to come before any other change, while the reports still stand as they were saved.
pub fn Desk.measure_old_drafts(edit self, samples: [Flight]) {
  claim @own_flights == old @own_flights and @next_id == old @next_id
  claim every id, before in old @drafts { before.is_unmeasured or @drafts.get(id) == before }

  for flight in @own_flights + samples {
    if edit @drafts.get(flight.id) is some(found) { found.measure(flight) }
  }
}

spec fn changes_one_draft(before: Desk, after: Desk, id: Int) -> Bool {
  after.own_flights == before.own_flights
    and after.next_id == before.next_id
    and keeps_other_drafts(before, after, id)
}

spec fn keeps_other_drafts(before: Desk, after: Desk, id: Int) -> Bool {
  every other: Int {
    other == id or after.drafts.get(other) == before.drafts.get(other)
  }
}
