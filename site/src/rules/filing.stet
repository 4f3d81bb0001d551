// The flights and answers that are kept. Each change says what it does, and that it leaves the rest
// alone.
import json { Json }
import ./answers { Answers }
import ./draft { Draft }
import ./flight { Flight }
import ./questions { Answer, Question }
import ./remarks { Remarks }

// The ids below this are left for the samples.
pub const first_own_id = 100

pub type Desk {
  pub readonly own_flights: List<Flight> = [],
  next_id: Int = first_own_id,
  drafts: Map<Int, Draft> = Map(),
}
  // No two flights have the same id, so none can show another's answers.
  claim @next_id >= first_own_id
  claim every flight in @own_flights { first_own_id <= flight.id < @next_id }
  // allow(slow-guard): Each flight is typed in by hand, so there are few of them.
  claim every j in 0..@own_flights.size {
    every i in 0..j { @own_flights[i].id != @own_flights[j].id }
  }

pub Desk is Json { is_saved = true }

pub fn Desk.new() -> Desk { Desk {} }

pub fn Desk.draft(self, id: Int) -> Draft { @drafts.get(id) else Draft {} }

pub fn Desk.add_flight(edit self, flight: Flight) -> Int {
  claim result == old @next_id and @next_id > result
  claim @own_flights == old @own_flights + [Flight { ..flight, id: result }]
  claim not @drafts.has(result) and keeps_other_drafts(old self, self, result)

  // A tab that outlived the browser's data may have saved answers under this id.
  id = @next_id
  @start_over(id)
  @next_id += 1
  @own_flights.push(Flight { ..flight, id })
  id
}

pub fn Desk.correct_flight(edit self, flight: Flight) {
  claim @own_flights.size == old @own_flights.size
  claim every i, was in old @own_flights {
    @own_flights[i] == if was.id == flight.id { flight } else { was }
  }

  claim keeps_other_drafts(old self, self, flight.id) and @next_id == old @next_id

  spec before = old @draft(flight.id)
  claim @draft(flight.id) == Draft { ..before, answers: @draft(flight.id).answers }
  claim every was in old @own_flights {
    if was.id == flight.id {
      is_restated(before.answers, was, @draft(was.id).answers, flight)
        and keeps_its_gaps(before.answers, was, @draft(was.id).answers, flight)
    }
  }

  if @own_flights.first_where(own => own.id == flight.id) is some(was)
      and edit @drafts.get(flight.id) is some(found) {
    found.answers.reschedule(was, flight)
  }

  @own_flights = @own_flights.map(own => if own.id == flight.id { flight } else { own })
}

pub fn Desk.remove_flight(edit self, id: Int) {
  claim @own_flights == (old @own_flights).filter(own => own.id != id)
  claim not @drafts.has(id) and keeps_other_drafts(old self, self, id) and @next_id == old @next_id

  @start_over(id)
  @own_flights.retain(own => own.id != id)
}

pub fn Desk.record(edit self, id: Int, question: Question, answer: Answer, minutes_shown: Int) {
  spec before = old @draft(id)
  claim every asked: Question {
    @draft(id).answers.get(asked)
      == if asked == question { some(answer) } else { before.answers.get(asked) }
  }

  claim every asked: Question {
    @draft(id).answers.minutes_shown_for(asked)
      == if asked == question and answer is :cause(_) {
        some(minutes_shown)
      } else {
        before.answers.minutes_shown_for(asked)
      }
  }

  claim @draft(id).remarks == before.remarks and changes_one_draft(old self, self, id)

  @drafts.get_or_insert(id, Draft {}).answers.record(question, answer, minutes_shown)
}

pub fn Desk.set_remarks(edit self, id: Int, remarks: Remarks) {
  claim @draft(id).remarks == remarks and @draft(id).answers == old @draft(id).answers
  claim changes_one_draft(old self, self, id)

  @drafts.get_or_insert(id, Draft {}).remarks = remarks
}

pub fn Desk.start_over(edit self, id: Int) {
  claim not @drafts.has(id) and changes_one_draft(old self, self, id)

  @drafts.retain((other, _) => other != id)
}

// This has to come before any other change, while the reports still stand as they were saved.
pub fn Desk.finish_upgrades(edit self, samples: [Flight]) {
  claim @own_flights == old @own_flights and @next_id == old @next_id
  claim every id, before in old @drafts { before.is_half_upgraded or @drafts.get(id) == before }

  for flight in @own_flights + samples {
    if edit @drafts.get(flight.id) is some(found) { found.finish_upgrade(flight) }
  }
}

// Only the times are touched. Each shows the same on the clock, and is out of the form's reach just
// if it's over 24 hours before the scheduled departure, or 20 or more after it.
spec fn is_restated(before: Answers, was: Flight, after: Answers, now: Flight) -> Bool {
  every asked: Question {
    after.minutes_shown_for(asked) == before.minutes_shown_for(asked)
      and if before.kept_moment(asked, was) is some(earlier) {
        after.kept_moment(asked, now) is some(moment)
          and now.scheduled + moment - was.scheduled - earlier is -1440 | 0 | 1440
          and (after.get(asked) is some(:distant_time(_))) == not (-24 * 60 <= moment < 20 * 60)
      } else {
        after.get(asked) == before.get(asked)
      }
  }
}

// Any two saved times are as far apart as they were, even if one is on an abandoned branch or out
// of the form's reach.
spec fn keeps_its_gaps(before: Answers, was: Flight, after: Answers, now: Flight) -> Bool {
  every a: Question {
    every b: Question {
      if before.kept_moment(a, was) is some(from) and before.kept_moment(b, was) is some(to) {
        after.kept_moment(a, now) is some(new_from)
          and after.kept_moment(b, now) == new_from + to - from
      }
    }
  }
}

spec fn changes_one_draft(before: Desk, after: Desk, id: Int) -> Bool {
  after.own_flights == before.own_flights
    and after.next_id == before.next_id
    and keeps_other_drafts(before, after, id)
}

spec fn keeps_other_drafts(before: Desk, after: Desk, id: Int) -> Bool {
  every other: Int {
    other == id or after.drafts.get(other) == before.drafts.get(other)
  }
}
