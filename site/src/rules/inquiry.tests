import ./clock
import ./examples { lisbon }
import ./handbook
import ./ledger { Fault }
import ./plan { Plan }

type Minutes = Int where 0 <= it <= 40
type Mishap { job: Job, minutes: Minutes, is_overrun: Bool }

fn planted(mishaps: [Mishap], job: Job, is_overrun: Bool) -> Int {
  if is_overrun and (job.is_arrival or job == :pushback) { return 0 }
  mishaps.filter(it => it.job == job and it.is_overrun == is_overrun).sum(it => Int(it.minutes))
}

// Plays a turnaround forward, and gives the true answer to each question about a time or a wait.
fn play(flight: Flight, mishaps: [Mishap]) -> Map<Question, Answer> {
  var truth = Map<Question, Answer>(), finishes = Map<Job, Int>()
  for job in Job.all.reversed() {
    entry = handbook.entry(flight.plan, job)
    var ready = -entry.ahead
    truth[:waited_for(job)] = :nothing
    for (awaited, lead) in entry.waits {
      free = (finishes.get(awaited) else never) + lead
      if free > ready {
        ready = free
        truth[:waited_for(job)] = :job(awaited)
      }
    }

    start = ready + planted(mishaps, job, false)
    finish = start + entry.takes + planted(mishaps, job, true)
    finishes[job] = finish
    truth[:started(job)] = :time(clock.time_at(start, flight.scheduled))
    truth[:finished(job)] = :time(clock.time_at(finish, flight.scheduled))
  }

  truth
}

// Panics if a true answer is refused.
fn answer_truly(flight: Flight, truth: Map<Question, Answer>) -> Inquiry {
  var inquiry = Inquiry(flight)
  while inquiry.question() is some(question) {
    inquiry = inquiry.after(truth.get(question) else :cause(:other))
    if inquiry.stop_question() is some(stop) and truth.has(stop) {
      inquiry = inquiry.asking_about_stop()
    }
  }

  inquiry
}

test "tracing backward finds only the mishaps that were planted" (
  scheduled: ClockTime,
  kind: Plan,
  mishaps: [Mishap; 6],
) {
  flight = Flight { ..lisbon, scheduled, plan: kind }
  truth = play(flight, mishaps)
  if truth.get(:started(:pushback)) == :time(scheduled) { return }

  inquiry = answer_truly(flight, truth)
  expect inquiry.ledger.assigned() == inquiry.ledger.delay
  for loss in inquiry.ledger.losses {
    expect loss.minutes() <= planted(mishaps, loss.job, loss.fault == :overrun)
  }
}

// Below zero, a job starts before the one that it waits for is done, or works faster than planned.
type Slip = Int where -15 <= it <= 40
type Leg { choice: u8, late: Slip, slow: Slip, stop: (u8, u8)? }

// The lost minutes pile up as the turnaround goes on, and time that's made up comes off the top.
fn pile_up(edit pile: List<(Job, Fault, Int)>, job: Job, fault: Fault, from: Int, to: Int) {
  for minute in from..to { pile.push((job, fault, minute)) }
  for _ in to..from { _ = pile.pop() }
}

// The jobs that the legs choose, first to last, each with its lead from the one before.
fn route(kind: Plan, legs: [Leg]) -> List<(Job, Int, Leg)> {
  var found = List<(Job, Int, Leg)>(), job = Job.pushback
  for leg in legs {
    waits = handbook.entry(kind, job).waits
    wait = waits.get(Int(leg.choice) % (waits.size + 1))
    found.push((job, wait?.1 else 0, leg))
    job = wait?.0 else break
  }

  found.reversed()
}

test "each job gets exactly its share, with slack, overlaps, stops and time made up" (
  scheduled: ClockTime,
  kind: Plan,
  legs: [Leg; 6],
) {
  var truth = Map<Question, Answer>(), pile = List<(Job, Fault, Int)>()
  var previous: Job? = none, finish = -240, arrival = -240
  for (job, lead, leg) in route(kind, legs) {
    entry = handbook.entry(kind, job)
    ready = if previous is none { -entry.ahead } else { finish + lead }
    start = max(ready + leg.late, if job == :pushback { finish } else { arrival })
    finish = if entry.takes == 0 {
      start
    } else {
      max(start + entry.takes + leg.slow, max(start, finish))
    }

    pile_up(edit pile, job, :lateness, ready, start)
    if job is :bags | :boarding and leg.stop is some((after, length)) {
      awaited: Job = if job == :bags { :loaders } else { :fueling }
      stopped = start + Int(after) % (finish - start + 1)
      resumed = stopped + Int(length) % (finish - stopped + 1)
      unused = max(start + entry.takes - stopped, 0)
      if unused == 0 {
        pile_up(edit pile, job, :overrun, start + entry.takes, stopped)
      }

      pile_up(edit pile, job, :stop(awaited), stopped, resumed)
      pile_up(edit pile, job, :overrun, resumed + unused, finish)

      truth[:stopped_for(job)] = :job(awaited)
      truth[:stopped(job)] = :time(clock.time_at(stopped, scheduled))
      truth[:resumed(job)] = :time(clock.time_at(resumed, scheduled))
    } else {
      pile_up(edit pile, job, :overrun, start + entry.takes, finish)
    }

    truth[:waited_for(job)] = previous.map(it => Answer.job(it)) else :nothing
    truth[:started(job)] = :time(clock.time_at(start, scheduled))
    truth[:finished(job)] = :time(clock.time_at(finish, scheduled))
    previous = job
    if job == :inbound { arrival = finish }
  }

  delay = finish
  if delay <= 0 { return }

  var charged = List<(Job, Fault, Int)>()
  for loss in reverse answer_truly(
    Flight { ..lisbon, scheduled, plan: kind },
    truth,
  ).ledger.losses {
    pile_up(edit charged, loss.job, loss.fault, loss.from, loss.to)
  }

  // Slack takes the bottom of the pile.
  expect charged == pile[pile.size - delay..]
}

test "whatever is answered, nothing is asked twice and the bar never grows" (picks: [u8; 30]) {
  var inquiry = Inquiry(lisbon).after(:time(clock.at("01:00")))
  for pick in picks {
    question = inquiry.question() else break
    choices = question.choices()
    answer = if choices.is_empty() {
      Answer.time(clock.time_at(75 - Int(pick), lisbon.scheduled))
    } else {
      choices[Int(pick) % choices.size]
    }

    if inquiry.objection(answer) is not none { continue }

    expect inquiry.answer_to(question) is none
    expected =
      inquiry.ledger.unexplained() - (if answer is :cause(_) { inquiry.at_stake() } else { 0 })
    expect answer is not :cause(_) or inquiry.at_stake() > 0
    inquiry = inquiry.after(answer)
    expect inquiry.ledger.unexplained() == expected
  }
}
