import ./clock
import ./examples { lisbon }
import ./plan { Plan }

type Minutes = Int where 0 <= it <= 40
type Mishap { job: Job, minutes: Minutes, is_overrun: Bool }

fn planted(mishaps: [Mishap], job: Job, is_overrun: Bool) -> Int {
  if is_overrun and (job.is_arrival or job == :pushback) { return 0 }
  mishaps.filter(it => it.job == job and it.is_overrun == is_overrun).sum(it => Int(it.minutes))
}

// Plays a turnaround forward, and gives the true answer to each question about a time or a wait.
fn play(flight: Flight, mishaps: [Mishap]) -> Map<Question, Answer> {
  var truth = Map<Question, Answer>(), finishes = Map<Job, Int>()
  for job in Job.all.reversed() {
    var ready = flight.plan.start(job)
    truth[:waited_for(job)] = :nothing
    for awaited in plan.can_wait_for(job) {
      free = (finishes.get(awaited) else never) + flight.plan.lead(awaited, job)
      if free > ready {
        ready = free
        truth[:waited_for(job)] = :job(awaited)
      }
    }

    start = ready + planted(mishaps, job, false)
    finish = start + flight.plan.duration(job) + planted(mishaps, job, true)
    finishes[job] = finish
    truth[:started(job)] = :time(clock.time_at(start, flight.scheduled))
    truth[:finished(job)] = :time(clock.time_at(finish, flight.scheduled))
  }

  truth
}

test "tracing backward finds only the mishaps that were planted" (
  scheduled: ClockTime,
  kind: Plan,
  mishaps: [Mishap; 6],
) {
  flight = Flight { ..lisbon, scheduled, plan: kind }
  truth = play(flight, mishaps)
  if truth.get(:started(:pushback)) == :time(scheduled) { return }

  var inquiry = Inquiry(flight)
  while inquiry.question() is some(question) {
    inquiry = inquiry.after(truth.get(question) else :cause(:other))
  }

  expect inquiry.ledger.assigned() == inquiry.ledger.delay
  for loss in inquiry.ledger.losses {
    expect loss.minutes() <= planted(mishaps, loss.job, loss.fault == :overrun)
  }
}

test "whatever is answered, nothing is asked twice and the bar never grows" (picks: [u8; 30]) {
  var inquiry = Inquiry(lisbon).after(:time(clock.at("01:00")))
  for pick in picks {
    question = inquiry.question() else break
    choices = question.choices()
    answer = if choices.is_empty() {
      Answer.time(clock.time_at(75 - Int(pick), lisbon.scheduled))
    } else {
      choices[Int(pick) % choices.size]
    }

    if inquiry.objection(answer) is not none { continue }

    expect inquiry.answer_to(question) is none
    expected =
      inquiry.ledger.unexplained() - (if answer is :cause(_) { inquiry.at_stake() } else { 0 })
    expect answer is not :cause(_) or inquiry.at_stake() > 0
    inquiry = inquiry.after(answer)
    expect inquiry.ledger.unexplained() == expected
  }
}
