import ../rules/days
import ../rules/examples { Walk, at, lisbon }
import ../rules/handbook
import ../rules/plan { Plan }
import ./statement

test "the statement accounts for the whole delay, with overlaps and unknown times too" (
  walk: Walk,
) {
  for report in walk.reports() {
    if report.stage != :done {
      expect heading(report).ends_with("?") and background(report).ends_with(".")
      continue
    }

    // The minutes that the statement lists, with those that it couldn't trace, make up the delay.
    var listed = 0, untraced = 0, previous = ""
    for word in statement.write(report, "").words() {
      if previous == "cost" { listed += word.to_int() else never }
      if previous == "so" { untraced += word.to_int() else never }
      previous = word
    }

    expect listed + untraced == walk.delay and untraced == report.ledger.untraced
  }
}

// The latest that a job can finish with every job that waits for it still in time.
fn latest_for_all(kind: Plan, job: Job) -> Int {
  var latest = 0
  for waiter in Job.all {
    entry = handbook.entry(kind, waiter)
    for (awaited, lead) in entry.waits {
      if awaited == job {
        latest = min(latest, latest_for_all(kind, waiter) - entry.takes - lead)
      }
    }
  }

  latest
}

test "a deadline is safe for the whole flight, or says which job it's safe for" (walk: Walk) {
  for report in walk.reports() {
    :finish(job, waiter) = report.stage else continue
    text = background(report)
    last_time = text.words().list().filter_map(word => clock.parse(word.first_bytes(5))).last()
    quoted = days.offset_of(last_time else never, walk.scheduled)
    expect quoted <= latest_for_all(walk.kind, job) or text.contains(waiter.noun)
  }
}

fn lead_in_handbook(kind: Plan, job: Job, waiter: Job) -> Int {
  (handbook.entry(kind, waiter).waits.first_where(wait => wait.0 == job) else never).1
}

// The latest that a job in the report could start, with the rest of its chain at the planned pace.
fn latest_start(report: Inquiry, job: Job) -> Int {
  step = report.steps.first_where(it => it.question is :waited_for(_) and it.answer == :job(job))
    else return 0
  :waited_for(waiter) = step.question else never
  kind = report.flight.plan
  latest_start(report, waiter)
    - lead_in_handbook(kind, job, waiter)
    - handbook.entry(kind, job).takes
}

fn check_gap(report: Inquiry) {
  :handover(job, waiter, _) = report.stage else return
  flight = report.flight
  ready = (report.moment_of(:finished(job)) else never) + lead_in_handbook(flight.plan, job, waiter)
  needed = latest_start(report, waiter)
  expect background(report).contains(
    if ready < needed {
      ", in time for {waiter.noun}, which had to start by {times.without_day(needed, flight)}. It started"
    } else {
      ", so {waiter.noun} could have started at {times.without_day(ready, flight)}. It started"
    }
  )
}

test "a gap says truly when a job could have started, or when it had to" (walk: Walk) {
  for report in walk.reports() { check_gap(report) }
}

test "a job that's ready on the minute has no time to spare" {
  waiting = Inquiry(lisbon).after(at("00:22")).after(:job(:boarding))
  check_gap(waiting.after(at(each("23:39", "23:40", "23:41"))))
}
