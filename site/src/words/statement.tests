import ../rules/clock { ClockTime }
import ../rules/examples {
  Walk, at, changed, lisbon, lisbon_answers, lisbon_with, noon, stopped_loading,
}
import ../rules/flight { Flight }
import ../rules/questions { Answer, Question }
import ../rules/tracing

test "the chain is told in the order that it happened" {
  expect write(lisbon_with([]), " Tug 4 had a flat tire. ").lines() == [
    "TN 412 to Lisbon was due out at 23:45 and pushed back at 00:22 the next day, 37 minutes late.",
    "",
    "1. The inbound aircraft arrived at 23:14. Late arrival cost 19 minutes: weather on the way in (I2).",
    "2. Cleaning waited for the inbound aircraft and ran from 23:26 to 23:50. Overrun cost 11 minutes: cabin needed a deep clean (C2).",
    "3. Boarding waited for cleaning and ran from 23:50 to 00:13. Overrun cost 3 minutes: too many cabin bags (P2).",
    "4. Pushback waited for boarding and began at 00:22. Late start cost 4 minutes: no tug at the stand (R7).",
    "",
    "Boarding finished last, but accounts for only 3 of the 37 minutes. Assigned: 37 minutes. Unexplained: 0 minutes.",
    "",
    "Remarks: Tug 4 had a flat tire.",
  ]
}

test "a job isn't cleared while the untraced minutes could be its own" {
  expect closing(lisbon_with([(:started(:boarding), :unknown)]))
    == "It is not known when boarding started, so 33 minutes could not be traced. Assigned: 4 minutes. Unexplained: 33 minutes."
  expect finding(lisbon_with([(:waited_for(:boarding), :unknown)])) is none
  expect finding(lisbon_with([(:finished(:cleaning), :unknown)])) is none
  expect finding(lisbon_with([(:started(:cleaning), :unknown)])) is not none
}

test "minutes with no known cause are listed as such" {
  text = write(lisbon_with([(:why_slow(:cleaning), :unknown)]), "")
  expect text.contains("Overrun cost 11 minutes: cause not known.")
  expect text.ends_with("Assigned: 26 minutes. Unexplained: 11 minutes.")
}

test "the finding gives the last job's share" {
  expect finding(lisbon_with([(:finished(:boarding), at("23:40"))]))
    == "Boarding finished last, but accounts for none of the delay."
  expect finding(lisbon_with([(:started(:boarding), at("23:20"))]))
    == "Boarding finished last, and accounts for 33 of the 37 minutes."
  expect finding(lisbon_with([
    (:started(:boarding), at("23:20")), (:finished(:boarding), at("00:17")),
  ])) == "Boarding finished last, and accounts for all of the delay."
}

test "nothing is said to have waited for a job that was done in time" {
  expect write(lisbon_with([(:finished(:boarding), at("23:40"))]), "").lines()[2..4] == [
    "1. Boarding finished at 23:40.",
    "2. Pushback began at 00:22. Late start cost 37 minutes: no tug at the stand (R7).",
  ]
}

test "a single minute that's passed back and then lost track of is still told" {
  inquiry = lisbon_with([(:finished(:boarding), at("23:41")), (:started(:boarding), :unknown)])
  expect write(inquiry, "").lines()[2..] == [
    "1. Boarding finished at 23:41.",
    "2. Pushback waited for boarding and began at 00:22. Late start cost 36 minutes: no tug at the stand (R7).",
    "",
    "It is not known when boarding started, so 1 minute could not be traced. Assigned: 36 minutes. Unexplained: 1 minute.",
  ]
}

test "a job that started ahead of the plan is told with its real times" {
  expect write(lisbon_with([(:started(:boarding), at("23:10"))]), "").lines()[2]
    == "1. Boarding ran from 23:10 to 00:13. Overrun cost 33 minutes: too many cabin bags (P2)."
}

test "half of the delay isn't played down" {
  expect finding(lisbon_with([
    (:started(:pushback), at("00:21")), (:started(:boarding), at("23:35")),
  ])) == "Boarding finished last, and accounts for 18 of the 36 minutes."
}

test "the job that finished last isn't blamed for a delay that nobody can explain" {
  inquiry = lisbon_with([
    (:finished(:boarding), at("00:17")),
    (:started(:boarding), at("23:57")),
    (:finished(:cleaning), at("23:20")),
    (:why_late(:boarding), :unknown),
  ])
  expect closing(inquiry) == "Assigned: 0 minutes. Unexplained: 37 minutes."
}

test "the share in a finding is just what was assigned to the last job" (walk: Walk) {
  report = walk.reports().last() else never
  sentence = finding(report) else return
  last = chain.awaited_by(report, :pushback) else never
  own = report.ledger.losses.filter(loss => loss.job == last and loss.fault is not :stop(_))
  assigned = own.filter(loss => loss.cause is not none).sum(loss => loss.minutes())

  expect sentence.ends_with(
    if assigned == 0 {
      " none of the delay."
    } else if assigned == walk.delay {
      " all of the delay."
    } else {
      " {assigned} of the {walk.delay} minutes."
    }
  )

  // Nor is the job cleared of minutes that could be its own.
  expect own.sum(loss => loss.minutes()) == assigned
}

type Arrival = Int where -5 <= it < 20 * 60

// Loading runs from 5 minutes before the scheduled departure, and the pushback is 30 after it.
test "luggage is charged until loading starts, and is too late just if it comes after the end" (
  scheduled: ClockTime,
  arrival: Arrival,
) {
  flight = Flight { ..lisbon, scheduled }
  report = tracing.replay(flight, changed(lisbon_answers, [
    (:started(:pushback), :time(clock.time_at(30, scheduled))),
    (:waited_for(:pushback), :job(:bags)),
    (:finished(:bags), :time(clock.time_at(25, scheduled))),
    (:started(:bags), :time(clock.time_at(-5, scheduled))),
    (:why_slow(:bags), :cause(:too_few_loaders)),
    (:waited_for(:bags), :job(:connecting_luggage)),
    (:finished(:connecting_luggage), :time(clock.time_at(arrival, scheduled))),
    (:why_late(:connecting_luggage), :cause(:sorter)),
  ]))

  missed = if arrival > 25 { " It came too late to be loaded." } else { "" }
  day = if arrival >= 4 * 60 and scheduled + arrival >= 24 * 60 { " the next day" } else { "" }
  expect write(report, "").lines()[2]
    == "1. The connecting luggage arrived at {times.without_day(arrival, flight)}{day}.{missed} Late arrival cost 20 minutes: baggage sorter jammed (R6)."
  expect write(report, "").lines()[3..].all(line => not line.contains("too late"))
}

fn with_a_stop(changes: [(Question, Answer)]) -> Text {
  write(tracing.replay(noon, changed(stopped_loading, changes)), "")
}

test "a stop comes before the overrun, and its minutes aren't the job's" {
  expect with_a_stop([]).lines()[2..] == [
    "1. Bag loading ran from 11:30 to 12:25. It stopped for the connecting luggage from 11:50 to 12:20, which cost 25 minutes: connecting flight was late (I4). Overrun cost 5 minutes: too few loaders (R2).",
    "2. Pushback waited for bag loading and began at 12:30.",
    "",
    "Bag loading finished last, but accounts for only 5 of the 30 minutes. Assigned: 30 minutes. Unexplained: 0 minutes.",
  ]
}

test "a stop that cost nothing is still told" {
  expect with_a_stop([(:resumed(:bags), at("11:54"))]).lines()[2]
    == "1. Bag loading ran from 11:30 to 12:25. It stopped for the connecting luggage from 11:50 to 11:54. Overrun cost 30 minutes: too few loaders (R2)."
}

test "a stop is told between the late start and the overrun, even if it came after both" {
  text = with_a_stop([
    (:started(:bags), at("11:40")),
    (:stopped(:bags), at("12:10")),
    (:resumed(:bags), at("12:25")),
    (:waited_for(:bags), :nothing),
    (:why_late(:bags), :cause(:belt_loader)),
  ])
  expect text.lines()[2]
    == "1. Bag loading ran from 11:40 to 12:25. Late start cost 5 minutes: belt loader broke down (R3). It stopped for the connecting luggage from 12:10 to 12:25, which cost 15 minutes: connecting flight was late (I4). Overrun cost 10 minutes: too few loaders (R2)."
}

test "a job isn't cleared by a stop that isn't fully known" {
  (gap, sentence) = each(
    (Question.stopped_for(:bags), "It stopped to wait, but for what is not known."),
    (Question.stopped(:bags), "It stopped for the connecting luggage, at times not known."),
    (Question.resumed(:bags), "It stopped for the connecting luggage, at times not known."),
  )
  text = with_a_stop([(gap, :unknown)])
  expect text.lines()[2].ends_with("12:25. {sentence} Overrun cost 30 minutes: cause not known.")
  expect text.lines().last() == "Assigned: 0 minutes. Unexplained: 30 minutes."
}
