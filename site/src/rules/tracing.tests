import ../words/times
import ./clock
import ./examples { Walk, at, changed, lisbon, lisbon_answers, lisbon_with, noon, stopped_loading }
import ./plan { Job }

fn losses(inquiry: Inquiry) -> List<Text> {
  inquiry.ledger.losses.map(loss => {
    code = loss.cause?.code else "?"
    "{loss.job.name} {code} {times.without_day(loss.from, lisbon)} +{loss.minutes()}"
  })
}

test "a chain across midnight is traced back to the inbound aircraft" {
  inquiry = replay(lisbon, lisbon_answers)
  expect inquiry.steps.map(step => step.question) == examples.lisbon_steps.map(step => step.0)
  expect losses(inquiry) == [
    "pushback R7 00:18 +4",
    "boarding P2 00:10 +3",
    "cleaning C2 23:39 +11",
    "inbound I2 22:55 +19",
  ]
  expect (inquiry.stage, inquiry.ledger.unexplained()) == (:done, 0)
}

test "cleaning isn't charged for minutes in which boarding had already begun" {
  inquiry = lisbon_with([(:finished(:cleaning), at("00:12"))])
  expect losses(inquiry) == losses(replay(lisbon, lisbon_answers))
}

test "a job that made up time passes on only what was left" {
  inquiry = lisbon_with([(:started(:pushback), at("00:10")), (:finished(:boarding), at("00:05"))])
  expect losses(inquiry) == ["cleaning C2 23:39 +6", "inbound I2 22:55 +19"]
}

test "a late job that was done before it was needed isn't asked about further" {
  inquiry =
    lisbon_with([(:waited_for(:pushback), :job(:fueling)), (:finished(:fueling), at("23:40"))])
  expect losses(inquiry) == ["pushback R7 23:45 +37"]
  expect inquiry.stage == :done
}

test "a job that kept to the plan after a late aircraft is charged nothing" {
  (job, start, finish, pushback, expected) = each(
    (Job.boarding, "23:50", "00:10", "00:15", "inbound I2 22:55 +30"),
    (Job.bags, "23:45", "00:05", "00:10", "inbound I2 23:00 +25"),
  )
  inquiry = lisbon_with([
    (:started(:pushback), at(pushback)),
    (:waited_for(:pushback), :job(job)),
    (:finished(job), at(finish)),
    (:started(job), at(start)),
    (:waited_for(job), :job(:inbound)),
    (:finished(:inbound), at("23:25")),
  ])
  expect losses(inquiry) == [expected]
}

test "another branch drops the old one, and picks up the answers that they share" {
  turned = changed(lisbon_answers, [(:waited_for(:boarding), :job(:fueling))])
  expect replay(lisbon, turned).question() == :finished(:fueling)
  expect losses(replay(lisbon, turned)) == ["pushback R7 00:18 +4", "boarding P2 00:10 +3"]

  rejoined = changed(turned, [
    (:finished(:fueling), at("23:50")),
    (:started(:fueling), at("23:26")),
    (:why_slow(:fueling), :cause(:pump_fault)),
    (:waited_for(:fueling), :job(:inbound)),
  ])

  // Fueling has a minute to spare in the plan, which takes one off the inbound aircraft's 19.
  expect losses(replay(lisbon, rejoined))[2..] == ["fueling F3 23:38 +12", "inbound I2 22:56 +18"]
}

test "an unknown cause leaves its own minutes unexplained, and the trail goes on" {
  inquiry = lisbon_with([(:why_slow(:cleaning), :unknown)])
  expect (inquiry.ledger.assigned(), inquiry.ledger.unexplained()) == (26, 11)
}

test "an unknown time ends the trail" {
  inquiry = lisbon_with([(:started(:boarding), :unknown)])
  expect (inquiry.stage, inquiry.ledger.unexplained()) == (:done, 33)
}

test "a kept time that has become impossible is asked for again" {
  inquiry = lisbon_with([(:started(:pushback), at("00:12"))])
  expect inquiry.question() == :finished(:boarding)
  expect inquiry.objection(at("00:13")) == :later_than(:started(:pushback), clock.at("00:12"))
  expect inquiry.objection(at("00:12")) is none
}

test "times that can't be true are refused" {
  (question, time, limit) = each(
    (Question.started(:boarding), "00:14", Question.finished(:boarding)),
    (Question.finished(:cleaning), "00:14", Question.finished(:boarding)),
    (Question.finished(:inbound), "23:27", Question.started(:cleaning)),
    (Question.finished(:inbound), "00:30", Question.started(:cleaning)),
  )
  objection = replay_until(lisbon, lisbon_answers, question).objection(at(time))
  expect objection is some(:later_than(named, _)) and named == limit
}

test "a job further along the chain can't start before the aircraft is there" {
  // Boarding began even before cleaning, which is the job that waited for the aircraft.
  answers = changed(lisbon_answers, [(:started(:boarding), at("23:24"))])
  inquiry = replay_until(lisbon, answers, :finished(:inbound))
  expect inquiry.objection(at("23:25")) == :later_than(:started(:boarding), clock.at("23:24"))
  expect inquiry.objection(at("23:24")) is none
}

test "a stop's questions come between a job's start and its overrun, and each can be reopened" {
  asked = examples.stopped_loading_steps.map(step => step.0)
  expect replay(noon, stopped_loading).steps.map(step => step.question) == asked
  for question in asked {
    expect replay_until(noon, stopped_loading, question).question() == question
  }
}

test "a stop that isn't fully known leaves the overrun unexplained, and the trail goes on" {
  gap: Question = each(Question.stopped_for(:bags), :stopped(:bags), :resumed(:bags))
  inquiry =
    replay(noon, changed(stopped_loading, [(:started(:bags), at("11:45")), (gap, :unknown)]))
  expect (inquiry.steps.last()?.question, inquiry.stage) == (some(gap), :waiting(:bags))
  expect (inquiry.ledger.unexplained_in(:bags, :overrun), inquiry.ledger.untraced) == (20, 10)
}

test "without its stop, a job has the same minutes and every other loss is as it was" (walk: Walk) {
  report = walk.reports().last() else never
  some(:stopped_for(job)) =
    report.steps.first_where(step => step.question is :stopped_for(_))?.question else return
  if report.stage != :done { return }

  answers = changed(Answers(), report.steps.map(step => (step.question, step.answer)))
  plain =
    replay(report.flight, changed(answers.without(:stopped_for(job)), [(:why_slow(job), :unknown)]))
  others = [report, plain].map(
    it => it.ledger.losses.filter(loss => loss.job != job or loss.fault == :lateness)
  )
  expect others[0] == others[1]
  expect plain.stage == :done and plain.ledger.lost_in(job) == report.ledger.lost_in(job)
}

expect Inquiry(lisbon).objection(at("23:45")) == :not_late
expect Inquiry(lisbon).objection(at("23:46")) is none
expect Inquiry(lisbon).objection(:unknown) == :not_allowed
expect lisbon_with([(:waited_for(:boarding), :job(:boarding))]).stage == :waiting(:boarding)
expect replay(lisbon, lisbon_answers).objection(:unknown) == :not_allowed
