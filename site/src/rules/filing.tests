import ./clock { ClockTime }
import ./days
import ./examples { Walk }
import ./tracing

test "after any corrections, each time lies as far from the pushback as it did" (
  walk: Walk,
  corrections: [ClockTime; 4],
) {
  report = walk.reports().last() else never
  var desk = Desk()
  id = desk.add_flight(report.flight)
  for step in report.steps { desk.record(id, step.question, step.answer, 24 * 60) }

  for scheduled in corrections {
    flight = Flight { ..report.flight, id, scheduled }
    desk.correct_flight(flight)
    delay = (walk.scheduled + walk.delay - scheduled + 4 * 60).floor_mod(24 * 60) - 4 * 60
    for step in report.steps {
      kept = desk.draft(id).answers.get(step.question) else never
      if report.moment_of(step.question) is some(was) {
        moment = was - walk.delay + delay
        expect days.moment_of(kept, flight)
          == if -24 * 60 <= moment < 20 * 60 { some(moment) } else { none }
      } else {
        expect kept == step.answer
      }
    }
  }

  // Putting the flight back loses nothing, even a time that the form couldn't hold on the way.
  desk.correct_flight(Flight { ..report.flight, id })
  expect tracing.replay(report.flight, desk.draft(id).answers).ledger == report.ledger
}
