// The screen for one flight's report.
import ../desk
import ../rules/clock
import ../rules/flight { Flight }
import ../rules/tracing
import ../samples
import ./minute_bar { MinuteBar }
import ./question_form { QuestionForm }
import ./ramp_log { RampLog }

pub view Report(flight: Flight) {
  live answers = desk.draft_for(flight).answers
  live report = tracing.replay(flight, @answers)

  <title>"{flight.title()} · Late Departure Report"</title>
  <header class="flight-heading">
    <h1>{flight.title()}</h1>
    <p class="muted">
      "Due out at {clock.show(flight.scheduled)} · {flight.plan.title}, {flight.plan.turnaround()}-minute turnaround"
    </p>
  </header>
  <MinuteBar ledger={@report.ledger}/>
  <div class="report">
    <div class="main-column">
      if @report.question() is some(question) {
        <QuestionForm
          key={question}
          inquiry={@report}
          question={question}
          kept={@answers.get(question)}
          on.answer={desk.record(flight, question, value)}
        />
      }
    </div>
    <div class="side-column">
      if samples.find(flight.id) is some(sample) { <RampLog log={sample.log}/> }
    </div>
  </div>
}
