// The screen for one flight's report.
import widgets/toasts
import ../desk
import ../rules/flight { Flight }
import ../rules/questions { Answer, Question }
import ../rules/tracing
import ../samples
import ../words/notices
import ./answer_list { AnswerList }
import ./cause_table { CauseTable }
import ./flight_heading { FlightHeading }
import ./last_page { LastPage }
import ./minute_bar { MinuteBar }
import ./question_form { QuestionForm }
import ./ramp_log { RampLog }
import ./timeline { Timeline }

pub view Report(flight: Flight) {
  // An earlier question, or one about a new stop, that's open in place of the next one.
  var revisited: Question? = none

  live answers = desk.draft_for(flight).answers
  live report = tracing.replay(flight, @answers)
  live on_screen = if @revisited is some(question) {
    tracing.replay_until(flight, copy @answers, question)
  } else {
    @report
  }

  // Confirming an answer moves on by one step. A new one skips to the first question that's open.
  fn accept(question: Question, answer: Answer) {
    before = copy @report
    next = tracing.advance(@on_screen, answer, @answers).question()

    // An answer is saved even if it's the same, since a cause may be for other minutes by now.
    desk.record(flight, question, answer, @on_screen.at_stake())
    if before.answer_to(question) == answer {
      @revisited = next
      return
    }

    @revisited = none
    if notices.about_answers(before, @report, question) is some(notice) { toasts.show(notice) }
  }

  // The list of answers can be a long way below the question that it opens.
  task show_step {
    restart on @on_screen.stage

    Window.scroll_into_view("question")
  }

  <title>"{flight.title()} · Late Departure Report"</title>
  <FlightHeading flight={flight} on.start_over={@revisited = none}/>
  <MinuteBar ledger={@report.ledger}/>
  <div class="report">
    <div class="main-column">
      if @on_screen.steps.size < @report.steps.size {
        <p class="detour">
          "You're back at an earlier question. "
          <button class="link" on.click={@revisited = none}>"Leave it as it was"</button>
        </p>
      }
      if @on_screen.question() is some(question) {
        <QuestionForm
          key={(question, @answers.get(question))}
          inquiry={@on_screen}
          question={question}
          answers={@answers}
          on.answer={accept(question, value)}
          on.revisit={@revisited = value}
        />
      } else {
        <LastPage
          report={@report}
          remarks={desk.draft_for(flight).remarks}
          on.remarks={desk.set_remarks(flight, value)}
          on.back={@revisited = @report.steps.last()?.question}
        />
      }
      if @report.ledger.delay > 0 {
        <section class="sheet chart">
          <h2 class="caption">"Where the minutes went"</h2>
          <Timeline report={@report}/>
        </section>
      }
      if @on_screen.stage == :done { <CauseTable ledger={@report.ledger}/> }
    </div>
    <div class="side-column screen-only">
      if samples.find(flight.id) is some(sample) { <RampLog log={sample.log}/> }
      if not @report.steps.is_empty() {
        <AnswerList
          steps={@report.steps}
          current={@on_screen.question()}
          on.revisit={@revisited = value}
        />
      }
    </div>
  </div>
}
