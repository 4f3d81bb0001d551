// A question that's answered by typing a time, and sometimes by choosing its day.
import ../rules/clock
import ../rules/days
import ../rules/flight { Flight }
import ../rules/inquiry { Inquiry }
import ../rules/questions { Answer, Question }
import ../words/prompts
import ../words/times
import ./question_sheet { QuestionSheet }

pub view TimeForm(
  inquiry: Inquiry,
  question: Question,
  saved: Answer?,
  previous: Question?,
  on.answer: Answer,
  on.revisit: Question,
) {
  var typed = if saved is some(:time(time) | :early_time(time)) { clock.show(time) } else { "" }

  // A saved time that no longer fits is explained at once, and a new one only when it's sent.
  var shows_problem = saved is some(:time(_) | :early_time(_))

  live answer: Answer? = if @typed.is_blank() and saved == :unknown {
    saved
  } else {
    clock.parse(@typed).map(time => days.read_typed(time, saved))
  }

  live moment = if @answer is some(answer) { days.moment_of(answer, inquiry.flight) } else { none }

  // A time that's saved already has its day.
  live needs_day =
    @answer != saved and @moment is some(moment) and inquiry.doubts_day(question, moment)

  live problem: Text? = if @needs_day {
    prompts.day_needed
  } else if @answer is some(answer) {
    inquiry.objection(answer).map(prompts.objection_text)
  } else {
    prompts.time_format
  }

  live reminder: Text? = if saved is some(:distant_time(moment)) {
    prompts.distant_time(inquiry.flight, moment)
  } else {
    none
  }

  fn submit() {
    @shows_problem = true
    if @answer is some(answer) and @problem is none { on.answer(answer) }
  }

  <QuestionSheet
    inquiry={inquiry}
    reminder={@reminder}
    problem={if @shows_problem { @problem } else { none }}
    previous={previous}
    on.submit={submit()}
    on.revisit={on.revisit(value)}
  >
    <TimeField
      typed={edit @typed}
      is_wrong={@shows_problem and @problem is not none}
      on.typing={@shows_problem = false}
    >
      if @needs_day {
        {prompts.day_in_doubt}
      } else if @moment is some(moment) {
        {prompts.comparison(inquiry, question, moment)}
      }
    </TimeField>
    if @answer is some(answer) and inquiry.other_reading(answer) is some(other) {
      <DayOffer time={other} flight={inquiry.flight} on.choose={on.answer(other)}/>
      if @needs_day {
        <DayOffer time={answer} flight={inquiry.flight} on.choose={on.answer(answer)}/>
      }
    }
    view other_buttons() {
      if question.allows(:unknown) {
        <button type="button" on.click={on.answer(:unknown)}>"Time not known"</button>
      }
    }
  </QuestionSheet>
}

// The browser's own time field may ask for AM or PM, and four digits are quicker to type.
view TimeField(edit typed: Text, is_wrong: Bool, on.typing, children: view()) {
  <div class="time-field">
    <label>
      "Time, 24-hour"
      <input
        class="time"
        inputmode="numeric"
        autocomplete="off"
        placeholder="HHMM"
        autofocus
        aria-describedby="question background"
        aria-invalid={is_wrong}
        value={edit @typed}
        on.input={on.typing()}
      />
    </label>
    <output>children()</output>
  </div>
}

view DayOffer(time: Answer, flight: Flight, on.choose) {
  moment = days.moment_of(time, flight) else panic("only a time has a day")

  <button type="button" class="link" on.click={on.choose()}>
    {times.day_offer(moment, flight)}
  </button>
}
