// One step of the form.
import ../rules/answers { Answers }
import ../rules/clock
import ../rules/days
import ../rules/flight { Flight }
import ../rules/inquiry { Inquiry }
import ../rules/plan
import ../rules/questions { Answer, Question }
import ../words/phrases { minutes }
import ../words/prompts
import ../words/times

pub view QuestionForm(
  inquiry: Inquiry,
  question: Question,
  answers: Answers,
  on.answer: Answer,
  on.revisit: Question,
) {
  // What was answered before, if anything.
  live kept = answers.get(question)

  var typed = if @kept is some(:time(time) | :early_time(time)) { clock.show(time) } else { "" }
  var chosen = @kept

  // A kept time that no longer fits is explained at once, and a new one only when it's sent.
  var shows_problem = @kept is some(:time(_) | :early_time(_))

  live answer: Answer? = if not question.asks_for_time() {
    @chosen
  } else if @typed.is_blank() and @kept == :unknown {
    @kept
  } else {
    clock.parse(@typed).map(time => days.read_typed(time, @kept))
  }

  // A time that's saved already has its day.
  live needs_day = @answer is some(answer)
    and answer != @kept
    and days.moment_of(answer, inquiry.flight) is some(moment)
    and inquiry.doubts_day(question, moment)

  live problem: Text? = if @needs_day {
    prompts.day_needed
  } else {
    problem_with(@answer, question, inquiry)
  }

  fn submit() {
    @shows_problem = true
    if @answer is some(answer) and @problem is none { on.answer(answer) }
  }

  <form class="sheet" on.submit={submit()}>
    <p class="caption">"Question {inquiry.steps.size + 1}"</p>
    <div class="sheet-body">
      <h2 id="question">{prompts.heading(inquiry)}</h2>
      <p id="background">
        {prompts.background(inquiry)}
        if inquiry.at_stake() > 0 {
          " " <mark>"This accounts for {minutes(inquiry.at_stake())}."</mark>
        }
        if @chosen == @kept and answers.is_outgrown(question, inquiry.at_stake()) {
          " " <b>{prompts.outgrown_cause(answers.given_for(question))}</b>
        }
        if @kept is some(:distant_time(moment)) {
          " " <b>{prompts.distant_time(inquiry.flight, moment)}</b>
        }
      </p>
      if question.asks_for_time() {
        <TimeField
          typed={edit @typed}
          is_wrong={@shows_problem and @problem is not none}
          on.typing={@shows_problem = false}
        >
          if @needs_day {
            {prompts.day_in_doubt}
          } else if @answer is some(answer)
              and days.moment_of(answer, inquiry.flight) is some(moment) {
            {prompts.comparison(inquiry, question, moment)}
          }
        </TimeField>
        if @answer is some(answer) and inquiry.other_reading(answer) is some(other) {
          <DayOffer time={other} flight={inquiry.flight} on.choose={on.answer(other)}/>
          if @needs_day {
            <DayOffer time={answer} flight={inquiry.flight} on.choose={on.answer(answer)}/>
          }
        }
      } else {
        <Choices question={question} chosen={edit @chosen}/>
      }
      // A gap often means that a second job was late too, and the waiter shouldn't pay for that.
      if inquiry.stage is :handover(_, waiter, _) and plan.can_wait_for(waiter).size > 1 {
        <button type="button" class="link" on.click={on.revisit(:waited_for(waiter))}>
          "It was still waiting for another job"
        </button>
      }
      if offered_stop(question, inquiry) is some(stop) {
        <button type="button" class="link" on.click={on.revisit(stop)}>
          "It stopped to wait for something"
        </button>
      }
      if @shows_problem and @problem is some(problem) {
        <p class="problem" role="alert">{problem}</p>
      }
      <div class="row">
        <button class="primary">"Continue"</button>
        if question.asks_for_time() and question.allows(:unknown) {
          <button type="button" on.click={on.answer(:unknown)}>"Time not known"</button>
        }
        if question_before(question, inquiry, answers) is some(previous) {
          <button type="button" class="ghost end" on.click={on.revisit(previous)}>"Back"</button>
        }
      </div>
    </div>
  </form>
}

// A job has one stop at most.
fn offered_stop(question: Question, inquiry: Inquiry) -> Question? {
  :why_slow(job) = question else return none
  stop = Question.stopped_for(job)
  if inquiry.answer_to(stop) == :nothing { stop } else { inquiry.stop_question() }
}

// Until a stop has an answer, Back returns to the question whose button led to it.
fn question_before(question: Question, inquiry: Inquiry, answers: Answers) -> Question? {
  if question is :stopped_for(job) and answers.get(question) is none { return :why_slow(job) }
  inquiry.steps.last()?.question
}

fn problem_with(answer: Answer?, question: Question, inquiry: Inquiry) -> Text? {
  if answer is some(given) { return inquiry.objection(given).map(prompts.objection_text) }
  if question.asks_for_time() { prompts.time_format } else { prompts.objection_text(:not_allowed) }
}

// The browser's own time field may ask for AM or PM, and four digits are quicker to type.
view TimeField(edit typed: Text, is_wrong: Bool, on.typing, children: view()) {
  <div class="time-field">
    <label>
      "Time, 24-hour"
      <input
        class="time"
        inputmode="numeric"
        autocomplete="off"
        placeholder="HHMM"
        autofocus
        aria-describedby="question background"
        aria-invalid={is_wrong}
        value={edit @typed}
        on.input={on.typing()}
      />
    </label>
    <output>children()</output>
  </div>
}

view DayOffer(time: Answer, flight: Flight, on.choose) {
  moment = days.moment_of(time, flight) else panic("only a time has a day")

  <button type="button" class="link" on.click={on.choose()}>
    {times.day_offer(moment, flight)}
  </button>
}

view Choices(question: Question, edit chosen: Answer?) {
  <div class="choices" role="radiogroup" aria-labelledby="question" aria-describedby="background">
    for i, choice in question.choices() key i {
      <label class="choice">
        <input
          type="radio"
          name="answer"
          aria-label={prompts.answer_text(question, choice)}
          autofocus={@chosen == choice or (@chosen is none and i == 0)}
          checked={@chosen == choice}
          on.change={@chosen = choice}
        />
        <span>{prompts.answer_text(question, choice)}</span>
        if choice is :cause(cause) {
          <span class="code category-{cause.category.name}">{cause.code}</span>
        }
      </label>
    }
  </div>
}
