// A question that's answered by picking a job or a cause.
import ../rules/answers { Answers }
import ../rules/inquiry { Inquiry, Objection }
import ../rules/navigation
import ../rules/questions { Answer, Question }
import ../words/prompts
import ./question_sheet { QuestionSheet }

pub view ChoiceForm(
  inquiry: Inquiry,
  question: Question,
  answers: Answers,
  previous: Question?,
  on.answer: Answer,
  on.revisit: Question,
) {
  var chosen = answers.get(question)
  var shows_problem = false

  live objection: Objection? = if @chosen is some(answer) {
    inquiry.objection(answer)
  } else {
    :not_allowed
  }

  // This is about the saved cause, so it goes once another is picked.
  live reminder: Text? = if @chosen == answers.get(question)
      and answers.is_outgrown(question, inquiry.at_stake()) {
    prompts.outgrown_cause(answers.minutes_shown_for(question))
  } else {
    none
  }

  fn submit() {
    @shows_problem = true
    if @chosen is some(answer) and @objection is none { on.answer(answer) }
  }

  <QuestionSheet
    inquiry={inquiry}
    reminder={@reminder}
    problem={if @shows_problem { @objection.map(prompts.objection_text) } else { none }}
    previous={previous}
    on.submit={submit()}
    on.revisit={on.revisit(value)}
  >
    <Choices question={question} chosen={edit @chosen}/>
    if navigation.offered_other_wait(inquiry) is some(wait) {
      <button type="button" class="link" on.click={on.revisit(wait)}>
        "It was still waiting for another job"
      </button>
    }
    if navigation.offered_stop(question, inquiry) is some(stop) {
      <button type="button" class="link" on.click={on.revisit(stop)}>
        "It stopped to wait for something"
      </button>
    }
  </QuestionSheet>
}

view Choices(question: Question, edit chosen: Answer?) {
  <div class="choices" role="radiogroup" aria-labelledby="question" aria-describedby="background">
    for i, choice in question.choices() key i {
      <label class="choice">
        <input
          type="radio"
          name="answer"
          aria-label={prompts.answer_text(question, choice)}
          autofocus={@chosen == choice or (@chosen is none and i == 0)}
          checked={@chosen == choice}
          on.change={@chosen = choice}
        />
        <span>{prompts.answer_text(question, choice)}</span>
        if choice is :cause(cause) {
          <span class="code category-{cause.category.name}">{cause.code}</span>
        }
      </label>
    }
  </div>
}
