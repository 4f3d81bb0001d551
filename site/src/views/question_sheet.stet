// What every question has around its field or its choices.
import ../rules/inquiry { Inquiry }
import ../rules/questions { Question }
import ../words/phrases { minutes }
import ../words/prompts

// A reminder says why the question is being asked again, and `previous` is where Back leads.
pub view QuestionSheet(
  inquiry: Inquiry,
  reminder: Text?,
  problem: Text?,
  previous: Question?,
  children: view(),
  other_buttons: view(),
  on.submit,
  on.revisit: Question,
) {
  <form class="sheet" on.submit={on.submit()}>
    <p class="caption">"Question {inquiry.steps.size + 1}"</p>
    <div class="sheet-body">
      <h2 id="question">{prompts.heading(inquiry)}</h2>
      <p id="background">
        {prompts.background(inquiry)}
        if inquiry.at_stake() > 0 {
          " " <mark>"This accounts for {minutes(inquiry.at_stake())}."</mark>
        }
        if reminder is some(text) { " " <b>{text}</b> }
      </p>
      children()
      if problem is some(text) { <p class="problem" role="alert">{text}</p> }
      <div class="row">
        <button class="primary">"Continue"</button>
        other_buttons()
        if previous is some(question) {
          <button type="button" class="ghost end" on.click={on.revisit(question)}>"Back"</button>
        }
      </div>
    </div>
  </form>
}
