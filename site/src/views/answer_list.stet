// The answers that are in the report, each of which can be changed.
import icons { Icon }
import ../rules/inquiry { Step }
import ../rules/questions { Question }
import ../words/phrases { capitalized, topic }
import ../words/prompts

pub view AnswerList(steps: [Step], current: Question?, on.revisit: Question) {
  <section class="sheet answers">
    <h2 class="caption">"Your answers · select one to change it"</h2>
    <ol>
      for step in steps {
        <li>
          <button
            class="plain"
            aria-current={if step.question == current { "step" }}
            on.click={on.revisit(step.question)}
          >
            <span class="muted">"{capitalized(topic(step.question))} "</span>
            <b>{prompts.answer_text(step.question, step.answer)}</b>
            <Icon name={icons.pencil}/>
          </button>
        </li>
      }
    </ol>
  </section>
}
