// One step of the form, which asks for either a time or a choice.
import ../rules/answers { Answers }
import ../rules/inquiry { Inquiry }
import ../rules/navigation
import ../rules/questions { Answer, Question }
import ./choice_form { ChoiceForm }
import ./time_form { TimeForm }

pub view QuestionForm(
  inquiry: Inquiry,
  question: Question,
  answers: Answers,
  on.answer: Answer,
  on.revisit: Question,
) {
  live previous = navigation.question_before(question, inquiry, answers)

  if question.asks_for_time() {
    <TimeForm
      inquiry={inquiry}
      question={question}
      saved={answers.get(question)}
      previous={@previous}
      on.answer={on.answer(value)}
      on.revisit={on.revisit(value)}
    />
  } else {
    <ChoiceForm
      inquiry={inquiry}
      question={question}
      answers={answers}
      previous={@previous}
      on.answer={on.answer(value)}
      on.revisit={on.revisit(value)}
    />
  }
}
