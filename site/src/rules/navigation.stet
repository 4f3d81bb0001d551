// The questions that a form's buttons lead to, apart from the next one.
import ./answers { Answers }
import ./inquiry { Inquiry }
import ./plan
import ./questions { Question }

// Until a stop has an answer, Back returns to the question whose button led to it.
pub fn question_before(question: Question, inquiry: Inquiry, answers: Answers) -> Question? {
  if question is :stopped_for(job) and answers.get(question) is none { return :why_slow(job) }
  inquiry.steps.last()?.question
}

// A job has one stop at most.
pub fn offered_stop(question: Question, inquiry: Inquiry) -> Question? {
  :why_slow(job) = question else return none
  stop = Question.stopped_for(job)
  if inquiry.answer_to(stop) == :nothing { stop } else { inquiry.stop_question() }
}

// A gap often means that a second job was late too, and the waiter shouldn't pay for that.
pub fn offered_other_wait(inquiry: Inquiry) -> Question? {
  :handover(_, waiter, _) = inquiry.stage else return none
  if plan.can_wait_for(waiter).size > 1 { :waited_for(waiter) } else { none }
}
