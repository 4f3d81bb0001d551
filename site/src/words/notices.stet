// What the page says when a correction sets something aside, or brings it back.
import ../rules/inquiry { Inquiry }
import ../rules/plan { Job }
import ../rules/questions { Question }

// Says what a new answer did to the others, if it did anything.
pub fn about_answers(before: Inquiry, after: Inquiry, changed: Question) -> Text? {
  removed = before.steps.count(step => after.answer_to(step.question) is none)
  reused =
    after.steps.count(step => step.question != changed and before.answer_to(step.question) is none)

  var sentences = List<Text>()
  if removed > 0 {
    sentences.push(
      "Set aside {removed.with_noun("later answer", "later answers")}. Any that apply again will come back."
    )
  }

  if reused > 0 {
    sentences.push("Brought back {reused.with_noun("answer", "answers")} that you gave earlier.")
  }

  if sentences.is_empty() { none } else { sentences.join(" ") }
}

// Says why the remarks are set aside. A job that was awaited at a start and a stop is named once.
pub fn about_remarks(missing: [Job]) -> Text {
  jobs = Set.of(missing).map(job => job.noun).join(" or ")
  "These remarks are left out of the statement, because the report no longer includes {jobs}."
}
