// What's saved for one flight, and how a draft from an earlier version of the page is taken over.
import json { Json }
import ./answers { Answers }
import ./chain
import ./flight { Flight }
import ./inquiry { Inquiry }
import ./questions { Answer, Question }
import ./remarks { Remarks }

pub data Draft {
  answers: Answers = Answers(),
  remarks: Remarks = Remarks {},
  // An upgrade can't see the draft's flight, so it leaves the rest of its work to `finish_upgrade`.
  is_half_upgraded: Bool = false,
}

pub Draft is Json {
  version = 2
  is_half_upgraded as "is_unmeasured"
  fn upgrade(take old: DraftV1) -> Draft {
    Draft {
      answers: Answers(by_question: old.answers),
      remarks: Remarks { text: old.remarks },
      is_half_upgraded: true,
    }
  }
}

data DraftV1 { answers: Map<Question, Answer> = Map(), remarks: Text = "" }
pub DraftV1 is Json

// Counts an old draft's causes and remarks as given for its report as it stood.
pub fn Draft.finish_upgrade(edit self, flight: Flight) {
  claim every asked: Question { @answers.get(asked) == old @answers.get(asked) }
  claim @remarks.text == old @remarks.text and not @is_half_upgraded
  claim old @is_half_upgraded or identical(self, old self)

  if not @is_half_upgraded { return }

  var report = Inquiry(flight)
  while report.question() is some(question) {
    answer = @answers.get(question) else break
    if report.objection(answer) is not none { break }
    @answers.record(question, answer, report.at_stake())
    report = (copy report).after(answer)

    // The old page refused this arrival, so the luggage's cause was set aside.
    if chain.luggage_missed_loading(report) { break }
  }

  @remarks = Remarks.about(report, @remarks.text)
  @is_half_upgraded = false
}
