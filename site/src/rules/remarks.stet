// The form can't tell which job a remark is about, so it belongs to all that were in the report.
import ./inquiry { Inquiry }
import ./plan { Job }

pub data Remarks { text: Text = "", jobs: List<Job> = [] }

pub fn Remarks.about(report: Inquiry, text: Str) -> Remarks {
  Remarks { text, jobs: jobs_in(report) }
}

pub fn Remarks.missing_jobs(self, report: Inquiry) -> List<Job> {
  present = jobs_in(report)
  @jobs.filter(job => not present.has(job))
}

pub fn Remarks.are_set_aside(self, report: Inquiry) -> Bool {
  not @text.is_blank() and not @missing_jobs(report).is_empty()
}

pub fn Remarks.for_statement(self, report: Inquiry) -> Text {
  if @are_set_aside(report) { "" } else { @text }
}

// This leaves out the pushback, which is in every report.
fn jobs_in(report: Inquiry) -> List<Job> {
  report.steps.filter_map(step => if step.answer is :job(job) { some(job) } else { none })
}

pub proof fn remarks_go_with_their_jobs(text: Str, written_for: Inquiry, report: Inquiry) {
  require not text.is_blank()

  spec has_them_all = every job: Job {
    if names(written_for, job) { names(report, job) }
  }

  claim Remarks.about(written_for, text).for_statement(report)
    == if has_them_all { text } else { "" }
}

spec fn names(report: Inquiry, job: Job) -> Bool {
  any step in report.steps { step.answer == :job(job) }
}
