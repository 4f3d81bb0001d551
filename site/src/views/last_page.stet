// The finished statement and the line of delay codes, ready to copy.
import icons { Icon }
import widgets/toasts
import ../rules/inquiry { Inquiry }
import ../rules/remarks { Remarks }
import ../words/log_line
import ../words/notices
import ../words/phrases { minutes }
import ../words/prompts
import ../words/statement

pub view LastPage(report: Inquiry, remarks: Remarks, on.remarks: Remarks, on.back) {
  live text = statement.write(report, remarks.for_statement(report))

  fn keep_remarks() {
    on.remarks(Remarks.about(report, remarks.text))

    // The button that has the focus is about to go.
    Window.focus("remarks")
  }

  <section class="sheet">
    <p class="caption">"Last page"</p>
    <div class="sheet-body">
      <div class="row">
        <h2 id="question" tabindex="-1" autofocus>{prompts.heading(report)}</h2>
        <Stamp unexplained={report.ledger.unexplained()}/>
      </div>
      <div class="statement">
        for i, line in @text.lines() key i { <p>{line}</p> }
      </div>
      <label class="screen-only">
        "Remarks (optional)"
        <textarea
          id="remarks"
          rows="1"
          value={remarks.text}
          on.input={on.remarks(Remarks.about(report, value))}
        ></textarea>
      </label>
      if remarks.are_set_aside(report) {
        <div class="set-aside row screen-only" role="status">
          <p>{notices.about_remarks(remarks.missing_jobs(report))}</p>
          <button on.click={keep_remarks()}>"Keep these remarks"</button>
        </div>
      }
      <div class="row screen-only">
        <button class="primary" on.click={copy_statement(@text)}>
          <Icon name={icons.clipboard_copy}/>"Copy statement"
        </button>
        <button on.click={Window.print()}><Icon name={icons.printer}/>"Print"</button>
        <button class="ghost end" on.click={on.back()}>"Back"</button>
      </div>
      <DelayCodes line={log_line.write(report.flight, report.ledger)}/>
    </div>
  </section>
}

view Stamp(unexplained: Int) {
  <p class="stamp end" class.complete={unexplained == 0}>
    if unexplained == 0 { "Every minute assigned" } else { "{minutes(unexplained)} unexplained" }
  </p>
}

view DelayCodes(line: Str) {
  <section class="delay-codes" aria-labelledby="delay-codes">
    <h3 id="delay-codes">"Delay codes"</h3>
    <div class="row">
      <p class="log-line">{line}</p>
      <button class="screen-only" on.click={copy_codes(line)}>
        <Icon name={icons.clipboard_copy}/>"Copy codes"
      </button>
    </div>
  </section>
}

// Each button has its own action, so that one isn't skipped while the browser is still deciding
// whether to allow the other's copy.
action copy_statement(text: Text) {
  skip if running

  await copy_and_report(text, "statement")
}

action copy_codes(line: Text) {
  skip if running

  await copy_and_report(line, "line of codes")
}

fn copy_and_report(text: Str, noun: Str) {
  if await Clipboard.write(text) {
    toasts.show("The {noun} is copied.", kind: :success)
  } else {
    toasts.show(
      "This browser wouldn't copy it. Select the {noun} and copy it by hand.",
      kind: :error,
    )
  }
}
