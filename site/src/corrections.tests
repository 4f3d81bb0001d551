// Corrects a report at random, and compares the page with a plain record of what it was told.
import test_tabs { BrowserTab, css }
import ./rules/clock
import ./rules/examples { lisbon, lisbon_steps }
import ./rules/flight { Flight }
import ./rules/inquiry { Inquiry }
import ./rules/plan { Job, Plan }
import ./rules/questions { Answer, Question }
import ./steps { asked, edit_flight, figures, open_answered, text_of }
import ./words/log_line
import ./words/prompts

with test_tabs

type Shift = Int where -8 <= it <= 8

type Move =
  | change(step: u8, pick: u8)
  | confirm(step: u8)
  | stop(pick: u8)
  | finish(pick: u8)
  | correct_flight(Shift, Plan)
  | edit_remarks(pick: u8)
  | keep_remarks(pick: u8)
  | reload

type Model {
  flight: Flight,
  // Each answer comes with the minutes that its question showed.
  told: Map<Question, (Answer, Int)> = Map(),
  remarks: Text = "",
  remarked_jobs: List<Job> = [],
}

// The report before each question, as far as the form should have got.
fn Model.reports(self) -> List<Inquiry> {
  var report = Inquiry(@flight), all = List<Inquiry>()
  loop {
    if report.stop_question() is some(stop) and @told.has(stop) {
      report = report.asking_about_stop()
    }

    all.push(report)
    (answer, minutes) = @told.get(report.question() else break) else break
    if report.objection(answer) is not none { break }
    if answer is :cause(_) and report.at_stake() > minutes { break }
    report = report.after(answer)
  }

  all
}

fn Model.report(self) -> Inquiry { @reports().last() else never }

fn Model.jobs(self) -> List<Job> {
  @report().steps.filter_map(step => if step.answer is :job(job) { some(job) } else { none })
}

fn Model.has_remarks_aside(self) -> Bool {
  @remarks != "" and @remarked_jobs.any(job => not @jobs().has(job))
}

fn Model.remark(edit self, tab: BrowserTab, text: Str) {
  if text == @remarks { return }
  tab.type("Remarks (optional)", text)
  @remarks = text
  @remarked_jobs = @jobs()
}

fn Model.give(edit self, tab: BrowserTab, at: Inquiry, answer: Answer) {
  question = at.question() else never
  @told[question] = (answer, at.at_stake())
  if answer == :unknown and question.asks_for_time() {
    tab.click("Time not known")
  } else {
    steps.answer(tab, [prompts.answer_text(question, answer)])
  }

  if tab.is_visible("Leave it as it was") { tab.click("Leave it as it was") }
  @check(tab)
}

fn Model.check(self, tab: BrowserTab) {
  report = @report()
  (delay, assigned) = (report.ledger.delay, report.ledger.assigned())
  expect asked(tab) == prompts.heading(report)
  expect figures(tab) == "{delay - assigned} unexplained + {assigned} assigned = {delay} min late"

  background = text_of(tab, "#background")
  if report.question() is some(open) and @told.get(open) is some((:cause(cause), minutes)) {
    expect tab.is_checked(cause.title)
    expect background.contains("You gave this cause for {minutes} minute")
  } else {
    expect not background.contains("this cause")
  }

  codes = if report.stage == :done { log_line.write(@flight, report.ledger) } else { "" }
  expect text_of(tab, ".log-line") == codes

  if report.stage == :done {
    shown = tab.texts(css(".statement p")).filter(line => line.starts_with("Remarks"))
    is_in = @remarks != "" and not @has_remarks_aside()
    expect shown.join("") == if is_in { "Remarks: {@remarks}" } else { "" }
    expect tab.value("Remarks (optional)") == @remarks
    expect tab.is_visible("Keep these remarks") == @has_remarks_aside()
  }
}

// An answer that the form accepts. A time is close to the untraced minutes, so the trail goes on.
fn invent(at: Inquiry, pick: u8) -> Answer {
  choices = (at.question() else never).choices()
  if not choices.is_empty() { return choices[Int(pick) % choices.size] }

  if at.stage is :stopping(_, earliest, _) | :resuming(_, _, _, earliest) {
    return if_accepted(at, earliest + Int(pick) % 12)
  }

  near = if at.stage == :departure { 40 } else { at.ledger.due + at.ledger.untraced }
  planned = match at.stage {
    :start(job) => at.flight.plan.duration(job)
    :finish(job, waiter) => at.flight.plan.lead(job, waiter)
    else => 0
  }

  if_accepted(at, near - planned - Int(pick) % 8)
}

fn if_accepted(at: Inquiry, moment: Int) -> Answer {
  time = Answer.time(clock.time_at(moment, at.flight.scheduled))
  if at.objection(time) is none { time } else { :unknown }
}

fn Model.reopen(self, tab: BrowserTab, step: u8) -> Inquiry {
  index = Int(step) % @report().steps.size
  tab.click(css(".answers li:nth-child({index + 1}) button"))
  @reports()[index]
}

// Answers the open questions, and stands by any cause that's asked for again.
fn Model.finish(edit self, tab: BrowserTab, pick: u8) {
  while @report().question() is some(open) {
    at = @report()
    kept = @told.get(open)?.0
    @give(tab, at, if kept is some(:cause(cause)) { :cause(cause) } else { invent(at, pick) })
  }
}

fn Model.make(edit self, tab: BrowserTab, move: Move) {
  match move {
    :change(step, pick) => {
      at = @reopen(tab, step)
      @give(tab, at, invent(at, pick))
    }
    :confirm(step) => {
      at = @reopen(tab, step)
      @give(tab, at, @report().steps[at.steps.size].answer)
    }
    :stop(pick) => if @reports().first_where(it => it.stop_question() is not none) is some(before) {
      if before != @report() { _ = @reopen(tab, u8(before.steps.size)) }
      tab.click(steps.stop)
      at = before.asking_about_stop()
      @give(tab, at, invent(at, pick))
      @finish(tab, pick)
    }
    :finish(pick) => @finish(tab, pick)
    :correct_flight(shift, kind) => {
      @flight = Flight { ..lisbon, scheduled: clock.time_at(shift, lisbon.scheduled), plan: kind }
      edit_flight(tab, [
        ("Scheduled departure", clock.show(@flight.scheduled)),
        ("Turnaround plan", "{kind.title}, {kind.turnaround()} minutes"),
      ])
    }
    :edit_remarks(pick) => {
      @finish(tab, pick)
      @remark(tab, if pick % 4 == 3 { "" } else { "Note {pick}" })
    }
    :keep_remarks(pick) => {
      @finish(tab, pick)
      if @has_remarks_aside() {
        tab.click("Keep these remarks")
        @remarked_jobs = @jobs()
      }
    }
    :reload => tab.reload()
  }

  @check(tab)
}

test "whatever is corrected, the report holds just what still fits" (moves: [Move; 8]) {
  set_time_limit(120s)
  var model = Model { flight: lisbon }
  for (question, answer) in lisbon_steps {
    model.told[question] = (answer, model.report().at_stake())
  }

  tab = open_answered(lisbon, lisbon_steps)
  model.remark(tab, "Cleaners were slow")
  for move in moves { model.make(tab, move) }
}
