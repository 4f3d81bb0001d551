import ../rules/examples { Walk, at, lisbon }
import ./statement

test "every path through the form can be put into words" (picks: [u8; 30]) {
  var inquiry = Inquiry(lisbon).after(at("02:00")), moment = 135
  for pick in picks {
    choices = (inquiry.question() else break).choices()
    expect heading(inquiry).ends_with("?") and background(inquiry).ends_with(".")

    // The times only go backward, so none of them is refused.
    moment -= Int(pick) % 12
    time = Answer.time(clock.time_at(moment, lisbon.scheduled))
    inquiry =
      inquiry.after(if choices.is_empty() { time } else { choices[Int(pick) % choices.size] })
  }

  // The minutes that the statement lists, with those that it couldn't trace, make up the delay.
  var listed = 0, previous = ""
  text = statement.write(inquiry, "")
  for word in text.words() {
    if previous == "cost" { listed += word.to_int() else never }
    previous = word
  }

  expect listed + inquiry.ledger.untraced == 135
}

test "the statement accounts for the whole delay, with overlaps and unknown times too" (
  walk: Walk,
) {
  for report in walk.reports() {
    if report.stage != :done {
      expect heading(report).ends_with("?") and background(report).ends_with(".")
      continue
    }

    var listed = 0, previous = ""
    for word in statement.write(report, "").words() {
      if previous is "cost" | "so" { listed += word.to_int() else never }
      previous = word
    }

    expect listed == walk.delay
  }
}
