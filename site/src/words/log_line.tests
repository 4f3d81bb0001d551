import ../rules/causes { Cause }
import ../rules/examples { Walk, lisbon }
import ../rules/plan { Job }
import ../views/cause_table { Line, lines }

// The line for a delay in which these minutes were lost, the latest first.
fn line_for(losses: [(Cause?, Int)], untraced: Int = 0) -> Text {
  var account = Ledger(losses.sum(loss => loss.1) + untraced)
  for (cause, minutes) in losses {
    account.add_loss(:boarding, :overrun, after: account.untraced - minutes, cause)
  }

  write(lisbon, account)
}

test "the code with the most minutes comes first, and X1 is like any other" {
  expect line_for([(:no_tug, 4), (:other, 3), (:defect, 1), (:other, 2)])
    == "TN 412, 10 min late: X1 5, R7 4, T2 1. Unexplained 0."
}

test "ties go by the code, and not by its place in the form's list or in the chain" {
  expect line_for([(:no_tug, 5), (:late_connection, 5), (:security, 5), (:late_from_origin, 5)])
    == "TN 412, 20 min late: A5 5, I1 5, I4 5, R7 5. Unexplained 0."
}

test "minutes with no cause and minutes that weren't traced are both unexplained" {
  expect line_for([(none, 7), (:no_tug, 1)], untraced: 12)
    == "TN 412, 20 min late: R7 1. Unexplained 19."
  expect line_for([(none, 7)]) == "TN 412, 7 min late: no codes. Unexplained 7."
  expect line_for([], untraced: 30) == "TN 412, 30 min late: no codes. Unexplained 30."
}

test "the minutes of a fifth and sixth code go neither to X1 nor to the unexplained" {
  expect line_for([
    (:no_tug, 1), (:other, 9), (:cabin_bags, 2), (none, 5), (:deep_clean, 8), (:defect, 7),
    (:sorter, 6),
  ]) == "TN 412, 38 min late: X1 9, C2 8, T2 7, R6 6. Other codes 3. Unexplained 5."
}

test "a code's minutes are added up before the four are chosen, and a tie for fourth goes by code" {
  expect line_for([
    (:no_tug, 2), (:cabin_bags, 3), (:deep_clean, 3), (:defect, 3), (:security, 3), (:no_tug, 2),
  ]) == "TN 412, 16 min late: R7 4, A5 3, C2 3, P2 3. Other codes 3. Unexplained 0."
}

// What the coordinator did by hand: add up each code's rows, and pick the largest four times over.
fn by_hand(rows: [Line]) -> Text {
  var totals = Map<Text, Int>(), picked = List<Text>()
  for row in rows { totals.get_or_insert(row.code, 0) += row.minutes }
  unexplained = totals.swap_remove("–") else 0
  for _ in 0..4 {
    most = totals.values().max() else break
    code = totals.keys().filter(it => totals.get(it) == most).min() else never
    picked.push("{code} {most}")
    _ = totals.swap_remove(code)
  }

  list = if picked.is_empty() { "no codes" } else { picked.join(", ") }
  others = if totals.is_empty() { "" } else { "Other codes {totals.values().sum()}. " }
  "TN 412, {rows.sum(row => row.minutes)} min late: {list}. {others}Unexplained {unexplained}."
}

test "the line of codes is what the table gives, worked out by hand" (walk: Walk) {
  for report in walk.reports() {
    expect write(report.flight, report.ledger) == by_hand(lines(report.ledger))
  }
}

type Few = Int where 1 <= it <= 4

// Few ways through the form have five codes, or a tie.
test "the line of codes follows the table when it has many small rows" (
  losses: List<(Job, Cause?, Few)>,
) {
  var account = Ledger(losses.sum(loss => loss.2) + 1)
  for (job, cause, minutes) in losses {
    account.add_loss(job, :lateness, after: account.untraced - minutes, cause)
  }

  expect write(lisbon, account) == by_hand(lines(account))
}
