import ../rules/causes { Cause }
import ../rules/examples { Walk, lisbon }
import ../rules/plan { Job }
import ../words/log_line

test "the lines add up to the delay, and none hides another" (walk: Walk) {
  for report in walk.reports() {
    all = lines(report.ledger)
    expect all.sum(line => line.minutes) == walk.delay
    expect all.filter(line => line.category == "Unexplained").sum(line => line.minutes)
      == report.ledger.unexplained()
    expect Set.of(all.map(line => line.id)).size == all.size
  }
}

// What the coordinator did by hand: add up each code's rows, and pick the largest four times over.
fn by_hand(rows: [Line]) -> Text {
  var totals = Map<Text, Int>(), picked = List<Text>()
  for row in rows { totals.get_or_insert(row.code, 0) += row.minutes }
  unexplained = totals.swap_remove("–") else 0
  for _ in 0..4 {
    most = totals.values().max() else break
    code = totals.keys().filter(it => totals.get(it) == most).min() else never
    picked.push("{code} {most}")
    _ = totals.swap_remove(code)
  }

  list = if picked.is_empty() { "no codes" } else { picked.join(", ") }
  others = if totals.is_empty() { "" } else { "Other codes {totals.values().sum()}. " }
  "TN 412, {rows.sum(row => row.minutes)} min late: {list}. {others}Unexplained {unexplained}."
}

test "the line of codes is what the table gives, worked out by hand" (walk: Walk) {
  for report in walk.reports() {
    expect log_line.write(report.flight, report.ledger) == by_hand(lines(report.ledger))
  }
}

type Few = Int where 1 <= it <= 4

// Few ways through the form have five codes, or a tie.
test "the line of codes follows the table when it has many small rows" (
  losses: List<(Job, Cause?, Few)>,
) {
  var account = Ledger(losses.sum(loss => loss.2) + 1)
  for (job, cause, minutes) in losses {
    account.charge(job, :lateness, after: account.untraced - minutes, cause)
  }

  expect log_line.write(lisbon, account) == by_hand(lines(account))
}
