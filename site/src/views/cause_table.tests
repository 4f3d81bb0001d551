import ../rules/examples { Walk }

test "the lines add up to the delay, and none hides another" (walk: Walk) {
  for report in walk.reports() {
    all = lines(report.ledger)
    expect all.sum(line => line.minutes) == walk.delay
    expect all.filter(line => line.category == "Unexplained").sum(line => line.minutes)
      == report.ledger.unexplained()
    expect Set.of(all.map(line => line.id)).size == all.size
  }
}
