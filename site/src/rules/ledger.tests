test "minutes are handed out from the pushback backward" {
  var ledger = Ledger(30)
  ledger.charge(:pushback, :lateness, after: 26, cause: :no_tug)
  ledger.rewind(5)
  ledger.charge(:boarding, :overrun, after: 11, cause: none)

  expect ledger.losses.map(loss => (loss.from, loss.to)) == [(26, 30), (11, 21)]
  expect (ledger.assigned(), ledger.unexplained(), ledger.untraced) == (4, 26, 16)
  expect ledger.lost_in(:boarding) == 10
}

test "a job can't be charged more than is left, or less than nothing" {
  var ledger = Ledger(10)
  ledger.charge(:pushback, :lateness, after: 12, cause: :no_tug)
  expect ledger.losses.is_empty()

  ledger.charge(:bags, :overrun, after: -40, cause: :belt_loader)
  expect (ledger.assigned(), ledger.unexplained()) == (10, 0)
}
