test "minutes are handed out from the pushback backward" {
  var ledger = Ledger(30)
  ledger.add_loss(:pushback, :lateness, after: 26, cause: :no_tug)
  ledger.rewind(5)
  ledger.add_loss(:boarding, :overrun, after: 11, cause: none)

  expect ledger.losses.map(loss => (loss.from, loss.to)) == [(26, 30), (11, 21)]
  expect (ledger.assigned(), ledger.unexplained(), ledger.untraced) == (4, 26, 16)
  expect ledger.lost_in(:boarding) == 10
}

test "a job can't be charged more than is left, or less than nothing" {
  var ledger = Ledger(10)
  ledger.add_loss(:pushback, :lateness, after: 12, cause: :no_tug)
  expect ledger.losses.is_empty()

  ledger.add_loss(:bags, :overrun, after: -40, cause: :belt_loader)
  expect (ledger.assigned(), ledger.unexplained()) == (10, 0)
}

fn pieces(ledger: Ledger) -> List<(Fault, Int, Int)> {
  ledger.losses.map(loss => (loss.fault, loss.from, loss.to))
}

test "an overrun can lie on both sides of a stop, and one cause explains both" {
  var ledger = Ledger(45)
  ledger.divide(:boarding, 20, -20, Stop { awaited: :crew, from: 4, to: 39 })
  expect pieces(ledger) == [(:overrun, 39, 45), (:stop(:crew), 4, 39), (:overrun, 0, 4)]
  expect (ledger.due, ledger.unexplained()) == (-20, 45)

  ledger.explain(:boarding, :overrun, :cabin_bags)
  expect (ledger.assigned(), ledger.unexplained_in(:boarding, :stop(:crew))) == (10, 35)
}

test "time made up comes off the end of a stop, and slack off its beginning" {
  var ledger = Ledger(12)
  ledger.divide(:bags, 20, -23, Stop { awaited: :loaders, from: -18, to: 2 })
  expect pieces(ledger) == [(:stop(:loaders), -15, -3)]
}
