import ./ledger { Ledger, Stop }

test "a divided overrun has one figure, and the stop's goes to what was awaited" {
  var account = Ledger(50)
  account.divide(:bags, 20, -15, Stop { awaited: :loaders, from: 9, to: 44 })
  account.add_loss(:loaders, :lateness, after: account.due, cause: none)
  expect of(account.losses).map(charge => (charge.owner(), charge.minutes))
    == [(:bags, 10), (:loaders, 35), (:loaders, 5)]
}
