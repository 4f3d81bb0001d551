import ./rules/filing

test "no sample shares its id, and so its answers, with another flight" {
  expect Set.of(all.map(sample => sample.flight.id)).size == all.size
  expect all.all(sample => sample.flight.id < filing.first_own_id)
}
