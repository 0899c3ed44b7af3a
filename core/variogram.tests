fn station(x: Int, count: Size) -> Group {
  var readings = List.filled(count, Reading { place: [x, x, 0, 0], value: 0.0 })
  Group.new(edit readings)
}

test "a batch that stands for others is worth one pair, however many it has" {
  (one, other) = (station(0, 10), station(1, 10))
  expect Batch.between(one, other).tally.worth() == 100.0
  expect Batch.between(one, other).weighted(100.0).tally.worth().is_near(1.0, 0.02)
}

test "a few heavy pairs make a tally worth little" {
  (one, other) = (station(0, 1), station(1, 1))
  var tally = Tally {}
  for _ in 0..100 { tally.add(Batch.between(one, other).weighted(5.0).tally) }
  expect tally.worth() == 100.0
  tally.add(Batch.between(one, other).weighted(500.0).tally)
  expect tally.measured_pairs == 101.0 and tally.worth() < 4.0
}
