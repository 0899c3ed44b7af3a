test "a point at exactly the buffer's distance is near" {
  expect point(0, 0, 0).is_near(point(2, -3, 6), 7)
  expect not point(0, 0, 0).is_near(point(2, -3, 6), 6)
}

test "the whole of a span counts" {
  expect interval(0, 100).is_near(interval(40, 41), 0)
  expect interval(0, 100).is_near(interval(105, 900), 5)
  expect not interval(105, 900).is_near(interval(0, 100), 4)
}

test "opposite corners of the lattice don't overflow" {
  low = point(-max_tick, -max_tick, -max_tick)
  high = point(max_tick, max_tick, max_tick)
  expect low.is_near(high, Int.max_value())
  expect not low.is_near(high, 2 * max_tick)
}
