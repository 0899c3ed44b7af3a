import ./extent { interval, point }

test "neighbors of a test record are withheld, and the rest are trained on" {
  extents = List.filled_by(7, i => point(10 * i, 0, 0))
  fold = build_fold(extents, [0, 0, 0, 1, 2, 2, 2], 1, Reach { buffer: 10 })
  expect fold == Fold { test: [3], training: [0, 1, 5, 6], withheld: [2, 4] }
}

test "a long span is withheld if any part of it is near" {
  extents = [interval(1000, 1001), interval(0, 995), interval(0, 994), interval(-9000, 9000)]
  fold = build_fold(extents, [0, 1, 1, 1], 0, Reach { buffer: 5 })
  expect fold == Fold { test: [0], training: [2], withheld: [1, 3] }
}
