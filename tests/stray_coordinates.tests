// A coordinate can't be so large that rounding would widen the buffer for every point.

import folds { Options, Point }
import random

fn grid_and(stray: Point) -> List<Point> {
  List.filled_by(10_000, i => Point { x: F64(i / 100), y: F64(i % 100) }) + [stray]
}

test "one stray coordinate is refused by its record, with no random numbers used" {
  var rng = random.new(1), unused = random.new(1)
  stray = each(Point { x: 1e14 }, Point { x: -3.4e38 }, Point { x: 0.0, y: 2e12 })
  expect folds.split_points(grid_and(stray), 1.0, edit rng) fails refusal
    and "{refusal}" == "record 10000 has a coordinate that's too large for this buffer"
  expect rng.next() == unused.next()
}

test "bad tries are reported first, and a buffer of 0 has no limit" {
  var rng = random.new(1)
  points = grid_and(Point { x: 1e14 })
  expect folds.split_points(points, 1.0, edit rng, Options { tries: 0 }) fails :bad_tries
  expect folds.split_points(points, 0.0, edit rng) succeeds
}

test "at exactly the limit, only a grid's true neighbors are withheld" {
  var rng = random.new(each(0..5))
  for fold in folds.split_points(grid_and(Point { x: 1e12 }), 1.0, edit rng).folds {
    tested = Set.of(fold.test.filter(i => i < 10_000).map(i => (i / 100, i % 100)))
    expect fold.withheld == List.filled_by(10_000, i => i).filter(i => {
      (x, y) = (i / 100, i % 100)
      not tested.has((x, y))
        and [(x - 1, y), (x + 1, y), (x, y - 1), (x, y + 1)].any(next => tested.has(next))
    })
  }
}
