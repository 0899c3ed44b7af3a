// A coordinate can't be so large that rounding would widen the buffer for every point.

import folds { Options, Point }
import random
import ./records { day, equator, grid, instants }
import ./seeded { split_periods, split_points, split_sites }

fn grid_and(stray: Point) -> List<Point> { grid(100, 1.0) + [stray] }

test "one stray coordinate is refused by its record, with no random numbers used" {
  var rng = random.new(1), unused = random.new(1)
  stray = each(Point { x: 1e14 }, Point { x: -3.4e38 }, Point { x: 0.0, y: 2e12 })
  expect folds.split_points(grid_and(stray), 1.0, edit rng) fails refusal
    and refusal == :coordinate_too_large(10_000)
    and "{refusal}" == "record 10000 has a coordinate that's too large for this buffer"
  expect rng.next() == unused.next()
}

test "bad tries are reported first, and a buffer of 0 has no limit" {
  points = grid_and(Point { x: 1e14 })
  expect split_points(points, 1.0, 1, Options { tries: 0 }) fails :bad_tries
  expect split_points(points, 0.0, 1) succeeds
}

test "at exactly the limit, only a grid's true neighbors are withheld" {
  for fold in split_points(grid_and(Point { x: 1e12 }), 1.0, each(0..5)).folds {
    tested = Set.of(fold.test.filter(i => i < 10_000).map(i => (i / 100, i % 100)))
    expect fold.withheld == List.filled_by(10_000, i => i).filter(i => {
      (x, y) = (i / 100, i % 100)
      not tested.has((x, y))
        and [(x - 1, y), (x + 1, y), (x, y - 1), (x, y + 1)].any(next => tested.has(next))
    })
  }
}

fn split_pair(far: F64, buffer: F64) -> folds.Plan<F64> {
  ends = [Point { x: 0.0 }, Point { x: 0.0, z: far }]
  split_points(ends, buffer, 1, Options { fold_count: 2 })
}

test "the limit itself is allowed, however it was rounded, and the next float isn't" {
  (buffer, limit) =
    each((1.0, 1e12), (3e-200, 3e-188), (4.1, 4.1e12), (1.0 / 13.0, 1.0 / 13.0 * 1e12))
  sign = each(1.0, -1.0)
  expect split_pair(sign * limit, buffer) succeeds
  expect split_pair(sign * F64.from_bits(limit.bits() + 1), buffer) fails :coordinate_too_large(1)
}

test "the first such record is named, after any other bad record" {
  points = [0.0, 1e13, 1e14].map(x => Point { x })
  expect split_points(points, 1.0, 1) fails :coordinate_too_large(1)
  expect split_points(points + [Point { x: F64.nan() }], 1.0, 1) fails :bad_coordinate(3)
  unknown = Point { x: 0.0, value: F64.nan() }
  expect split_points(points + [unknown], 1.0, 1) fails :bad_value(3)
}

test "sites, periods and a suggestion have no such limit" {
  expect split_sites(equator(10, 1.0), 1e-9, 1) succeeds
  expect split_periods(instants(10, day * 365), 1us, 1) succeeds
  expect folds.suggest_for_points(grid_and(Point { x: -3.4e38 })) succeeds
}
