// A plan is refused if its folds are lopsided, and is otherwise left as it was dealt.

import folds { Imbalance, Options, Plan }
import ./model
import ./records { day, instants, stations }
import ./seeded { split_periods, split_points }

const no_limit = F64.infinity()

// This doesn't reach from one station to the next.
const buffer = 10.0

fn test_sizes<D>(plan: Plan<D>) -> List<Int> { plan.folds.map(fold => fold.test.size).sorted() }

fn split_year(seed: Int, options: Options<Duration>) -> Plan<Duration> {
  split_periods(instants(365, day), 72h, seed, Options { ..options, block_size: day * 90 })
}

test "by default, a fold may test exactly three times as many as another" (seed: Int) {
  expect test_sizes(split_points(stations([30, 30, 30, 30, 10]), buffer, seed))
    == [10, 30, 30, 30, 30]
}

test "one record more is refused, with the limit and every fold's counts" (seed: Int) {
  expect split_points(stations([31, 30, 30, 30, 10]), buffer, seed) fails :uneven_folds(imbalance)
    and imbalance.limit == 3.0
    and imbalance.folds.map(fold => (fold.test, fold.training, fold.withheld)).sorted()
      == [(10, 121, 0), (30, 101, 0), (30, 101, 0), (30, 101, 0), (31, 100, 0)]
}

test "a higher limit, or none, lets the plan through" (seed: Int) {
  for max_fold_ratio in [3.5, F64.max_value(), no_limit] {
    plan = split_points(stations([31, 30, 30, 30, 10]), buffer, seed, Options { max_fold_ratio })
    expect test_sizes(plan) == [10, 30, 30, 30, 31]
  }
}

test "too little training data, and too few blocks, are reported first" (seed: Int) {
  (points, options) = (stations([31, 30, 30, 30, 10]), Options<F64> { min_training: 101 })
  expect split_points(points, buffer, seed, options) fails :too_little_training(_)
  expect split_points(stations([31, 30, 30, 10]), buffer, seed) fails :too_few_blocks(_)
}

test "a limit of 1 asks for equal folds" (seed: Int) {
  equal = Options<F64> { max_fold_ratio: 1.0 }
  expect test_sizes(split_points(stations([1; 10]), buffer, seed, equal)) == [2, 2, 2, 2, 2]
  expect split_points(stations([1; 11]), buffer, seed, equal) fails :uneven_folds(imbalance)
    and imbalance.folds.map(fold => fold.test).sorted() == [2, 2, 2, 2, 3]
}

test "folds that are exactly at a limit are allowed, even if a float can't hold it" {
  (largest, smallest, limit) = each((63, 45, 1.4), (115, 50, 2.3), (4, 3, 4.0 / 3.0))
  options = Options<F64> { fold_count: 2, max_fold_ratio: limit }
  expect test_sizes(split_points(stations([largest, smallest]), buffer, 1, options))
    == [smallest, largest]

  just_under = Options { ..options, max_fold_ratio: limit.nextafter(0.0) }
  expect split_points(stations([largest, smallest]), buffer, 1, just_under) fails :uneven_folds(_)
}

test "a year in 90-day blocks is refused just when a fold would test fewer than 30" {
  var refused = 0
  for seed in 0..200 {
    dealt = split_year(seed, Options { max_fold_ratio: no_limit })
    if dealt.folds.any(fold => fold.test.size < 30) {
      expect split_year(seed, Options {}) fails :uneven_folds(imbalance)
        and imbalance == Imbalance { limit: 3.0, folds: model.counts_of(dealt) }
      refused += 1
    } else {
      expect split_year(seed, Options {}) == dealt
    }
  }

  expect refused == 117
}
