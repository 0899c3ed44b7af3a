// Times a split of a million records, and checks a sample of its plan the slow way.

import folds { Options, Point }
import random

pub const count = 1_000_000

pub fn check<D>(
  name: Str,
  split: fn() -> folds.Plan<D> fails folds.Refusal,
  is_near: fn(Int, Int) -> Bool,
) {
  started = Clock.monotonic()
  plan = split()
  took = Clock.monotonic() - started
  sizes = plan.folds.map(fold => fold.test.size)
  Console.print("{name}: {took}, folds of {sizes}, cost {plan.cost.share().to_fixed(3)}")

  for tried in plan.tries {
    if tried.outcome is :acceptable(counts) and counts.sum(c => c.withheld) < plan.cost.withheld {
      panic("{name}: a cheaper try was passed over")
    }
  }

  if sizes.sum() != count { panic("{name}: the folds don't test every record") }
  var rng = random.new(2)
  for fold in plan.folds {
    for i in rng.sample(fold.training, min(5, fold.training.size)) {
      if fold.test.any(j => is_near(i, j)) { panic("{name}: record {i} leaks") }
    }

    for i in rng.sample(fold.withheld, min(5, fold.withheld.size)) {
      if not fold.test.any(j => is_near(i, j)) {
        panic("{name}: record {i} is withheld for nothing")
      }
    }
  }
}

pub fn check_points(
  name: Str,
  points: [Point],
  buffer: F64,
  block_size: F64? = none,
  tries: Int = 1,
) {
  var rng = random.new(1)
  options = Options { min_training: 1, block_size, tries }
  check(
    name,
    () => folds.split_points(points, buffer, edit rng, options),
    (i, j) => {
      (a, b) = (points[i], points[j])
      (a.x - b.x).powi(2) + (a.y - b.y).powi(2) + (a.z - b.z).powi(2) <= buffer * buffer
    },
  )
}
