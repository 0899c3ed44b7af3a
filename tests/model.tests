// The spec's rules, checked the slow and obvious way, with none of the package's own code.

import folds

// `is_near` says whether two records, given by position, are within the buffer of each other.
pub fn check_plan(
  made: [folds.Fold],
  cost: folds.Cost,
  count: Size,
  is_near: fn(Int, Int) -> Bool,
) {
  all = List.filled_by(count, i => i)
  expect made.flat_map(fold => fold.test).sorted() == all
  for fold in made {
    expect not fold.test.is_empty() and fold.test.is_sorted() and not fold.training.is_empty()
    others = all.filter(i => not fold.test.has(i))
    expect fold.withheld == others.filter(i => fold.test.any(j => is_near(i, j)))
    expect fold.training == others.filter(i => not fold.test.any(j => is_near(i, j)))
  }

  expect cost.withheld == made.sum(fold => fold.withheld.size)
  expect cost.withheld + cost.training == count * (made.size - 1)
}

// A shortage has to be real, and its counts have to add up.
pub fn check_shortage(shortage: folds.Shortage, count: Size) {
  expect shortage.folds.any(fold => fold.training < shortage.needed)
  expect shortage.folds.sum(fold => fold.test) == count
  expect shortage.folds.all(fold => fold.test + fold.training + fold.withheld == count)
}
