// Which of two tries is better.

import ./counting { Counts, fold_ratio, largest_over_smallest, lowest }
import ./refusal { Refusal }

// An acceptable try is one that a single split would return. It has the counts of every fold.
pub type Outcome = acceptable(List<Counts>) | refused(Refusal)

// Whether good input could end like this.
pub spec fn is_possible(outcome: Outcome) -> Bool {
  match outcome {
    :acceptable(folds) => all_test_something(folds)
    :refused(:uneven_folds(imbalance)) => all_test_something(imbalance.folds)
    :refused(:too_little_training(shortage)) => all_test_something(shortage.folds)
    :refused(refusal) => refusal is :too_few_blocks(_)
  }
}

spec fn all_test_something(folds: [Counts]) -> Bool {
  not folds.is_empty() and every fold in folds { fold.test > 0 }
}

// Whether `one` should be chosen over `other`, even if it came later.
pub spec fn beats(one: Outcome, other: Outcome) -> Bool {
  match (one, other) {
    (:acceptable(a), :acceptable(b)) => {
      saved = b.sum(fold => fold.withheld) - a.sum(fold => fold.withheld)
      saved > 0 or (saved == 0 and largest_over_smallest(a) < largest_over_smallest(b))
    }
    (:acceptable(_), :refused(_)) => true
    (:refused(_), :acceptable(_)) => false
    (:refused(a), :refused(b)) => is_closer(a, b)
  }
}

spec fn is_closer(one: Refusal, other: Refusal) -> Bool {
  match (one, other) {
    (:uneven_folds(a), :uneven_folds(b)) =>
      largest_over_smallest(a.folds) < largest_over_smallest(b.folds)
    (:uneven_folds(_), _) => true
    (:too_little_training(a), :too_little_training(b)) => least_kept(a.folds) > least_kept(b.folds)
    (:too_little_training(_), :too_few_blocks(_)) => true
    (:too_few_blocks(a), :too_few_blocks(b)) => a.blocks > b.blocks
    else => false
  }
}

spec fn least_kept(folds: [Counts]) -> Int { lowest(folds.map(fold => fold.training)) else 0 }

pub fn Outcome.is_better_than(self, other: Outcome) -> Bool {
  proved require is_possible(self), is_possible(other)

  claim result == beats(self, other)

  @rank() < other.rank()
}

// This is why a new try only has to be compared with the best so far.
pub proof fn beats_the_rest(new: Outcome, best: Outcome, other: Outcome) {
  require is_possible(new), is_possible(best), is_possible(other)

  claim not beats(new, new)
  claim if beats(new, best) and not beats(other, best) {
    beats(new, other) and not beats(other, new)
  }
}

// The kind of outcome counts first, then a number of records or blocks, and then the folds' ratio.
fn Outcome.rank(self) -> (Int, i128, F64) {
  proved require is_possible(self)

  claim never panics

  match self {
    :acceptable(folds) => (0, folds.sum(fold => i128(fold.withheld)), fold_ratio(folds))
    :refused(:uneven_folds(imbalance)) => (1, 0, fold_ratio(imbalance.folds))
    :refused(:too_little_training(shortage)) => {
      kept = shortage.folds.map(fold => fold.training).min() else panic("a fold is short")
      (2, -i128(kept), 0.0)
    }
    :refused(:too_few_blocks(few)) => (3, -i128(few.blocks), 0.0)
    :refused(_) => panic("bad input is refused before any try")
  }
}
