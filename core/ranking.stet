// Which of two tries is better.

import ./refusal { Counts, Refusal }
import ./splitting { fold_ratio }

// An acceptable try is one that a single split would return. It has the counts of every fold.
pub type Outcome = acceptable(List<Counts>) | refused(Refusal)

pub fn Outcome.is_better_than(self, other: Outcome) -> Bool { @rank() < other.rank() }

// The kind of outcome counts first, then a number of records or blocks, and then the folds' ratio.
fn Outcome.rank(self) -> (Int, i128, F64) {
  match self {
    :acceptable(folds) => (0, folds.sum(fold => i128(fold.withheld)), fold_ratio(folds))
    :refused(:uneven_folds(imbalance)) => (1, 0, fold_ratio(imbalance.folds))
    :refused(:too_little_training(shortage)) => {
      kept = shortage.folds.map(fold => fold.training).min() else panic("a fold is short")
      (2, -i128(kept), 0.0)
    }
    :refused(:too_few_blocks(few)) => (3, -i128(few.blocks), 0.0)
    :refused(_) => panic("bad input is refused before any try")
  }
}
