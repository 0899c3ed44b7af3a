// The numbers that describe folds: their sizes, their cost, and how even they are.

import ./withholding { Fold }

// How many records one fold would have had of each kind.
pub data Counts { test: Int, training: Int, withheld: Int }

pub spec fn has_counts(reported: [Counts], folds: [Fold]) -> Bool {
  reported.size == folds.size and every f, counts in reported {
    counts.test == folds[f].test.size
      and counts.training == folds[f].training.size
      and counts.withheld == folds[f].withheld.size
  }
}

pub fn counts_of(folds: [Fold]) -> List<Counts> {
  folds.map(fold => Counts {
    test: fold.test.size,
    training: fold.training.size,
    withheld: fold.withheld.size,
  })
}

// What the buffers and any embargo cost, added up over the folds. Without them, both would have
// been trained on.
pub data Cost { withheld: Int, training: Int }

// The part of the training data that was given up, from 0 to 1.
pub fn Cost.share(self) -> F64 { F64(@withheld) / (F64(@withheld) + F64(@training)) }

pub fn cost_of(folds: [Fold]) -> Cost {
  Cost {
    withheld: Int.of(folds.sum(fold => i128(fold.withheld.size))) else panic("they fit in memory"),
    training: Int.of(folds.sum(fold => i128(fold.training.size))) else panic("they fit in memory"),
  }
}

// How many times as many records the largest fold tests as the smallest.
pub fn fold_ratio(folds: [Counts]) -> F64 {
  require not folds.is_empty()
  proved require every fold in folds { fold.test > 0 }

  claim result == largest_over_smallest(folds)
  claim every one in folds {
    every other in folds { F64(one.test) / F64(other.test) <= result }
  }

  sizes = folds.map(fold => fold.test).sorted()
  (smallest, largest) = (sizes[0], sizes[sizes.size - 1])
  prove every one in folds {
    every other in folds {
      F64(one.test) / F64(other.test) <= F64(largest) / F64(smallest)
    }
  } by {
    quotients_keep_order(one.test, other.test, largest, smallest)
  }

  F64(largest) / F64(smallest)
}

proof fn quotients_keep_order(a: Int, b: Int, more: Int, less: Int) {
  require 0 < a <= more <= Int.max_value(), 0 < less <= b <= Int.max_value()

  claim F64(a) / F64(b) <= F64(more) / F64(less)
}

pub spec fn largest_over_smallest(folds: [Counts]) -> F64 {
  claim if every fold in folds { fold.test > 0 } { result.is_finite() }

  sizes = folds.map(fold => fold.test)
  F64(highest(sizes) else 1) / F64(lowest(sizes) else 1)
}

// A list's own `max` and `min` are ordinary code, which can't take a proof's list, since that has
// no limit on its size. A spec function that calls them can stop a caller's release.
spec fn highest(counts: [Int]) -> Int? {
  claim (result is none) == counts.is_empty()
  claim if result is some(most) {
    counts.has(most) and every count in counts { count <= most }
  }

  last = try counts.last()
  max(highest(counts[..counts.size - 1]) else last, last)
}

pub spec fn lowest(counts: [Int]) -> Int? {
  claim (result is none) == counts.is_empty()
  claim if result is some(least) {
    counts.has(least) and every count in counts { count >= least }
  }

  last = try counts.last()
  min(lowest(counts[..counts.size - 1]) else last, last)
}
