// The terms in which claims say what a single split has to be, or why it may be refused.

import ./blocks
import ./counting { Cost, has_counts }
import ./extent { Extent }
import ./refusal { FewBlocks, Imbalance, Refusal, Shortage }
import ./settings { Options, asked_per_fold }
import ./withholding { Fold }

// Whether each fold lists every record once, and exactly one fold tests each record.
pub spec fn tests_each_once(folds: [Fold], count: Int) -> Bool {
  (every fold in folds { withholding.lists_each_once(fold, count) }) and every i in 0..count {
    any f in 0..folds.size {
      every g in 0..folds.size { folds[g].test.has(i) == (g == f) }
    }
  }
}

// Whether a fold that tests a record tests the rest of its block too.
pub spec fn tests_whole_blocks(folds: [Fold], block_of: [Int]) -> Bool {
  every fold in folds {
    every i in 0..block_of.size {
      every j in 0..block_of.size {
        if block_of[i] == block_of[j] { fold.test.has(i) == fold.test.has(j) }
      }
    }
  }
}

// Whether every fold tests something, and none tests more than another by over one of its own
// blocks.
pub spec fn has_similar_sizes(folds: [Fold], block_of: [Int]) -> Bool {
  every one in folds {
    one.test.size > 0 and every other in folds {
      any i, b in block_of {
        one.test.has(i) and one.test.size - other.test.size <= block_of.count_of(b)
      }
    }
  }
}

// Whether no fold tests more than `limit` times as many records as another.
pub spec fn is_even(folds: [Fold], limit: F64) -> Bool {
  every one in folds {
    every other in folds { F64(one.test.size) / F64(other.test.size) <= limit }
  }
}

// Whether the folds test each record once, are made of whole blocks, and are of similar size.
pub spec fn is_dealt(folds: [Fold], block_of: [Int], count: Int, fold_count: Int) -> Bool {
  folds.size == fold_count
    and block_of.size == count
    and tests_each_once(folds, count)
    and tests_whole_blocks(folds, block_of)
    and has_similar_sizes(folds, block_of)
}

// Whether a fold of `count` records has as much training data as the options ask for.
pub spec fn is_enough(training: Int, count: Int, fold_count: Int, min_training: Int?) -> Bool {
  if min_training is some(least) {
    training >= least
  } else {
    2 * fold_count * training >= count * (fold_count - 1)
  }
}

// What holds of every plan, whatever kind of records it's for.
pub spec fn is_sound<D>(
  folds: [Fold],
  block_of: [Int],
  cost: Cost,
  count: Int,
  options: Options<D>,
) -> Bool {
  is_dealt(folds, block_of, count, options.fold_count)
    and is_even(folds, options.max_fold_ratio)
    and cost.withheld == folds.sum(fold => fold.withheld.size)
    and cost.training == folds.sum(fold => fold.training.size)
    and every fold in folds {
      fold.training.size > 0
        and is_enough(fold.training.size, count, options.fold_count, options.min_training)
    }
}

// Whether the blocks part no place, and are no larger than the options ask of try `number`. Without
// this, one block for each fold would meet `has_similar_sizes` whatever the sizes.
pub spec fn is_laid(
  block_of: [Int],
  extents: [Extent],
  options: Options<Int>,
  number: Int,
) -> Bool {
  blocks.keeps_places_whole(block_of, extents)
    and if options.block_size is some(side) {
      every block in block_of { blocks.block_fits(block_of, extents, block, side) }
    } else {
      blocks.are_small(block_of, extents, options.fold_count, asked_per_fold(options, number))
    }
}

// Whether `needed` is just what the options ask for, a fold has less, and the counts are those of
// a plan that breaks no other rule. `suits_records` judges its folds and its blocks.
pub spec fn is_short<D>(
  shortage: Shortage,
  count: Int,
  options: Options<D>,
  suits_records: fn([Fold], [Int]) -> Bool,
) -> Bool {
  (every training: Size {
    (training >= shortage.needed)
      == is_enough(training, count, options.fold_count, options.min_training)
  })
    and (any counts in shortage.folds { counts.training < shortage.needed })
    and any folds: List<Fold> {
      any block_of: List<Int> {
        has_counts(shortage.folds, folds)
          and is_dealt(folds, block_of, count, options.fold_count)
          and suits_records(folds, block_of)
      }
    }
}

// Whether `limit` is the one in the options, and the counts are those of a plan that's over it and
// breaks no other rule. `suits_records` judges its folds and its blocks.
pub spec fn is_uneven<D>(
  imbalance: Imbalance,
  count: Int,
  options: Options<D>,
  suits_records: fn([Fold], [Int]) -> Bool,
) -> Bool {
  imbalance.limit == options.max_fold_ratio
    and imbalance.limit.is_finite()
    and (every counts in imbalance.folds {
      is_enough(counts.training, count, options.fold_count, options.min_training)
    })
    and any folds: List<Fold> {
      any block_of: List<Int> {
        has_counts(imbalance.folds, folds)
          and not is_even(folds, options.max_fold_ratio)
          and is_dealt(folds, block_of, count, options.fold_count)
          and suits_records(folds, block_of)
      }
    }
}

// Whether a refusal is one of those two, and is true.
pub spec fn is_short_or_uneven<D>(
  refusal: Refusal,
  count: Int,
  options: Options<D>,
  suits_records: fn([Fold], [Int]) -> Bool,
) -> Bool {
  match refusal {
    :too_little_training(shortage) => is_short(shortage, count, options, suits_records)
    :uneven_folds(imbalance) => is_uneven(imbalance, count, options, suits_records)
    else => false
  }
}

// Whether the records fill just `few.blocks` blocks of this side, and that's fewer than the folds.
// With a side of 1, it's the number of different places.
pub spec fn is_too_few(few: FewBlocks, extents: [Extent], fold_count: Int, side: Int) -> Bool {
  few.records == extents.size
    and few.folds == fold_count
    and few.blocks < fold_count
    and any block_of: List<Int> {
      blocks.is_numbered(block_of, few.blocks)
        and blocks.keeps_places_whole(block_of, extents)
        and every block in block_of { blocks.block_fits(block_of, extents, block, side) }
    }
}
