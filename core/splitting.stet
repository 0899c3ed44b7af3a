// A single split, for records that are already on the lattice.

import random
import ./blocks { Blocks }
import ./counting { Cost, cost_of, counts_of, fold_ratio, has_counts }
import ./dealing
import ./extent { Extent }
import ./refusal { FewBlocks, Imbalance, Refusal, Shortage }
import ./settings { Options }
import ./withholding { Fold, Reach }

pub data Split { folds: List<Fold>, block_of: List<Int>, cost: Cost }

// Whether each fold lists every record once, and exactly one fold tests each record.
pub spec fn tests_each_once(folds: [Fold], count: Int) -> Bool {
  (every fold in folds { withholding.lists_each_once(fold, count) }) and every i in 0..count {
    any f in 0..folds.size {
      every g in 0..folds.size { folds[g].test.has(i) == (g == f) }
    }
  }
}

// Whether a fold that tests a record tests the rest of its block too.
pub spec fn tests_whole_blocks(folds: [Fold], block_of: [Int]) -> Bool {
  every fold in folds {
    every i in 0..block_of.size {
      every j in 0..block_of.size {
        if block_of[i] == block_of[j] { fold.test.has(i) == fold.test.has(j) }
      }
    }
  }
}

// Whether every fold tests something, and none tests more than another by over one of its own
// blocks.
pub spec fn has_similar_sizes(folds: [Fold], block_of: [Int]) -> Bool {
  every one in folds {
    one.test.size > 0 and every other in folds {
      any i, b in block_of {
        one.test.has(i) and one.test.size - other.test.size <= block_of.count_of(b)
      }
    }
  }
}

// Whether no fold tests more than `limit` times as many records as another.
pub spec fn is_even(folds: [Fold], limit: F64) -> Bool {
  every one in folds {
    every other in folds { F64(one.test.size) / F64(other.test.size) <= limit }
  }
}

// Whether the folds test each record once, are made of whole blocks, and are of similar size.
pub spec fn is_dealt(folds: [Fold], block_of: [Int], count: Int, fold_count: Int) -> Bool {
  folds.size == fold_count
    and block_of.size == count
    and tests_each_once(folds, count)
    and tests_whole_blocks(folds, block_of)
    and has_similar_sizes(folds, block_of)
}

// Whether a fold of `count` records has as much training data as the options ask for.
pub spec fn is_enough(training: Int, count: Int, fold_count: Int, min_training: Int?) -> Bool {
  if min_training is some(least) {
    training >= least
  } else {
    2 * fold_count * training >= count * (fold_count - 1)
  }
}

// What holds of every plan, whatever kind of records it's for.
pub spec fn is_sound(
  folds: [Fold],
  block_of: [Int],
  cost: Cost,
  count: Int,
  fold_count: Int,
  min_training: Int?,
) -> Bool {
  is_dealt(folds, block_of, count, fold_count)
    and cost.withheld == folds.sum(fold => fold.withheld.size)
    and cost.training == folds.sum(fold => fold.training.size)
    and every fold in folds {
      fold.training.size > 0 and is_enough(fold.training.size, count, fold_count, min_training)
    }
}

// Whether the blocks part no place, and are no larger than the options ask of try `number`. Without
// this, one block for each fold would meet `has_similar_sizes` whatever the sizes.
pub spec fn is_laid(
  block_of: [Int],
  extents: [Extent],
  options: Options<Int>,
  number: Int,
) -> Bool {
  blocks.keeps_places_whole(block_of, extents)
    and if options.block_size is some(side) {
      every block in block_of { blocks.block_fits(block_of, extents, block, side) }
    } else {
      blocks.are_small(
        block_of,
        extents,
        options.fold_count,
        settings.asked_per_fold(options, number),
      )
    }
}

// Whether `needed` is just what the options ask for, a fold has less, and the counts are those of
// a plan that breaks no other rule. `suits_records` judges its folds and its blocks.
pub spec fn is_short<D>(
  shortage: Shortage,
  count: Int,
  options: Options<D>,
  suits_records: fn([Fold], [Int]) -> Bool,
) -> Bool {
  (every training: Size {
    (training >= shortage.needed)
      == is_enough(training, count, options.fold_count, options.min_training)
  })
    and (any counts in shortage.folds { counts.training < shortage.needed })
    and any folds: List<Fold> {
      any block_of: List<Int> {
        has_counts(shortage.folds, folds)
          and is_dealt(folds, block_of, count, options.fold_count)
          and suits_records(folds, block_of)
      }
    }
}

// Whether `limit` is the one in the options, and the counts are those of a plan that's over it and
// breaks no other rule. `suits_records` judges its folds and its blocks.
pub spec fn is_uneven<D>(
  imbalance: Imbalance,
  count: Int,
  options: Options<D>,
  suits_records: fn([Fold], [Int]) -> Bool,
) -> Bool {
  imbalance.limit == options.max_fold_ratio
    and imbalance.limit.is_finite()
    and (every counts in imbalance.folds {
      is_enough(counts.training, count, options.fold_count, options.min_training)
    })
    and any folds: List<Fold> {
      any block_of: List<Int> {
        has_counts(imbalance.folds, folds)
          and not is_even(folds, options.max_fold_ratio)
          and is_dealt(folds, block_of, count, options.fold_count)
          and suits_records(folds, block_of)
      }
    }
}

// Whether the records fill just `few.blocks` blocks of this side, and that's fewer than the folds.
// With a side of 1, it's the number of different places.
pub spec fn is_too_few(few: FewBlocks, extents: [Extent], fold_count: Int, side: Int) -> Bool {
  few.records == extents.size
    and few.folds == fold_count
    and few.blocks < fold_count
    and any block_of: List<Int> {
      blocks.is_numbered(block_of, few.blocks)
        and blocks.keeps_places_whole(block_of, extents)
        and every block in block_of { blocks.block_fits(block_of, extents, block, side) }
    }
}

// Lays the blocks of try `number`.
pub fn lay_blocks(
  extents: [Extent],
  edit rng: random.Rng,
  options: Options<Int>,
  number: Int,
) -> Blocks {
  proved require settings.are_valid(options), number >= 0

  claim blocks.is_numbered(result.block_of, result.count)
  claim is_laid(result.block_of, extents, options, number)
  claim result.count >= options.fold_count or every block in result.block_of {
    blocks.block_fits(result.block_of, extents, block, options.block_size else 1)
  }

  if options.block_size is some(side) {
    blocks.regular(extents, side, edit rng)
  } else {
    blocks.fitted(
      extents,
      options.fold_count,
      settings.blocks_per_fold_of(options, number),
      edit rng,
    )
  }
}

// Deals the blocks that were laid into folds, and buffers those.
pub fn split(
  extents: [Extent],
  take laid: Blocks,
  reach: Reach,
  edit rng: random.Rng,
  options: Options<Int>,
) -> Split {
  proved require settings.are_valid(options)
  proved require laid.block_of.size == extents.size, blocks.is_numbered(laid.block_of, laid.count)

  claim if succeeds {
    is_sound(
      result.folds, result.block_of, result.cost, extents.size, options.fold_count,
      options.min_training,
    )
  }

  claim if succeeds {
    every fold in result.folds { withholding.is_buffered(fold, extents, reach) }
  }

  claim if succeeds { is_even(result.folds, options.max_fold_ratio) }
  claim if succeeds { result.block_of == old laid.block_of }
  claim if fails Refusal.too_little_training(shortage) {
    is_short(shortage, extents.size, options, (folds, block_of) => {
      block_of == old laid.block_of
        and every fold in folds { withholding.is_buffered(fold, extents, reach) }
    })
  }

  claim if fails Refusal.uneven_folds(imbalance) {
    is_uneven(imbalance, extents.size, options, (folds, block_of) => {
      block_of == old laid.block_of
        and every fold in folds { withholding.is_buffered(fold, extents, reach) }
    })
  }

  claim if fails Refusal.too_few_blocks(few) {
    few == FewBlocks { records: extents.size, blocks: old laid.count, folds: options.fold_count }
      and few.blocks < few.folds
  }

  fold_count = options.fold_count
  fold_of = dealing.deal(laid, fold_count, edit rng) else fail Refusal.too_few_blocks(FewBlocks {
    records: extents.size,
    blocks: laid.count,
    folds: fold_count,
  })

  folds = build_folds(extents, fold_of, fold_count, reach)

  // These are the folds and blocks that a refusal stands for.
  prove is_dealt(folds, laid.block_of, extents.size, fold_count)
  check_training(folds, training_needed(extents.size, fold_count, options.min_training))
  check_evenness(folds, options.max_fold_ratio)
  cost = cost_of(folds)
  Split { folds, block_of: laid.block_of, cost }
}

fn build_folds(extents: [Extent], fold_of: [Int], fold_count: Int, reach: Reach) -> List<Fold> {
  require fold_of.size == extents.size, fold_count >= 0
  proved require every f in fold_of { 0 <= f < fold_count }

  claim result.size == fold_count
  claim tests_each_once(result, extents.size)
  claim every f, fold in result { fold.test.size == fold_of.count_of(f) }
  claim every f, fold in result {
    every i in 0..extents.size { fold.test.has(i) == (fold_of[i] == f) }
  }

  claim every fold in result { withholding.is_buffered(fold, extents, reach) }

  var folds = List<Fold>()
  for number in 0..fold_count {
    invariant folds.size == number
    invariant every f, fold in folds {
      fold.test.size == fold_of.count_of(f)
        and withholding.lists_each_once(fold, extents.size)
        and withholding.is_buffered(fold, extents, reach)
        and every i in 0..extents.size { fold.test.has(i) == (fold_of[i] == f) }
    }

    folds.push(withholding.build_fold(extents, fold_of, number, reach))
  }

  prove every i in 0..extents.size { folds[fold_of[i]].test.has(i) }
  folds
}

fn training_needed(count: Size, fold_count: Int, min_training: Int?) -> Int {
  require fold_count >= 2

  claim every training: Size {
    (training >= result) == is_enough(training, count, fold_count, min_training)
  }

  min_training else (count - count / fold_count).ceil_div(2)
}

fn check_training(folds: [Fold], needed: Int) {
  claim fails == any fold in folds { fold.training.size < needed }
  claim if fails Refusal.too_little_training(shortage) {
    shortage.needed == needed and has_counts(shortage.folds, folds)
  }

  if folds.all(fold => fold.training.size >= needed) { return }
  fail Refusal.too_little_training(Shortage { needed, folds: counts_of(folds) })
}

fn check_evenness(folds: [Fold], limit: F64) {
  require not folds.is_empty()
  proved require limit >= 1.0, every fold in folds { fold.test.size > 0 }

  claim succeeds == is_even(folds, limit)
  claim if fails Refusal.uneven_folds(imbalance) {
    imbalance.limit == limit and limit.is_finite() and has_counts(imbalance.folds, folds)
  }

  counts = counts_of(folds)
  prove every f, fold in folds { counts[f].test == fold.test.size }

  // A quotient is rounded just as the limit was. A product would refuse some folds that are exactly
  // at the limit, since in floats 1.4 * 45 is under 63.
  if fold_ratio(counts) <= limit { return }
  fail Refusal.uneven_folds(Imbalance { limit, folds: counts })
}
