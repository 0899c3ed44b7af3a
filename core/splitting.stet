// A single split, for records that are already on the lattice.

import random
import ./blocks { Blocks }
import ./counting { Cost, cost_of, counts_of, fold_ratio, has_counts }
import ./dealing
import ./extent { Extent }
import ./refusal { FewBlocks, Imbalance, Refusal, Shortage }
import ./rules
import ./settings { Options, blocks_per_fold_of }
import ./withholding { Fold, Reach }

pub data Split { folds: List<Fold>, block_of: List<Int>, cost: Cost }

// Lays the blocks of try `number`.
pub fn lay_blocks(
  extents: [Extent],
  edit rng: random.Rng,
  options: Options<Int>,
  number: Int,
) -> Blocks {
  proved require settings.are_valid(options), number >= 0

  claim blocks.is_numbered(result.block_of, result.count)
  claim rules.is_laid(result.block_of, extents, options, number)
  claim result.count >= options.fold_count or every block in result.block_of {
    blocks.block_fits(result.block_of, extents, block, options.block_size else 1)
  }

  if options.block_size is some(side) {
    blocks.regular(extents, side, edit rng)
  } else {
    blocks.fitted(extents, options.fold_count, blocks_per_fold_of(options, number), edit rng)
  }
}

// Deals the blocks that were laid into folds, and buffers those.
pub fn split(
  extents: [Extent],
  take laid: Blocks,
  reach: Reach,
  edit rng: random.Rng,
  options: Options<Int>,
) -> Split {
  proved require settings.are_valid(options)
  proved require laid.block_of.size == extents.size, blocks.is_numbered(laid.block_of, laid.count)

  claim if succeeds {
    rules.is_sound(result.folds, result.block_of, result.cost, extents.size, options)
  }

  claim if succeeds {
    every fold in result.folds { withholding.is_buffered(fold, extents, reach) }
  }

  claim if succeeds { result.block_of == old laid.block_of }
  claim if fails Refusal.too_little_training(shortage) {
    rules.is_short(shortage, extents.size, options, (folds, block_of) => {
      block_of == old laid.block_of
        and every fold in folds { withholding.is_buffered(fold, extents, reach) }
    })
  }

  claim if fails Refusal.uneven_folds(imbalance) {
    rules.is_uneven(imbalance, extents.size, options, (folds, block_of) => {
      block_of == old laid.block_of
        and every fold in folds { withholding.is_buffered(fold, extents, reach) }
    })
  }

  claim if fails Refusal.too_few_blocks(few) {
    few == FewBlocks { records: extents.size, blocks: old laid.count, folds: options.fold_count }
      and few.blocks < few.folds
  }

  fold_count = options.fold_count
  fold_of = dealing.deal(laid, fold_count, edit rng) else fail Refusal.too_few_blocks(FewBlocks {
    records: extents.size,
    blocks: laid.count,
    folds: fold_count,
  })

  folds = build_folds(extents, fold_of, fold_count, reach)

  // These are the folds and blocks that a refusal stands for.
  prove rules.is_dealt(folds, laid.block_of, extents.size, fold_count)
  check_training(folds, training_needed(extents.size, fold_count, options.min_training))
  check_evenness(folds, options.max_fold_ratio)
  cost = cost_of(folds)
  Split { folds, block_of: laid.block_of, cost }
}

fn build_folds(extents: [Extent], fold_of: [Int], fold_count: Int, reach: Reach) -> List<Fold> {
  require fold_of.size == extents.size, fold_count >= 0
  proved require every f in fold_of { 0 <= f < fold_count }

  claim result.size == fold_count
  claim rules.tests_each_once(result, extents.size)
  claim every f, fold in result { fold.test.size == fold_of.count_of(f) }
  claim every f, fold in result {
    every i in 0..extents.size { fold.test.has(i) == (fold_of[i] == f) }
  }

  claim every fold in result { withholding.is_buffered(fold, extents, reach) }

  var folds = List<Fold>()
  for number in 0..fold_count {
    invariant folds.size == number
    invariant every f, fold in folds {
      fold.test.size == fold_of.count_of(f)
        and withholding.lists_each_once(fold, extents.size)
        and withholding.is_buffered(fold, extents, reach)
        and every i in 0..extents.size { fold.test.has(i) == (fold_of[i] == f) }
    }

    folds.push(withholding.build_fold(extents, fold_of, number, reach))
  }

  prove every i in 0..extents.size { folds[fold_of[i]].test.has(i) }
  folds
}

fn training_needed(count: Size, fold_count: Int, min_training: Int?) -> Int {
  require fold_count >= 2

  claim every training: Size {
    (training >= result) == rules.is_enough(training, count, fold_count, min_training)
  }

  min_training else (count - count / fold_count).ceil_div(2)
}

fn check_training(folds: [Fold], needed: Int) {
  claim fails == any fold in folds { fold.training.size < needed }
  claim if fails Refusal.too_little_training(shortage) {
    shortage.needed == needed and has_counts(shortage.folds, folds)
  }

  if folds.all(fold => fold.training.size >= needed) { return }
  fail Refusal.too_little_training(Shortage { needed, folds: counts_of(folds) })
}

fn check_evenness(folds: [Fold], limit: F64) {
  require not folds.is_empty()
  proved require limit >= 1.0, every fold in folds { fold.test.size > 0 }

  claim succeeds == rules.is_even(folds, limit)
  claim if fails Refusal.uneven_folds(imbalance) {
    imbalance.limit == limit and limit.is_finite() and has_counts(imbalance.folds, folds)
  }

  counts = counts_of(folds)
  prove every f, fold in folds { counts[f].test == fold.test.size }

  // A quotient is rounded just as the limit was. A product would refuse some folds that are exactly
  // at the limit, since in floats 1.4 * 45 is under 63.
  if fold_ratio(counts) <= limit { return }
  fail Refusal.uneven_folds(Imbalance { limit, folds: counts })
}
