// Makes several splits in a row, and keeps the best.

import random
import ./blocks { is_numbered }
import ./counting { counts_of, has_counts }
import ./extent { Extent }
import ./ranking { Outcome, beats }
import ./refusal { Refusal }
import ./rules
import ./settings { Options }
import ./splitting { Split }
import ./withholding { Fold, Reach }

part replay

pub data Try {
  // This is none if `block_size` was given.
  blocks_per_fold: Int?,
  // How many blocks held records.
  blocks: Int,
  outcome: Outcome,
}

// `split` is what `tries[chosen]` made.
pub data Choice { split: Split, tries: List<Try>, chosen: Int }

// Unlike an outcome, this lists the records of each fold.
type Made = split(Split) | refused(Refusal)

// Whether `tried` has the blocks per fold that the options ask of try `number`.
spec fn is_as_asked<D>(tried: Try, options: Options<D>, number: Int) -> Bool {
  if options.block_size is not none { return tried.blocks_per_fold is none }
  tried.blocks_per_fold is some(used) and used == settings.asked_per_fold(options, number)
}

// Whether these are the tries that the options ask for, and `chosen` is the earliest of the best.
pub spec fn is_best<D>(tries: [Try], chosen: Int, options: Options<D>) -> Bool {
  0 <= chosen < tries.size and every number, tried in tries {
    is_as_asked(tried, options, number)
      and not beats(tried.outcome, tries[chosen].outcome)
      and (number >= chosen or beats(tries[chosen].outcome, tried.outcome))
  }
}

// Whether `tried` is acceptable, with the counts of these folds and blocks.
pub spec fn describes(tried: Try, folds: [Fold], block_of: [Int]) -> Bool {
  tried.outcome is :acceptable(counts)
    and has_counts(counts, folds)
    and is_numbered(block_of, tried.blocks)
}

// Whether the folds are buffered, and the blocks are as the options ask of try `number`.
pub spec fn suits(
  folds: [Fold],
  block_of: [Int],
  extents: [Extent],
  reach: Reach,
  options: Options<Int>,
  number: Int,
) -> Bool {
  rules.is_laid(block_of, extents, options, number)
    and every fold in folds { withholding.is_buffered(fold, extents, reach) }
}

// Whether a split keeps every rule for try `number`.
pub spec fn is_acceptable(
  split: Split,
  extents: [Extent],
  reach: Reach,
  options: Options<Int>,
  number: Int,
) -> Bool {
  rules.is_sound(split.folds, split.block_of, split.cost, extents.size, options)
    and suits(split.folds, split.block_of, extents, reach, options, number)
}

// Whether try `number` could rightly be refused like this.
pub spec fn is_true_refusal(
  refusal: Refusal,
  extents: [Extent],
  reach: Reach,
  options: Options<Int>,
  number: Int,
) -> Bool {
  if refusal is :too_few_blocks(few) {
    return rules.is_too_few(few, extents, options.fold_count, options.block_size else 1)
  }

  rules.is_short_or_uneven(refusal, extents.size, options, (folds, block_of) => {
    suits(folds, block_of, extents, reach, options, number)
  })
}

// If no try is acceptable, it fails with the refusal of the one that came closest.
pub fn cheapest(
  extents: [Extent],
  reach: Reach,
  edit rng: random.Rng,
  options: Options<Int>,
) -> Choice {
  proved require settings.are_valid(options)

  claim if succeeds {
    is_acceptable(result.split, extents, reach, options, result.chosen)
  }

  claim if succeeds {
    result.tries.size == options.tries
      and is_best(result.tries, result.chosen, options)
      and describes(result.tries[result.chosen], result.split.folds, result.split.block_of)
  }

  claim if fails refusal {
    any number in 0..options.tries { is_true_refusal(refusal, extents, reach, options, number) }
  }

  // Every try is made, each with the random numbers that the last one left.
  spec start = old rng
  claim if succeeds { are_in_a_row(result.tries, extents, reach, start, options) }
  claim if fails refusal {
    any tries: List<Try> {
      tries.size == options.tries
        and are_in_a_row(tries, extents, reach, start, options)
        and any closest, tried in tries {
          is_best(tries, closest, options) and identical(tried.outcome, Outcome.refused(refusal))
        }
    }
  }

  claim identical(
    rng,
    replay(extents, reach, start, Options { ..options, tries: 1 }, options.tries - 1).rng,
  )

  // A try mustn't depend on how many will follow it.
  single = Options { ..options, tries: 1 }
  (first, first_made) = make_try(extents, reach, edit rng, single, 0)

  // Only the best try's records are kept, so that memory doesn't grow with the number of tries.
  var tries: List<Try> = [first], chosen = 0, best = first_made
  for number in 1..options.tries {
    invariant tries.size == number, is_best(tries, chosen, options)
    invariant every earlier in tries { ranking.is_possible(earlier.outcome) }
    invariant is_true_try(tries[chosen], best, extents, reach, options, chosen)
    invariant are_in_a_row(tries, extents, reach, old rng, options)
    invariant identical(rng, replay(extents, reach, old rng, single, number - 1).rng)

    (tried, made) = make_try(extents, reach, edit rng, single, number)

    // This is why it only has to be compared with the best so far.
    prove every earlier in tries {
      if beats(tried.outcome, tries[chosen].outcome) {
        beats(tried.outcome, earlier.outcome) and not beats(earlier.outcome, tried.outcome)
      }
    } by {
      ranking.beats_the_rest(tried.outcome, tries[chosen].outcome, earlier.outcome)
    }

    if tried.outcome.is_better_than(tries[chosen].outcome) {
      chosen = number
      best = made
    }

    tries.push(tried)
  }

  match take best {
    :split(split) => Choice { split, tries, chosen }
    :refused(refusal) => fail refusal
  }
}

// Whether try `number` could have made this, and `tried` reports it.
spec fn is_true_try(
  tried: Try,
  made: Made,
  extents: [Extent],
  reach: Reach,
  options: Options<Int>,
  number: Int,
) -> Bool {
  match made {
    :split(split) => describes(tried, split.folds, split.block_of)
      and is_acceptable(split, extents, reach, options, number)
    :refused(refusal) => identical(tried.outcome, Outcome.refused(refusal))
      and is_true_refusal(refusal, extents, reach, options, number)
  }
}

fn make_try(
  extents: [Extent],
  reach: Reach,
  edit rng: random.Rng,
  options: Options<Int>,
  number: Int,
) -> (Try, Made) {
  proved require settings.are_valid(options), number >= 0

  claim is_as_asked(result.0, options, number), ranking.is_possible(result.0.outcome)
  claim is_true_try(result.0, result.1, extents, reach, options, number)

  laid = splitting.lay_blocks(extents, edit rng, options, number)
  blocks = laid.count
  made = Made.split(splitting.split(extents, laid, reach, edit rng, options)) catch refusal {
    Made.refused(refusal)
  }

  outcome: Outcome = match made {
    :split(split) => :acceptable(counts_of(split.folds))
    :refused(refusal) => :refused(refusal)
  }

  blocks_per_fold = if options.block_size is none {
    some(settings.blocks_per_fold_of(options, number))
  } else {
    none
  }

  (Try { blocks_per_fold, blocks, outcome }, made)
}
