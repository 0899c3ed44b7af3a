// Makes several splits in a row, and keeps the best.

import random
import ./extent { Distance, Extent }
import ./ranking { Outcome }
import ./refusal { Refusal }
import ./splitting { Options, Split }

pub data Try {
  // This is none if `block_size` was given.
  blocks_per_fold: Int?,
  // How many blocks held records.
  blocks: Int,
  outcome: Outcome,
}

// `split` is what `tries[chosen]` made.
pub data Choice { split: Split, tries: List<Try>, chosen: Int }

// Unlike an outcome, this lists the records of each fold.
type Made = split(Split) | refused(Refusal)

// If no try is acceptable, it fails with the refusal of the one that came closest.
pub fn cheapest(
  extents: [Extent],
  buffer: Distance,
  edit rng: random.Rng,
  options: Options<Int>,
) -> Choice {
  splitting.check_options(options)
  (first, first_made) = make_try(extents, buffer, edit rng, options, 0)

  // Only the best try's records are kept, so that memory doesn't grow with the number of tries.
  var tries: List<Try> = [first], chosen = 0, best = first_made
  for number in 1..options.tries {
    (tried, made) = make_try(extents, buffer, edit rng, options, number)
    if tried.outcome.is_better_than(tries[chosen].outcome) {
      chosen = number
      best = made
    }

    tries.push(tried)
  }

  match take best {
    :split(split) => Choice { split, tries, chosen }
    :refused(refusal) => fail refusal
  }
}

fn make_try(
  extents: [Extent],
  buffer: Distance,
  edit rng: random.Rng,
  options: Options<Int>,
  number: Int,
) -> (Try, Made) {
  laid = splitting.lay_blocks(extents, edit rng, options, number)
  blocks = laid.count
  made = Made.split(splitting.split(extents, laid, buffer, edit rng, options)) catch refusal {
    Made.refused(refusal)
  }

  outcome: Outcome = match made {
    :split(split) => :acceptable(splitting.counts_of(split.folds))
    :refused(refusal) => :refused(refusal)
  }

  blocks_per_fold = if options.block_size is none {
    some(splitting.blocks_per_fold_of(options, number))
  } else {
    none
  }

  (Try { blocks_per_fold, blocks, outcome }, made)
}
