// Tries to split the records, and reports how that went.

import random
import ./extent { Distance, Extent }
import ./refusal { Counts, Refusal }
import ./splitting { Options, Split }

// An acceptable try is one that a single split would return. It has the counts of every fold.
pub type Outcome = acceptable(List<Counts>) | refused(Refusal)

pub data Try {
  // This is none if `block_size` was given.
  blocks_per_fold: Int?,
  // How many blocks held records.
  blocks: Int,
  outcome: Outcome,
}

// `split` is what `tries[chosen]` made.
pub data Choice { split: Split, tries: List<Try>, chosen: Int }

// Unlike an outcome, this lists the records of each fold.
type Made = split(Split) | refused(Refusal)

pub fn cheapest(
  extents: [Extent],
  buffer: Distance,
  edit rng: random.Rng,
  options: Options<Int>,
) -> Choice {
  splitting.check_options(options)
  (tried, made) = make_try(extents, buffer, edit rng, options)
  match take made {
    :split(split) => Choice { split, tries: [tried], chosen: 0 }
    :refused(refusal) => fail refusal
  }
}

fn make_try(
  extents: [Extent],
  buffer: Distance,
  edit rng: random.Rng,
  options: Options<Int>,
) -> (Try, Made) {
  laid = splitting.lay_blocks(extents, edit rng, options)
  blocks = laid.count
  made = Made.split(splitting.split(extents, laid, buffer, edit rng, options)) catch refusal {
    Made.refused(refusal)
  }

  outcome: Outcome = match made {
    :split(split) => :acceptable(splitting.counts_of(split.folds))
    :refused(refusal) => :refused(refusal)
  }

  blocks_per_fold = if options.block_size is none {
    some(options.blocks_per_fold else 4)
  } else {
    none
  }

  (Try { blocks_per_fold, blocks, outcome }, made)
}
