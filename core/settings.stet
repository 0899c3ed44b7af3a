// The options of a split, and what they ask of each try.

import ./refusal { Refusal }

// `D` is the type of a distance.
pub data Options<D> {
  fold_count: Int = 5,
  // The fewest training records that any fold may be left with. By default it's half of what an
  // ordinary split into equal folds would train on.
  min_training: Int? = none,
  // The side of every block. By default blocks are fitted to the records, and are smaller where
  // those are dense.
  block_size: D? = none,
  // The largest fold may test up to this many times as many records as the smallest. It has to be
  // at least 1, and infinity means no limit.
  max_fold_ratio: F64 = 3.0,
  // Fitted blocks are halved until each holds at most an equal fold divided by this, or just one
  // place. Smaller blocks balance the folds better, but have more edge to buffer. It can't be given
  // along with `block_size`. By default the tries use 4, 2 and 1 in turn.
  blocks_per_fold: Int? = none,
  // How many plans to try. Of those that aren't refused, the one that withholds least is returned.
  tries: Int = 1,
}

// The blocks per fold of try `number`, if its blocks are fitted.
pub fn blocks_per_fold_of(options: Options<Int>, number: Int) -> Int {
  require number >= 0

  options.blocks_per_fold else [4, 2, 1][number % 3]
}

// The same options, with the block size in ticks.
pub fn in_ticks<D: Copy>(options: Options<D>, to_ticks: fn(D) -> Int) -> Options<Int> {
  Options {
    fold_count: options.fold_count,
    min_training: options.min_training,
    block_size: options.block_size.map(side => to_ticks(side)),
    max_fold_ratio: options.max_fold_ratio,
    blocks_per_fold: options.blocks_per_fold,
    tries: options.tries,
  }
}

pub spec fn are_valid(options: Options<Int>) -> Bool {
  options.fold_count >= 2
    and (options.min_training else 1) >= 1
    and (options.block_size else 1) >= 1
    and options.max_fold_ratio >= 1.0
    and (options.blocks_per_fold else 1) >= 1
    and (options.blocks_per_fold is none or options.block_size is none)
    and options.tries >= 1
}

// The blocks per fold that the options ask of try `number`, unless they give a size.
pub spec fn asked_per_fold<D>(options: Options<D>, number: Int) -> Int {
  if options.blocks_per_fold is some(asked) { return asked }
  if number % 3 == 0 { 4 } else if number % 3 == 1 { 2 } else { 1 }
}

pub fn check_fold_count<D>(options: Options<D>) {
  if options.fold_count < 2 { fail Refusal.bad_fold_count }
}

pub fn check_min_training<D>(options: Options<D>) {
  if options.min_training is some(least) and least < 1 { fail Refusal.bad_min_training }
}

pub fn check_block_size<D>(options: Options<D>, is_length: fn(D) -> Bool) {
  if options.block_size is some(side) and not is_length(side) { fail Refusal.bad_block_size }
}

// These come after the three above, in every kind of split.
pub fn check_other_options<D>(options: Options<D>) {
  limit = options.max_fold_ratio
  if limit.is_nan() or limit < 1.0 { fail Refusal.bad_max_fold_ratio }
  if options.blocks_per_fold is some(blocks_per_fold) {
    if blocks_per_fold < 1 { fail Refusal.bad_blocks_per_fold }
    if options.block_size is not none { fail Refusal.both_block_options }
  }

  if options.tries < 1 { fail Refusal.bad_tries }
}
