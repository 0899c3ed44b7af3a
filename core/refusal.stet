// Why a plan can be refused.

import ./counting { Counts }

// A sentence describes this many short folds, and counts the rest.
const max_described = 10

// `folds` has the counts for every fold, and at least one has less training than `needed`.
pub data Shortage { needed: Int, folds: List<Counts> }

// `folds` has the counts for every fold, and the largest tests more than `limit` times as many
// records as the smallest.
pub data Imbalance { limit: F64, folds: List<Counts> }

// The records fell into fewer blocks than there are folds.
pub data FewBlocks { records: Int, blocks: Int, folds: Int }

// A case that holds a number gives the position of the first record at fault.
pub type Refusal =
  | too_little_training(Shortage)
  | too_few_blocks(FewBlocks)
  | uneven_folds(Imbalance)
  | ends_before_start(Int)
  | bad_coordinate(Int)
  | off_the_globe(Int)
  | bad_value(Int)
  | bad_buffer
  | bad_fold_count
  | bad_min_training
  | bad_block_size
  | bad_max_fold_ratio
  | bad_blocks_per_fold
  | both_block_options
  | bad_tries
  | bad_embargo
  | coordinate_too_large(Int)

Refusal is Shown {
  fn text(self) -> Text {
    match self {
      :too_little_training(shortage) => shortage.describe()
      :too_few_blocks(few) => {
        records = few.records.with_noun("record")
        blocks = few.blocks.with_noun("block")
        "{records} fell into {blocks}, too few for {few.folds.with_commas()} folds"
      }
      :uneven_folds(imbalance) => imbalance.describe()
      :ends_before_start(record) => "record {record} ends before it starts"
      :bad_coordinate(record) => "record {record} has a coordinate that isn't finite"
      :off_the_globe(record) =>
        "record {record} needs a latitude from -90 to 90, and a longitude from -180 to 360"
      :bad_value(record) =>
        "record {record} has a value that isn't finite; use none if it's missing"
      :bad_buffer => "the buffer has to be finite, and not negative"
      :bad_fold_count => "fold_count has to be at least 2"
      :bad_min_training => "min_training has to be at least 1"
      :bad_block_size => "block_size has to be finite, and more than 0"
      :bad_max_fold_ratio => "max_fold_ratio has to be at least 1, or infinity for no limit"
      :bad_blocks_per_fold => "blocks_per_fold has to be at least 1"
      :both_block_options => "give block_size or blocks_per_fold, but not both"
      :bad_tries => "tries has to be at least 1"
      :bad_embargo => "the embargo can't be negative"
      :coordinate_too_large(record) =>
        "record {record} has a coordinate that's too large for this buffer"
    }
  }
}

fn Shortage.describe(self) -> Text {
  var text = "too little training data: each fold needs {@needed.with_noun("record")}"
  var short = 0
  for number, fold in @folds {
    if fold.training >= @needed { continue }
    short += 1
    if short > max_described { continue }
    text.add("; fold {number} keeps {fold.training.with_commas()}")
    text.add(" (tests {fold.test.with_commas()}, withholds {fold.withheld.with_commas()})")
  }

  more = short - max_described
  if more > 0 {
    text.add("; and {more.with_noun("more is", "more are")} short")
  }

  text
}

fn Imbalance.describe(self) -> Text {
  var text = "uneven folds: max_fold_ratio is {@limit}"
  sizes = @folds.map(fold => fold.test)
  if sizes.max() is some(largest) and sizes.min() is some(smallest) {
    text.add(", but the largest fold tests {largest.with_commas()} records")
    text.add(" and the smallest {smallest.with_commas()}")
  }

  text
}
