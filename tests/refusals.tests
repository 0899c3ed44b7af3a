// How each refusal reads.

import folds { Counts, FewBlocks, Options, Point, Refusal, Shortage }
import random
import ./model
import ./records { instants, line, stations }
import ./seeded { split_periods, split_points }

fn message(refusal: Refusal) -> Text { "{refusal}" }

test message {
  :ends_before_start(7) => "record 7 ends before it starts"
  :bad_coordinate(7)    => "record 7 has a coordinate that isn't finite"
  :off_the_globe(7)     => "record 7 needs a latitude from -90 to 90, and a longitude from -180 to 360"
  :bad_value(7)         => "record 7 has a value that isn't finite; use none if it's missing"
  :bad_buffer           => "the buffer has to be finite, and not negative"
  :bad_fold_count       => "fold_count has to be at least 2"
  :bad_min_training     => "min_training has to be at least 1"
  :bad_block_size       => "block_size has to be finite, and more than 0"
  :bad_max_fold_ratio   => "max_fold_ratio has to be at least 1, or infinity for no limit"
  :bad_blocks_per_fold  => "blocks_per_fold has to be at least 1"
  :both_block_options   => "give block_size or blocks_per_fold, but not both"
  :bad_tries            => "tries has to be at least 1"
  :bad_embargo          => "the embargo can't be negative"
}

test "a sentence has the counts" {
  counts: List<Counts> = [
    Counts { test: 6, training: 4, withheld: 0 },
    Counts { test: 4, training: 1, withheld: 5 },
  ]

  expect message(:too_little_training(Shortage { needed: 4, folds: counts }))
    == "too little training data: each fold needs 4 records; fold 1 keeps 1 (tests 4, withholds 5)"
  expect message(:too_few_blocks(FewBlocks { records: 9, blocks: 1, folds: 5 }))
    == "9 records fell into 1 block, too few for 5 folds"
}

test "a sentence on uneven folds has the largest and smallest folds, and names the option" {
  expect split_points(stations([30, 10, 31, 30, 30]), 10.0, each(0..5)) fails refusal
    and message(refusal)
      == "uneven folds: max_fold_ratio is 3, but the largest fold tests 31 records and the smallest 10"
}

test "a sentence speaks of one record and one block in the singular" {
  expect split_points(line(1), 1.0, 1) fails refusal
    and message(refusal) == "1 record fell into 1 block, too few for 5 folds"
}

test "lopsided folds are refused as short, and then as uneven if that's allowed" {
  points = List.filled(4000, Point { x: 0.0 }) + List.filled(1000, Point { x: 100.0 })
  options = Options<F64> { fold_count: 2 }
  expect message(model.refusal_of(() => split_points(points, 1.0, 1, options)))
    == "too little training data: each fold needs 1,250 records; fold 0 keeps 1,000 (tests 4,000, withholds 0)"

  lenient = Options { ..options, min_training: 1000 }
  expect message(model.refusal_of(() => split_points(points, 1.0, 1, lenient)))
    == "uneven folds: max_fold_ratio is 3, but the largest fold tests 4,000 records and the smallest 1,000"
}

test "a sentence has commas in its counts, and speaks of no more folds than are short" {
  points = List.filled_by(7500, i => Point { x: F64(i % 5) })
  short = List.filled_by(5, number => "; fold {number} keeps 0 (tests 1,500, withholds 6,000)")
  expect split_points(points, 4.0, 1) fails refusal
    and message(refusal)
      == "too little training data: each fold needs 3,000 records{short.join("")}"
}

test "a sentence describes ten of 3,000 short folds, and the refusal holds them all" {
  set_time_limit(120s)
  refusal = model.refusal_of(() => {
    split_periods(instants(3000, 1h), 3000h, 1, Options { fold_count: 3000 })
  })

  text = message(refusal)
  expect text.size < 1000
  short = List.filled_by(10, number => "; fold {number} keeps 0 (tests 1, withholds 2,999)")
  expect text.ends_with(" records{short.join("")}; and 2,990 more are short")
  expect refusal is :too_little_training(shortage)
    and shortage.folds == List.filled(3000, Counts { test: 1, training: 0, withheld: 2999 })
}

test "the eleventh short fold is the first that's only counted" {
  (count, ending) = each((10, "withholds 2)"), (11, "withholds 2); and 1 more is short"))
  counts = List.filled(count, Counts { test: 1, training: 0, withheld: 2 })
  expect message(:too_little_training(Shortage { needed: 1, folds: counts })).ends_with(ending)
}

// The numbers in a refusal's sentence, as they're written.
fn numbers_in(refusal: Refusal) -> List<Text> {
  text = message(refusal)
  text.words().map(word => "{word.trim_chars(ascii_set(",;)"))}").filter(word => word[0].is_digit())
}

fn in_thousands(count: Int) -> Text {
  if count < 1000 { "{count}" } else { "{in_thousands(count / 1000)},{(count % 1000).zero_pad(3)}" }
}

test "any refusal's sentence gives its counts with commas, for at most ten folds" (seed: Int) {
  var rng = random.new(seed)
  counts = List.filled_by(rng.between(1, each(25, 3000)), _ => Counts {
    test: rng.below(1 << rng.below(30)),
    training: rng.below(1 << rng.below(30)),
    withheld: rng.below(1 << rng.below(30)),
  })

  needed = counts[0].training + 1
  short = List.filled_by(counts.size, number => number).filter(n => counts[n].training < needed)
  var expected: List<Text> = [in_thousands(needed)]
  for number in short.first_items(10) {
    fold = counts[number]
    expected.push("{number}")
    expected.append([fold.training, fold.test, fold.withheld].map(in_thousands))
  }

  if short.size > 10 { expected.push(in_thousands(short.size - 10)) }
  expect numbers_in(:too_little_training(Shortage { needed, folds: counts })) == expected

  sizes = counts.map(fold => fold.test).sorted()
  expect numbers_in(:uneven_folds(folds.Imbalance { limit: 3.0, folds: counts }))
    == [3, sizes[sizes.size - 1], sizes[0]].map(in_thousands)

  few = FewBlocks { records: needed, blocks: counts[0].test, folds: counts[0].withheld }
  expect numbers_in(:too_few_blocks(few)) == [few.records, few.blocks, few.folds].map(in_thousands)
}
