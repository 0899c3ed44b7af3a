import ./extent { Distance, point }

// With blocks of side 1, each of these is a block of its own.
fn line(count: Size) -> List<Extent> { List.filled_by(count, i => point(i, 0, 0)) }

fn split_line(count: Size, buffer: Distance, options: Options<Int>) -> Split {
  var rng = random.new(7)
  laid = lay_blocks(line(count), edit rng, options, 0)
  split(line(count), laid, Reach { buffer }, edit rng, options)
}

fn shortage_of(count: Size, buffer: Distance, options: Options<Int>) -> refusal.Shortage? {
  _ = split_line(count, buffer, options) catch :too_little_training(shortage) { return shortage }
  none
}

test "the cost adds up what each fold withholds" {
  made = split_line(5, 1, Options { min_training: 2 })
  expect made.folds.map(fold => fold.test).sorted() == [[0], [1], [2], [3], [4]]
  expect made.cost == Cost { withheld: 8, training: 12 }
  expect made.cost.share() == 0.4
}

test "one training record too few is refused, with every fold's counts" {
  shortage = shortage_of(5, 1, Options { min_training: 3 }) else panic("it's refused")
  expect shortage.needed == 3
  counts = shortage.folds.map(fold => (fold.test, fold.training, fold.withheld))
  expect counts.sorted() == [(1, 2, 2), (1, 2, 2), (1, 2, 2), (1, 3, 1), (1, 3, 1)]
}

test "by default a fold keeps half of an ordinary split's training data" {
  expect split_line(5, 1, Options {}).folds.size == 5
  expect split_line(5, 2, Options {}) fails :too_little_training(refusal.Shortage { needed: 2, .. })

  expect training_needed(1000, 5, none) == 400 and training_needed(1001, 5, none) == 401
}

test "too few blocks are refused, with the counts" {
  expect split_line(0, 0, Options {}) fails :too_few_blocks(refusal.FewBlocks {
    records: 0,
    blocks: 0,
    folds: 5,
  })

  expect split_line(4, 0, Options {}) fails :too_few_blocks(refusal.FewBlocks {
    records: 4,
    blocks: 4,
    folds: 5,
  })

  expect split_line(100, 0, Options { block_size: 50 }) fails :too_few_blocks(_)
  expect split_line(100, 0, Options { block_size: Int.max_value() }) fails :too_few_blocks(_)
  expect split_line(100, 0, Options { fold_count: Int.max_value() }) fails :too_few_blocks(_)
}
