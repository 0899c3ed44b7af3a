fn blocks_of(sizes: [Size]) -> Blocks {
  var block_of = List<Int>()
  for number, size in sizes { block_of.grow_by(size, number) }
  Blocks { block_of, count: sizes.size }
}

fn dealt(sizes: [Size], fold_count: Int, seed: Int) -> List<Int> {
  var rng = random.new(seed)
  deal(blocks_of(sizes), fold_count, edit rng) else panic("there are enough blocks")
}

test "small blocks even out large ones" (seed: Int) {
  fold_of = dealt([1, 2, 1, 8, 4, 2, 4, 2], 3, seed)
  expect [0, 1, 2].all(fold => fold_of.count(f => f == fold) == 8)
}

test "a block is never split between folds" (seed: Int) {
  fold_of = dealt(List.filled(11, 3), 4, seed)
  expect fold_of.chunks(3).all(block => block.all(f => f == block[0]))
}

test "blocks of slightly different sizes are dealt in many ways" {
  deals = List.filled_by(50, seed => dealt([16, 17, 18, 19, 20, 21, 22, 23, 24], 3, seed))
  expect Set.of(deals).size > 40
}

test "each fold needs a block" {
  var rng = random.new(1)
  expect deal(blocks_of([5, 5]), 3, edit rng) is none
  expect deal(blocks_of([5, 5]), Int.max_value(), edit rng) is none
  expect dealt([1, 1, 1], 3, 1).sorted() == [0, 1, 2]
}
