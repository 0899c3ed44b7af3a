import ./refusal { FewBlocks, Imbalance, Shortage }

fn acceptable(tests_and_withheld: [(Int, Int)]) -> Outcome {
  :acceptable(tests_and_withheld.map(((test, withheld)) => Counts { test, training: 9, withheld }))
}

fn uneven(tests: [Int], withheld: Int = 0) -> Outcome {
  folds = tests.map(test => Counts { test, training: 9, withheld })
  :refused(:uneven_folds(Imbalance { limit: 3.0, folds }))
}

fn short(kept: [Int]) -> Outcome {
  folds = kept.map(training => Counts { test: 100 - training, training, withheld: 0 })
  :refused(:too_little_training(Shortage { needed: 9, folds }))
}

fn too_few(blocks: Int) -> Outcome {
  :refused(:too_few_blocks(FewBlocks { records: 100, blocks, folds: 50 }))
}

test "each outcome is better than those in later rows, and ties with those in its own" {
  rows: List<List<Outcome>> = [
    [acceptable([(30, 0), (10, 6)])],
    [acceptable([(20, 4), (20, 3)]), acceptable([(20, 0), (20, 7)])],
    [acceptable([(20, 4), (30, 3)]), acceptable([(3, 4), (2, 3)])],
    [acceptable([(1, 4), (2, 3)])],
    [uneven([10, 40], 99), uneven([4, 3, 1])],
    [uneven([2, 5, 1])],
    [short([8, 8]), short([90, 8])],
    [short([7, 99])],
    [short([0, 0])],
    [too_few(49)],
    [too_few(1)],
  ]

  for i, row in rows {
    for j, other_row in rows {
      expect row.all(one => other_row.all(other => one.is_better_than(other) == (i < j)))
    }
  }
}
