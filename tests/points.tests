import folds { Options, Point }
import random
import ./model
import ./records { grid }
import ./seeded { split_points }

fn squared_distance(a: (i8, i8, i8), b: (i8, i8, i8)) -> Int {
  (Int(a.0) - b.0).pow(2) + (Int(a.1) - b.1).pow(2) + (Int(a.2) - b.2).pow(2)
}

test "a plan for any points follows the rules" (cells: List<(i8, i8, i8)>, seed: Int) {
  var rng = random.new(seed)
  unit = rng.choice([1.0, 0.1, 1e-300, 3e300]) else panic("there are four")
  points = cells.map(((x, y, z)) => Point { x: F64(x) * unit, y: F64(y) * unit, z: F64(z) * unit })
  buffer = rng.below(40)
  options = Options {
    fold_count: rng.between(2, 5),
    block_size: if rng.chance(0.5) { F64(rng.between(1, 60)) * unit } else { none },
  }

  model.check_split(
    cells,
    options,
    asked => split_points(points, F64(buffer) * unit, seed, asked),
    (i, j) => squared_distance(cells[i], cells[j]) <= buffer * buffer,
  )
}

test "neighbors on a grid are withheld, however their coordinates were rounded" {
  step = each(0.1, 0.3, 1e-4)
  plan = split_points(grid(20, step, each(0.0, -0.7, 5_400_000.1)), step, 1)
  model.check_plan(plan, 400, (i, j) => (i / 20 - j / 20).abs() + (i % 20 - j % 20).abs() <= 1)
}

test "a buffer that falls just short withholds nothing" {
  expect split_points(grid(20, 1.0), 1.0 - 1e-11, 1).cost.withheld == 0
}

test "folds are even when half the records are in one town" {
  plan = split_points(grid(30, 100.0) + grid(30, 0.5, 1234.0), 0.5, each(0..10))
  expect plan.folds.all(fold => 320 <= fold.test.size <= 400)
}

test "repeated readings at a station are tested together" {
  plan = split_points(grid(5, 1.0).repeat(4), 0.0, each(0..5))
  expect plan.folds.all(fold => fold.test.size == 20 and fold.withheld.is_empty())
}

test "many readings at too few stations are refused, with the number of stations" {
  stations = each(1..5)
  points = List.filled_by(40, i => Point { x: F64(i % stations) })
  expect split_points(points, 0.0, each(0..3), Options {
    block_size: each(none, some(0.5)),
  }) fails :too_few_blocks(few)
    and few == folds.FewBlocks { records: 40, blocks: stations, folds: 5 }
}

test "a block size is in the coordinates' unit" {
  plan = split_points(grid(30, 0.5), 0.0, each(0..5), Options { block_size: 2.5 })
  expect model.block_sizes(plan).max() == 25
}

test "every block between the first and the last is just as wide as was asked" {
  unit = each(0.001, 1.0, 7e9)
  row = List.filled_by(2000, i => Point { x: F64(i) * unit })
  plan = split_points(row, 0.0, each(0..3), Options { block_size: 200.0 * unit })
  sizes = model.block_sizes(plan)
  expect plan.block_of.is_sorted() and sizes[1..sizes.size - 1].all(size => size == 200)
}

test "the largest and smallest floats are no trouble" {
  far = each(F64.max_value(), 5e-324)
  ends = [Point { x: -far }, Point { x: far }]
  expect split_points(ends, far, 1, Options { fold_count: 2 }).cost.withheld == 0
  expect split_points(grid(5, 1e-9), F64.max_value(), 1) fails :too_little_training(_)
  expect split_points(grid(5, 1e9), 0.0, 1, Options { block_size: 5e-324 }).folds.size == 5
}

test "with a coordinate of exactly 1e12 buffers, only a grid's true neighbors are withheld" {
  for fold in split_points(grid(100, 1.0) + [Point { x: 1e12 }], 1.0, each(0..5)).folds {
    tested = Set.of(fold.test.filter(i => i < 10_000).map(i => (i / 100, i % 100)))
    expect fold.withheld == List.filled_by(10_000, i => i).filter(i => {
      (x, y) = (i / 100, i % 100)
      not tested.has((x, y))
        and [(x - 1, y), (x + 1, y), (x, y - 1), (x, y + 1)].any(next => tested.has(next))
    })
  }
}
