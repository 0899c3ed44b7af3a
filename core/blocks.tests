import ./extent { interval, point }

fn sizes_of(blocks: Blocks) -> List<Int> {
  List.filled_by(blocks.count, number => blocks.block_of.count(b => b == number))
}

fn line(count: Size) -> List<Extent> { List.filled_by(count, i => point(i - 50, 0, 0)) }

test "regular blocks have the side that was asked for, and every shift is used" {
  var rng = random.new(1), first_sizes = Set<Int>()
  for _ in 0..200 {
    blocks = regular(line(100), 10, edit rng)
    sizes = sizes_of(blocks)
    expect blocks.block_of.is_sorted()
    expect sizes[1..sizes.size - 1].all(size => size == 10)
    _ = first_sizes.add(sizes[0])
  }

  expect first_sizes.keys().sorted() == [1, 2, 3, 4, 5, 6, 7, 8, 9, 10]
}

// How far a block reaches along each axis, from the record in the middle of a cube of them.
fn middle_reach(lay: fn([Extent]) -> Blocks) -> List<Int> {
  cube = List.filled_by(512, i => point(i / 64, i / 8 % 8, i % 8))
  block_of = lay(cube).block_of
  middle = 4 * (64 + 8 + 1)
  [64, 8, 1].map(step => [0, 1, 2, 3].count(i => block_of[middle + i * step] == block_of[middle]))
}

test "regular blocks are shifted along each axis, by any amount and independently" {
  var rng = random.new(1)
  reaches = List.filled_by(300, _ => middle_reach(cube => regular(cube, 3, edit rng)))
  expect Set.of(reaches).size == 3 * 3 * 3
}

test "fitted blocks are shifted along each axis independently" {
  var rng = random.new(1)

  // A quarter of one of 16 folds is a cube of side 2.
  reaches = List.filled_by(100, _ => middle_reach(cube => fitted(cube, 16, 4, edit rng)))
  expect Set.of(reaches).size == 2 * 2 * 2
}

test "regular blocks are cut along every axis" (seed: Int) {
  var rng = random.new(seed)
  corners = [point(0, 0, 0), point(10, 0, 0), point(0, 10, 0), point(0, 0, 10)]
  expect regular(corners, 10, edit rng).count == 4
}

test "a span goes to the block of its midpoint" (seed: Int) {
  var rng = random.new(seed)
  blocks = regular([interval(0, 1000), interval(500, 500), interval(0, 0)], 10, edit rng)
  expect blocks.block_of == [0, 0, 1]
}

test "fitted blocks are unbroken, and every shift is used, at any scale" {
  step = each(1, 1 << 20, 1 << 52)
  records = List.filled_by(160, i => point((i - 50) * step, 0, 0))
  var rng = random.new(1), first_sizes = Set<Int>()
  for _ in 0..200 {
    runs = fitted(records, 5, 4, edit rng).block_of.chunks_by(b => b).map(run => run.size)
    expect runs[1..runs.size - 1].all(size => size == 8)
    _ = first_sizes.add(runs[0])
  }

  expect first_sizes.size == 8
}

test "a fitted block is its part of a fold at most, or one place" (
  seed: Int,
  points: List<(i8, i8)>,
) {
  var rng = random.new(seed)
  (fold_count, blocks_per_fold) = (rng.between(2, 6), each(1..=5))
  blocks = fitted(points.map(((x, y)) => point(x, y, 0)), fold_count, blocks_per_fold, edit rng)
  expect blocks.count >= min(fold_count, Set.of(points).size)
  for number, size in sizes_of(blocks) {
    var places = Set<(i8, i8)>()
    for i, place in points {
      if blocks.block_of[i] == number { _ = places.add(place) }
    }

    expect places.size == 1 or 0 < size * blocks_per_fold * fold_count <= points.size
  }
}

test "there's a block for each fold even when most records share a place" (seed: Int) {
  var rng = random.new(seed)
  expect fitted(List.filled(500, point(9000, 0, 0)) + line(4), 5, each(4, 2, 1), edit rng).count
    == 5
}
