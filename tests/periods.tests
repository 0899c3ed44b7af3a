import folds { Options, Period }
import random
import ./model
import ./records { day, instants, period }
import ./seeded { split_periods }

// Each runs from midnight to 23:00, so the next is an hour away.
fn whole_days(count: Size) -> List<Period> {
  List.filled_by(count, i => period(day * i, day * i + 23h))
}

// Goes through every hour of both periods.
fn come_within(a: (Int, Int), b: (Int, Int), buffer: Int) -> Bool {
  for t in a.0..=a.1 {
    for u in b.0..=b.1 {
      if (t - u).abs() <= buffer { return true }
    }
  }

  false
}

test "a plan for any periods follows the rules" (starts: List<(i8, u8)>, seed: Int) {
  var rng = random.new(seed)
  spans = starts.map(((start, length)) => (Int(start), Int(start) + length % 8))
  buffer = rng.below(6)
  options = Options {
    fold_count: rng.between(2, 5),
    block_size: if rng.chance(0.5) { 1h * rng.between(1, 40) } else { none },
  }

  periods = spans.map(((from, to)) => period(1h * from, 1h * to))
  model.check_split(
    spans.map(((from, to)) => from + to),
    options,
    asked => split_periods(periods, 1h * buffer, seed, asked),
    (i, j) => come_within(spans[i], spans[j], buffer),
  )
}

test "a year of days is refused just when a fold is short" {
  (buffer, seed) = (each(0, 8, 20), each(0..2))
  model.check_split(
    List.filled_by(365, i => i),
    Options { block_size: each(none, some(day * 30)) },
    asked => split_periods(whole_days(365), day * buffer, seed, asked),
    (i, j) => (i - j).abs() <= buffer,
  )
}

test "a plan follows the rules with any number of blocks per fold" {
  (buffer, seed) = (each(0, 8), each(0..2))
  model.check_split(
    List.filled_by(100, i => i),
    Options<Duration> { blocks_per_fold: each(1, 2, 3, 7, Int.max_value()) },
    asked => split_periods(whole_days(100), day * buffer, seed, asked),
    (i, j) => (i - j).abs() <= buffer,
  )
}

test "blocks are halved just until they're within blocks_per_fold, or are one place" {
  // These are a tick apart, so an inner block holds a power of two. An equal fold is 64.
  periods = instants(320, 1us)
  (blocks_per_fold, size) = each((1, 64), (2, 32), (3, 16), (4, 16), (5, 8), (64, 1), (65, 1))
  sizes = model.block_sizes(split_periods(periods, 0s, each(0..10), Options { blocks_per_fold }))
  expect sizes.all(block => block <= max(64 / blocks_per_fold, 1))
  expect sizes[1..sizes.size - 1].all(inner => inner == size)
}

test "a single split has 4 blocks per fold by default" {
  seed = each(0..10)
  expect split_periods(whole_days(365), 25h, seed, Options { blocks_per_fold: 4 })
    == split_periods(whole_days(365), 25h, seed)
}

test "a year of days is split evenly, and a gap of just the buffer is too near" {
  seed = each(0..10)
  plan = split_periods(whole_days(365), 25h, seed)
  model.check_plan(plan, 365, (i, j) => (i - j).abs() <= 2)
  expect plan.folds.all(fold => 64 <= fold.test.size <= 82)

  narrower = split_periods(whole_days(365), 25h - 1us, seed)
  model.check_plan(narrower, 365, (i, j) => (i - j).abs() <= 1)
}

test "the same random numbers give the same plan, and others another" (seed: u32) {
  expect split_periods(whole_days(200), 1h, seed) == split_periods(whole_days(200), 1h, seed)
  expect split_periods(whole_days(200), 1h, seed).folds
    != split_periods(whole_days(200), 1h, Int(seed) + 1).folds
}

test "a block size is a length of time" {
  plan = split_periods(whole_days(70), 0s, each(0..5), Options { block_size: day * 7 })
  weeks = plan.block_of.chunks_by(block => block)
  expect weeks[1..weeks.size - 1].all(week => week.size == 7)
}

test "a record that spans all the others leaves its fold nothing to train on" {
  expect split_periods(whole_days(100) + [period(0s, day * 100)], 0s, 1) fails :too_little_training(
    _
  )
}

test "the earliest and latest moments are no trouble" {
  first = Moment.checked_from_micros(-(1 << 59)) else panic("it's in range")
  last = Moment.checked_from_micros(1 << 59) else panic("it's in range")
  ends = [Period { start: last, end: last }, Period { start: first, end: first }]
  expect split_periods(ends, last - first - 1us, 1, Options { fold_count: 2 }).cost.withheld == 0
  expect split_periods(ends, last - first, 1, Options { fold_count: 2 }) fails :too_little_training(
    _
  )
}
