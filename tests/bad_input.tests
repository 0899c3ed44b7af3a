// Which records and settings are refused, and which is reported when several are bad.

import folds { Options, Point, Refusal, Site }
import random
import ./model
import ./records { Kind, day, equator, grid, instants, line, period, stations }
import ./seeded { split_periods, split_points, split_sites }

// Options that are good apart from `faults`. Each fault is named by the refusal that it earns.
fn options_with<D>(faults: [Refusal], distance: fn(Int) -> D) -> Options<D> {
  var options = Options<D> {}
  if faults.has(:both_block_options) {
    options.block_size = distance(1)
    options.blocks_per_fold = 2
  }

  if faults.has(:bad_fold_count) { options.fold_count = 1 }
  if faults.has(:bad_min_training) { options.min_training = 0 }
  if faults.has(:bad_block_size) { options.block_size = distance(0) }
  if faults.has(:bad_max_fold_ratio) { options.max_fold_ratio = 0.0 }
  if faults.has(:bad_blocks_per_fold) { options.blocks_per_fold = 0 }
  if faults.has(:bad_tries) { options.tries = 0 }
  options
}

// Splits `count` records in a row, with input that's good apart from `faults`.
fn refusal_for(kind: Kind, count: Size, faults: [Refusal], edit rng: random.Rng) -> Refusal {
  buffer = if faults.has(:bad_buffer) { -1 } else { 1 }
  values = List.filled_by(count, i => if faults.has(:bad_value(i)) { F64.nan() } else { 0.0 })
  in_space = options_with(faults, steps => F64(steps))
  match kind {
    :periods => {
      var periods = instants(count, 1h, i => values[i])
      for i, edit record in periods {
        if faults.has(:ends_before_start(i)) { record.end -= 1us }
      }

      in_time = options_with(faults, steps => 1h * steps)
      embargo = if faults.has(:bad_embargo) { some(-1us) } else { none }
      model.refusal_of(() => folds.split_periods(periods, 1us * buffer, edit rng, in_time, embargo))
    }
    :points => {
      var points = line(count, i => values[i])
      for i, edit point in points {
        if faults.has(:bad_coordinate(i)) { point.x = F64.nan() }
        if faults.has(:coordinate_too_large(i)) { point.x = 1e14 }
      }

      model.refusal_of(() => folds.split_points(points, F64(buffer), edit rng, in_space))
    }
    :sites => {
      var sites = equator(count, 1.0, i => values[i])
      for i, edit site in sites {
        if faults.has(:off_the_globe(i)) { site.latitude = 91.0 }
      }

      model.refusal_of(() => folds.split_sites(sites, F64(buffer), edit rng, in_space))
    }
  }
}

// Everything that can be wrong with a split of ten records, in the order that it's reported.
fn faults_in_order(kind: Kind) -> List<Refusal> {
  last_options: List<Refusal> = [
    :bad_max_fold_ratio,
    :bad_blocks_per_fold,
    :both_block_options,
    :bad_tries,
  ]

  match kind {
    :periods => [Refusal.bad_buffer, :ends_before_start(3), :bad_value(0)]
      + [Refusal.bad_fold_count, :bad_min_training, :bad_block_size]
      + last_options
      + [Refusal.bad_embargo]
    :points => [Refusal.bad_buffer, :bad_block_size, :bad_coordinate(3), :bad_value(0)]
      + [Refusal.bad_fold_count, :bad_min_training]
      + last_options
      + [Refusal.coordinate_too_large(1)]
    :sites => [Refusal.bad_buffer, :bad_block_size, :off_the_globe(3), :bad_value(0)]
      + [Refusal.bad_fold_count, :bad_min_training]
      + last_options
  }
}

// Tries every combination of the faults. None may use any random numbers.
fn expect_first_is_reported(kind: Kind, count: Size, in_order: [Refusal]) {
  for combination in 1..1 << in_order.size {
    var faults = List<Refusal>()
    for bit, fault in in_order {
      if (combination >> bit) % 2 == 1 { faults.push(fault) }
    }

    var rng = random.new(combination), unused = random.new(combination)
    expect refusal_for(kind, count, faults, edit rng) == faults[0]
    expect rng.next() == unused.next()
  }
}

test "of any faults, the first in the split's order is reported, with no random numbers used" {
  kind = each(Kind.all)
  expect_first_is_reported(kind, 10, faults_in_order(kind))
}

fn names_a_record(fault: Refusal) -> Bool {
  fault is :ends_before_start(_)
    | :bad_coordinate(_)
    | :off_the_globe(_)
    | :bad_value(_)
    | :coordinate_too_large(_)
}

test "bad settings are reported even if the records are too few for the folds" {
  kind = each(Kind.all)
  settings = faults_in_order(kind).filter(fault => not names_a_record(fault))
  expect_first_is_reported(kind, each(0, 4), settings)
}

fn expect_mended_in_turn(kind: Kind, faults: [Refusal]) {
  var rng = random.new(1)
  for mended, next in faults {
    expect refusal_for(kind, 10, faults[mended..], edit rng) == next
  }
}

test "a bad block_size is reported after fold_count in time, and before the records in space" {
  expect_mended_in_turn(:periods, [
    :bad_buffer,
    :ends_before_start(3),
    :bad_value(0),
    :bad_fold_count,
    :bad_block_size,
  ])
  expect_mended_in_turn(:points, [
    :bad_buffer,
    :bad_block_size,
    :bad_coordinate(3),
    :bad_value(0),
    :bad_fold_count,
  ])
  expect_mended_in_turn(:sites, [
    :bad_buffer,
    :bad_block_size,
    :off_the_globe(3),
    :bad_value(0),
    :bad_fold_count,
  ])
}

test "of several bad records, the first is named" {
  periods = [0h, 1h, -1h, 1h, -1h].map(length => period(0s, length))
  expect split_periods(periods, 0s, 1) fails :ends_before_start(2)

  numbers = [0.0, 1.0, F64.nan(), 1.0, F64.infinity()]
  points = numbers.map(x => Point { x })
  expect split_points(points, 0.0, 1) fails :bad_coordinate(2)
  sites = numbers.map(latitude => Site { latitude, longitude: 0.0 })
  expect split_sites(sites, 0.0, 1) fails :off_the_globe(2)
  readings = numbers.map(value => Point { x: 0.0, value })
  expect split_points(readings, 0.0, 1) fails :bad_value(2)
}

test "a backward period or a negative buffer is refused" {
  expect split_periods(instants(20, day) + [period(5h, 4h)], 1h, 1) fails :ends_before_start(20)
  expect split_periods(instants(20, day), -1us, 1) fails :bad_buffer
}

test "numbers that aren't finite, and negative distances, are refused" {
  bad = each(F64.nan(), F64.infinity(), -F64.infinity())
  point = each(Point { x: bad }, Point { x: 0.0, y: bad }, Point { x: 0.0, z: bad })
  expect split_points(grid(5, 1.0) + [point], 1.0, 1) fails :bad_coordinate(25)
  expect split_points(grid(5, 1.0), each(bad, -1e-9), 1) fails :bad_buffer
  options = Options { block_size: each(bad, 0.0) }
  expect split_points(grid(5, 1.0), 1.0, 1, options) fails :bad_block_size
}

test "a site that's off the globe, or a bad buffer, is refused" {
  bad = each(
    Site { latitude: 90.1, longitude: 0.0 },
    Site { latitude: -90.1, longitude: 0.0 },
    Site { latitude: 0.0, longitude: 360.1 },
    Site { latitude: 0.0, longitude: -180.1 },
    Site { latitude: F64.nan(), longitude: 0.0 },
    Site { latitude: 0.0, longitude: F64.nan() },
  )

  good = Site { latitude: 0.0, longitude: 0.0 }
  expect split_sites([good, bad], 1.0, 1) fails :off_the_globe(1)
  expect split_sites([good], each(-1.0, F64.infinity(), F64.nan()), 1) fails :bad_buffer
  expect split_sites([], 1.0, 1) fails :too_few_blocks(_)
}

test "a value that isn't finite is refused" {
  points = [Point { x: 0.0 }, Point { x: 1.0, value: each(F64.nan(), F64.infinity()) }]
  expect folds.suggest_for_points(points) fails :bad_value(1)
}

test "a suggestion reports a bad place before a bad value, as a split does" {
  value = F64.nan()
  periods = instants(3, 1h, _ => value) + [period(5h, 4h)]
  expect folds.suggest_for_periods(periods) fails :ends_before_start(3)
  expect folds.suggest_for_periods(periods[..3]) fails :bad_value(0)
  points = line(3, _ => value) + [Point { x: F64.nan() }]
  expect folds.suggest_for_points(points) fails :bad_coordinate(3)
  sites = equator(3, 1.0, _ => value) + [Site { latitude: 91.0, longitude: 0.0 }]
  expect folds.suggest_for_sites(sites) fails :off_the_globe(3)
  expect folds.suggest_for_sites(sites[..3]) fails :bad_value(0)
}

test "options that make no sense are refused" {
  (periods, low) = (instants(9, 1us), each(0, -1))
  expect split_periods(periods, 0s, 1, Options { fold_count: each(1, low) }) fails :bad_fold_count
  expect split_periods(periods, 0s, 1, Options { min_training: low }) fails :bad_min_training
  expect split_periods(periods, 0s, 1, Options { block_size: 1us * low }) fails :bad_block_size
  expect split_periods(periods, 0s, 1, Options { blocks_per_fold: low }) fails :bad_blocks_per_fold
  both = Options { blocks_per_fold: each(1, 2), block_size: 1us }
  expect split_periods(periods, 0s, 1, both) fails :both_block_options
  expect split_periods(periods, 0s, 1, Options { tries: low }) fails :bad_tries
  expect split_points(line(9), 0.0, 1, Options { tries: low }) fails :bad_tries
  expect split_sites([], 0.0, 1, Options { tries: low }) fails :bad_tries
}

test "a limit that's under 1, or isn't a number, is a bad setting" {
  max_fold_ratio = each(0.9, 0.0, -3.0, -F64.infinity(), F64.nan())
  in_space = Options<F64> { max_fold_ratio }
  expect split_points(stations([1; 10]), 10.0, each(0..3), in_space) fails :bad_max_fold_ratio
  expect split_sites([], 0.0, 1, in_space) fails :bad_max_fold_ratio

  in_time = Options { max_fold_ratio, block_size: day * 90 }
  expect split_periods(instants(365, day), 72h, 1, in_time) fails :bad_max_fold_ratio
}

fn grid_and(stray: Point) -> List<Point> { grid(100, 1.0) + [stray] }

test "one stray coordinate is refused by its record, with no random numbers used" {
  var rng = random.new(1), unused = random.new(1)
  stray = each(Point { x: 1e14 }, Point { x: -3.4e38 }, Point { x: 0.0, y: 2e12 })
  expect folds.split_points(grid_and(stray), 1.0, edit rng) fails refusal
    and refusal == :coordinate_too_large(10_000)
    and "{refusal}" == "record 10000 has a coordinate that's too large for this buffer"
  expect rng.next() == unused.next()
}

test "bad tries are reported first, and a buffer of 0 has no limit" {
  points = grid_and(Point { x: 1e14 })
  expect split_points(points, 1.0, 1, Options { tries: 0 }) fails :bad_tries
  expect split_points(points, 0.0, 1) succeeds
}

fn split_pair(far: F64, buffer: F64) -> folds.Plan<F64> {
  ends = [Point { x: 0.0 }, Point { x: 0.0, z: far }]
  split_points(ends, buffer, 1, Options { fold_count: 2 })
}

test "the limit itself is allowed, however it was rounded, and the next float isn't" {
  (buffer, limit) =
    each((1.0, 1e12), (3e-200, 3e-188), (4.1, 4.1e12), (1.0 / 13.0, 1.0 / 13.0 * 1e12))
  sign = each(1.0, -1.0)
  expect split_pair(sign * limit, buffer) succeeds
  expect split_pair(sign * F64.from_bits(limit.bits() + 1), buffer) fails :coordinate_too_large(1)
}

test "the first record that's too large is named, after any other bad record" {
  points = [0.0, 1e13, 1e14].map(x => Point { x })
  expect split_points(points, 1.0, 1) fails :coordinate_too_large(1)
  expect split_points(points + [Point { x: F64.nan() }], 1.0, 1) fails :bad_coordinate(3)
  unknown = Point { x: 0.0, value: F64.nan() }
  expect split_points(points + [unknown], 1.0, 1) fails :bad_value(3)
}

test "sites, periods and a suggestion have no such limit" {
  expect split_sites(equator(10, 1.0), 1e-9, 1) succeeds
  expect split_periods(instants(10, day * 365), 1us, 1) succeeds
  expect folds.suggest_for_points(grid_and(Point { x: -3.4e38 })) succeeds
}
