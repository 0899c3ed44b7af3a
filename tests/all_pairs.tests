// A band's similarity is close to what all of its pairs would give.

import folds { Period, Point, Site }
import math { tau }
import random
import ./model
import ./records { instants, line, period, wave }

fn day_or_night(i: Int) -> F64 {
  if i % 2 == 0 { 1.0 } else { -1.0 }
}

test "a daily cycle doesn't cut short the buffer that the seasons need" {
  readings = if each(true, false) {
    instants(17_520, 1h, i => 10.0 * wave(i, 8760.0) + 8.0 * wave(i, 24.0))
  } else {
    instants(1460, 12h, i => 10.0 * wave(i, 730.0) + 6.0 * day_or_night(i))
  }

  buffer = folds.suggest_for_periods(readings).buffer else panic("it fades")
  expect 24h * 82 <= buffer <= 24h * 100
}

test "a daily cycle doesn't cut short the buffer that a trend needs" {
  readings = instants(7300, 12h, i => F64(i) / 730.0 + 3.0 * day_or_night(i))
  buffer = folds.suggest_for_periods(readings).buffer else panic("it fades")
  expect 24h * 1250 <= buffer <= 24h * 1550
}

test "one outlier doesn't change how far moving sums are similar" {
  var rng = random.new(1)
  noise = List.filled_by(20_040, _ => rng.normal())
  outlier = each(2000, 4000, 6000, 8000, 10_000)
  suggestion = folds.suggest_for_points(line(20_000, i => {
    if i == outlier { 999.0 } else { noise[i..i + 40].sum() }
  }))

  expect suggestion.buffer is some(buffer) and 27.0 <= buffer <= 36.0
  expect suggestion.bands[..3].all(band => 0.35 <= band.similarity <= 0.48)
}

fn one_at(record: Int, i: Int) -> F64 {
  if i == record { 1.0 } else { 0.0 }
}

test "zeros with a single 1 need no buffer in time" {
  expect folds.suggest_for_periods(instants(100_000, 1h, i => one_at(50_000, i))).buffer == 0s
}

test "zeros with a single 1 need no buffer on the equator" {
  sites = List.filled_by(100_000, i => {
    Site { latitude: 0.0, longitude: F64(i) / 1000.0, value: one_at(50_000, i) }
  })

  expect folds.suggest_for_sites(sites).buffer == 0.0
}

test "zeros with a single 1 need no buffer on a grid" {
  points = List.filled_by(300 * 300, i => on_grid(i, 300, 1, one_at(150 * 300 + 150, i)))
  expect folds.suggest_for_points(points).buffer == 0.0
}

// Up to 140 records are few enough for the sample to take every pair.
test "the bands of a few records are a plain variogram of all their pairs" (seed: Int) {
  var rng = random.new(seed)
  side = rng.between(2, 30)
  points = List.filled_by(rng.between(30, 140), _ => {
    (x, y, z) = (F64(rng.below(side)), F64(rng.below(side)), F64(rng.below(2)))
    Point { x, y, z, value: x + rng.normal() }
  })

  bands = folds.suggest_for_points(points).bands
  for at, exact in model.bands_of_all_pairs(points, bands.map(band => band.up_to)) {
    expect bands[at].pairs == exact.pairs
    expect bands[at].similarity.is_near(exact.similarity, 1e-9)
  }

  expect bands.sum(band => band.pairs) == points.size * (points.size - 1) / 2
}

// Checks each band that ends within `reach`. A similarity that's below 0 has no limit, so there the
// tolerance grows with it.
fn expect_like_all_pairs(points: [Point], reach: F64 = F64.infinity()) {
  bands = folds.suggest_for_points(points).bands.filter(band => band.up_to <= reach)
  expect not bands.is_empty()
  for at, exact in model.bands_of_all_pairs(points, bands.map(band => band.up_to)) {
    expect bands[at].pairs <= exact.pairs
    expect bands[at].similarity.is_near(exact.similarity, 0.05 * max(1.0 - exact.similarity, 1.0))
  }
}

// Record `i` of a grid that's `height` by `depth`, and as long as it has to be.
fn on_grid(i: Int, height: Int, depth: Int, value: F64) -> Point {
  Point { x: F64(i / depth / height), y: F64(i / depth % height), z: F64(i % depth), value }
}

test "any cycle on top of a season or a trend gets the bands of all its pairs" (seed: Int) {
  var rng = random.new(seed)
  count = rng.between(200, 600)
  (height, depth) = if rng.chance(0.5) { (1, 1) } else { (rng.between(1, 20), rng.between(1, 3)) }
  cycle = if rng.chance(0.7) { F64(rng.between(2, 24)) } else { 2.0 + 30.0 * rng.float() }
  (season, trend) = (2.0 * rng.float(), 4.0 * rng.float())
  expect_like_all_pairs(List.filled_by(count, i => {
    slow = season * wave(i, F64(count) / 2.0) + trend * F64(i) / F64(count)
    on_grid(i, height, depth, slow + (tau * F64(i) / cycle).cos())
  }))
}

// Values that are similar over a few records. They may be very skewed, and have up to 5 outliers.
fn wild_values(count: Size, edit rng: random.Rng) -> List<F64> {
  noise = List.filled_by(count + 4, _ => rng.normal())
  (window, skew) = (rng.between(1, 4), 2.5 * rng.float())
  var values = List.filled_by(count, i => {
    (skew * noise[i..i + window].sum() / F64(window).sqrt()).exp()
  })

  for _ in 0..rng.between(0, 5) {
    values[rng.below(count)] = rng.normal() * 1e6.pow(rng.float())
  }

  values
}

test "any skew and outliers get the bands of all their pairs" (seed: Int) {
  var rng = random.new(seed)
  values = wild_values(rng.between(200, 600), edit rng)
  (height, depth) = (rng.between(1, 20), rng.between(1, 3))
  expect_like_all_pairs(List.filled_by(values.size, i => on_grid(i, height, depth, values[i])))
}

test "so do their nearest bands, where even neighbors are too many to measure" (seed: Int) {
  set_time_limit(120s)
  var rng = random.new(seed)
  values = wild_values(rng.between(20_000, 30_000), edit rng)
  height = rng.between(1, 4)
  expect_like_all_pairs(List.filled_by(values.size, i => on_grid(i, height, 1, values[i])), 6.0)
}

test "spans that all overlap are no more alike than any two records" {
  periods = List.filled_by(3000, i => Period { ..period(1s * i, 1h), value: F64(i) })
  suggestion = folds.suggest_for_periods(periods)
  expect suggestion.buffer == 0s and suggestion.bands.size == 1
  expect suggestion.bands[0].similarity.is_near(0.0, 1e-9)
}
