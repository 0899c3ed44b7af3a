// A suggestion says if similarity comes back beyond its buffer.

import folds { Period, Point, Site, Suggestion }
import random
import ./records { day, equator, instants, line, period, wave }
import ./seeded { split_points }

fn suggest_for_days(value_on: fn(Int) -> F64) -> Suggestion<Duration> {
  folds.suggest_for_periods(instants(720, day, i => value_on(i)))
}

test "a ten-day cycle fades after 2 days, and is similar again at 9" {
  suggestion = suggest_for_days(i => wave(i, 10.0))
  expect suggestion.buffer == day * 2 and suggestion.similar_again_at == day * 9
}

test "a plan for the same cycle along a line says so too" {
  points = line(720, i => wave(i, 10.0))
  suggestion = split_points(points, 2.0, 1).suggestion
  expect suggestion.buffer == 2.0 and suggestion.similar_again_at == 9.0
}

test "a trend, unrelated values and equal ones are never similar again" {
  trend = suggest_for_days(i => F64(i))
  expect trend.buffer == day * 287 and trend.similar_again_at is none
  unrelated = suggest_for_days(i => F64(i.pow(3) % 1009))
  expect unrelated.buffer == 0s and unrelated.similar_again_at is none
  equal = suggest_for_days(_ => 7.0)
  expect equal.buffer is none and equal.similar_again_at is none
}

test "a perfect return that fills only one band is missed, as README.md says of weekends" {
  suggestion = suggest_for_days(i => if i % 7 >= 5 { 1.0 } else { 0.0 })
  expect suggestion.bands[6].similarity == 1.0 and suggestion.similar_again_at is none
}

test "for sites, half as far is measured along the surface" {
  // Half of the longest chord spans only 60 degrees, where half of the longest arc spans 90.
  sites = equator(360, 1.0, i => wave(i, 72.0))
  expect folds.suggest_for_sites(sites).similar_again_at is some(meters)
    and 65.0 < meters / 111_195.0 < 80.0
}

test "far bands are left out even if the last one's distance is too large for a float" {
  unit = each(1.0, 4e305)
  points = List.filled_by(720, i => Point { x: F64(i - 360) * unit, value: wave(i, 480.0) })
  expect folds.suggest_for_points(points).similar_again_at is none
}

// The rule, worked out from the bands that the caller sees.
fn expect_from_bands<D: Equal + Copy>(suggestion: Suggestion<D>, to_number: fn(D) -> F64) {
  buffer = suggestion.buffer else {
    expect suggestion.similar_again_at is none
    return
  }

  bands = suggestion.bands
  end = to_number(bands[bands.size - 1].up_to)
  later = bands.filter(band => to_number(buffer) < to_number(band.up_to) <= end / 2.0)
  var returns = List<D>()
  for i in 1..later.size {
    if later[i - 1].similarity >= 0.5 and later[i].similarity >= 0.5 {
      returns.push(later[i - 1].up_to)
    }
  }

  expect suggestion.similar_again_at == returns.first()
}

test "for any noisy cycle, each kind of record gets what its own bands show" (seed: Int) {
  var rng = random.new(seed)
  (cycle, noise) = (F64(rng.between(2, 150)), 0.7 * rng.float())
  readings = List.filled_by(rng.between(25, 120), _ => {
    at = rng.below(200)
    (at, wave(at, cycle) + noise * rng.normal())
  })

  periods = readings.map(((at, value)) => Period { ..period(1h * at, 1h * at + 20m), value })
  expect_from_bands(folds.suggest_for_periods(periods), gap => F64(gap.micros()))
  points = readings.map(((at, value)) => Point { x: 0.1 * F64(at), value })
  expect_from_bands(folds.suggest_for_points(points), gap => gap)
  sites = readings.map(((at, value)) => Site { latitude: 0.0, longitude: F64(at), value })
  expect_from_bands(folds.suggest_for_sites(sites), gap => gap)
}
