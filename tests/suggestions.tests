import folds { Period, Point, Site }
import random
import ./records { day, equator, instants, line, period, plateaus, wave }
import ./seeded { split_periods, split_points, split_sites }

// A square field of 100 by 100 values. Each is the sum of a patch of 6 by 6 random numbers, so
// values that are 5 apart are still similar, and those that are 8.5 apart share nothing.
fn field(seed: Int) -> List<Point> {
  var rng = random.new(seed)
  noise = List.filled_by(106, _ => List.filled_by(106, _ => rng.normal()))
  List.filled_by(10_000, i => {
    (x, y) = (i / 100, i % 100)
    Point { x: F64(x), y: F64(y), value: noise[x..x + 6].sum(row => row[y..y + 6].sum()) }
  })
}

test "a plan for points comes with the suggestion, in their unit" {
  points = field(1).map(p => Point { ..p, x: 10.0 * p.x, y: 10.0 * p.y })
  plan = split_points(points, 10.0, 1)
  expect plan.suggestion == folds.suggest_for_points(points)
  expect plan.suggestion.buffer is some(buffer) and 50.0 <= buffer <= 85.0
}

test "a suggestion for sites is in meters" {
  kilometer = 1.0 / 111.195
  sites = field(2)
    .map(p => Site { latitude: p.y * kilometer, longitude: p.x * kilometer, value: p.value })
  plan = split_sites(sites, 1000.0, 1)
  expect plan.suggestion.buffer is some(buffer) and 4999.0 <= buffer <= 8500.0
}

test "distances between far sites are along the surface" {
  sites = equator(36, 10.0, i => F64(i))
  expect folds.suggest_for_sites(sites).bands.last() is some(band)
    and band.up_to.is_near(20_015_114.4, 5.0)
}

test "a suggestion for periods is the time between one's end and the other's start" {
  var rng = random.new(1)
  noise = List.filled_by(5003, _ => rng.normal())
  shifts = List.filled_by(5000, i => {
    Period { ..period(day * i, day * i + 8h), value: noise[i..i + 3].sum() }
  })

  expect split_periods(shifts, 0s, 1).suggestion.buffer == 40h
}

test "records without values are split, with no suggestion" {
  plan = split_points(line(100), 1.0, 1)
  expect plan.suggestion.buffer is none and plan.suggestion.bands.is_empty()
}

test "any records get bands in rising order, and a buffer that ends one of them" (
  cells: List<(i8, i8, i8)>,
) {
  points = cells.repeat(3).map(((x, y, value)) => Point { x: F64(x), y: F64(y), value: F64(value) })
  suggestion = folds.suggest_for_points(points)
  ends = suggestion.bands.map(band => band.up_to)
  expect ends.is_sorted()
    and suggestion.bands.all(band => band.pairs >= 30 and band.similarity <= 1.0)
  if suggestion.buffer is some(buffer) { expect buffer == 0.0 or ends.has(buffer) }
}

test "the order of the records makes no difference" {
  var rng = random.new(1), points = field(3)
  in_rows = folds.suggest_for_points(points)
  rng.shuffle(edit points)
  shuffled = folds.suggest_for_points(points)
  expect shuffled == in_rows

  // So many records also get larger bands, which are steadier.
  expect shuffled.bands.all(band => band.pairs >= 2000)
}

test "a suggestion for periods is exact to the microsecond" {
  ends = folds.suggest_for_periods(instants(100, 1us, i => F64(i))).bands.map(band => band.up_to)
  expect ends.first_items(3) == [1us, 2us, 3us]
}

// A row of 200 stations, each with a year of daily readings in date order. Stations that are up to
// 4 apart resemble each other, but the seasons account for most of the variance.
fn weather() -> List<Point> {
  var rng = random.new(1)
  noise = List.filled_by(205, _ => rng.normal())
  List.filled_by(200 * 365, i => {
    (station, season) = (i / 365, 10.5 * wave(i % 365, 365.0))
    Point { x: F64(station), value: noise[station..station + 5].sum() + season }
  })
}

test "stations are compared over all of their readings, and not just those that are listed close" {
  suggestion = folds.suggest_for_points(weather())
  expect suggestion.buffer == 2.0

  // These are the similarities over every pair.
  for apart, similarity in [0.084, 0.073, 0.059, 0.043] {
    expect suggestion.bands[apart].similarity.is_near(similarity, 0.01)
  }
}

fn shuffled<T: Copy>(take records: List<T>, edit rng: random.Rng) -> List<T> {
  rng.shuffle(edit records)
  records
}

test "the order of periods makes no difference, even if they share midpoints" (seed: Int) {
  var rng = random.new(seed)
  hours = rng.between(1, 100)
  periods = List.filled_by(rng.between(100, 500), _ => {
    (middle, half) = (Moment.epoch() + 1h * rng.below(hours), 1h * rng.below(3))
    Period {
      start: middle - half,
      end: middle + half + 1us * rng.below(2),
      value: F64(rng.below(4)),
    }
  })

  expect folds.suggest_for_periods(periods)
    == folds.suggest_for_periods(shuffled(periods, edit rng))
}

test "the order of points makes no difference, even if they share places" (seed: Int) {
  var rng = random.new(seed)
  side = rng.between(1, 20)
  points = List.filled_by(rng.between(100, 500), _ => Point {
    x: F64(rng.below(side)),
    y: F64(rng.below(side)),
    value: if rng.chance(0.9) { rng.normal() } else { none },
  })

  expect folds.suggest_for_points(points) == folds.suggest_for_points(shuffled(points, edit rng))
}

test "the order of sites makes no difference, even if they cover the Earth evenly" (seed: Int) {
  var rng = random.new(seed)
  step = if rng.chance(0.5) { 30.0 } else { 30.0 * rng.float() }
  sites = List.filled_by(6 * 12, i => Site {
    latitude: step * (F64(i / 12) - 2.5),
    longitude: step * F64(i % 12),
    value: rng.normal(),
  })

  expect folds.suggest_for_sites(sites) == folds.suggest_for_sites(shuffled(sites, edit rng))
}

test "30 rising values have these exact bands" {
  suggestion = folds.suggest_for_periods(instants(30, 1h, i => F64(i)))
  expect suggestion.buffer == 12h and suggestion.similar_again_at is none
  bands = suggestion.bands
  expect bands.map(band => band.up_to) == [2h, 4h, 6h, 8h, 10h, 12h, 14h, 17h, 20h, 29h]
  expect bands.map(band => band.pairs) == [57, 53, 49, 45, 41, 37, 33, 42, 33, 45]
  expect bands[0].similarity.is_near(1.0 - 141.0 / 8835.0, 5e-10)
}

test "20,000 values always get the same sample of pairs" {
  suggestion = folds.suggest_for_points(line(20_000, plateaus))
  expect suggestion.buffer == 45.0 and suggestion.similar_again_at is none
  expect suggestion.bands.size == 98
  expect suggestion.bands[..3].map(band => (band.up_to, band.pairs, band.similarity.to_fixed(4)))
    == [(1.0, 10_177, "0.9795"), (2.0, 10_231, "0.9590"), (3.0, 7847, "0.9385")]
}
