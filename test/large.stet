// Splits a million records of each kind, and in shapes that are hard for a search, and checks a
// sample of each plan the slow way.

import folds { Options, Period, Point, Site }
import random

const count = 1_000_000

fn check<D>(
  name: Str,
  split: fn() -> folds.Plan<D> fails folds.Refusal,
  is_near: fn(Int, Int) -> Bool,
) {
  started = Clock.monotonic()
  plan = split()
  took = Clock.monotonic() - started
  sizes = plan.folds.map(fold => fold.test.size)
  Console.print("{name}: {took}, folds of {sizes}, cost {plan.cost.share().to_fixed(3)}")

  if sizes.sum() != count { panic("{name}: the folds don't test every record") }
  var rng = random.new(2)
  for fold in plan.folds {
    for i in rng.sample(fold.training, min(5, fold.training.size)) {
      if fold.test.any(j => is_near(i, j)) { panic("{name}: record {i} leaks") }
    }

    for i in rng.sample(fold.withheld, min(5, fold.withheld.size)) {
      if not fold.test.any(j => is_near(i, j)) {
        panic("{name}: record {i} is withheld for nothing")
      }
    }
  }
}

fn check_points(name: Str, points: [Point], buffer: F64, block_size: F64? = none) {
  var rng = random.new(1)
  options = Options { min_training: 1, block_size }
  check(
    name,
    () => folds.split_points(points, buffer, edit rng, options),
    (i, j) => {
      (a, b) = (points[i], points[j])
      (a.x - b.x).powi(2) + (a.y - b.y).powi(2) + (a.z - b.z).powi(2) <= buffer * buffer
    },
  )
}

fn check_periods(edit rng: random.Rng) {
  periods = List.filled_by(count, _ => {
    start = Moment.epoch() + 1s * rng.below(300_000_000)
    Period { start, end: start + 1s * rng.below(1 << rng.below(20)), value: rng.normal() }
  })

  check(
    "periods",
    () => folds.split_periods(periods, 48h, edit rng),
    (i, j) => {
      periods[i].start <= periods[j].end + 48h and periods[j].start <= periods[i].end + 48h
    },
  )
}

fn check_sites(edit rng: random.Rng) {
  sites = List.filled_by(count, _ => Site {
    latitude: 180.0 * rng.float() - 90.0,
    longitude: 360.0 * rng.float() - 180.0,
    value: rng.normal(),
  })

  check(
    "sites",
    () => folds.split_sites(sites, 300e3, edit rng),
    (i, j) => {
      (a, b) = (sites[i].latitude.to_radians(), sites[j].latitude.to_radians())
      east = (sites[i].longitude - sites[j].longitude).to_radians()
      a.sin() * b.sin() + a.cos() * b.cos() * east.cos() >= (300e3 / 6_371_008.8).cos()
    },
  )
}

fn main() {
  var rng = random.new(1)
  check_periods(edit rng)
  check_sites(edit rng)

  flat = List.filled_by(count, _ => Point { x: rng.float(), y: rng.float(), value: rng.normal() })
  check_points("a flat map", flat, 0.02)
  check_points("a wide buffer", flat, 0.15)
  check_points("tiny blocks", flat, 0.0003, 0.0005)
  check_points("a volume", flat.map(p => Point { ..p, z: rng.float() }), 0.05)
  check_points("100 stations", flat.map(p => Point { ..p, x: (100.0 * p.x).floor(), y: 0.0 }), 1.5)
}
