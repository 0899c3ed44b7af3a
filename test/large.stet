// Splits a million records of each kind.

import folds { Period, Point, Site }
import random
import ./support/sampling { check, check_points, count }

fn check_periods(edit rng: random.Rng) {
  periods = List.filled_by(count, _ => {
    start = Moment.epoch() + 1s * rng.below(300_000_000)
    Period { start, end: start + 1s * rng.below(1 << rng.below(20)), value: rng.normal() }
  })

  check(
    "periods",
    () => folds.split_periods(periods, 48h, edit rng),
    (i, j) => {
      periods[i].start <= periods[j].end + 48h and periods[j].start <= periods[i].end + 48h
    },
  )

  var own_rng = random.new(2)
  check(
    "an embargo",
    () => folds.split_periods(periods, 48h, edit own_rng, embargo: 720h),
    (i, j) => {
      periods[i].start <= periods[j].end + 720h and periods[j].start <= periods[i].end + 48h
    },
  )
}

fn check_sites(edit rng: random.Rng) {
  sites = List.filled_by(count, _ => Site {
    latitude: 180.0 * rng.float() - 90.0,
    longitude: 360.0 * rng.float() - 180.0,
    value: rng.normal(),
  })

  check(
    "sites",
    () => folds.split_sites(sites, 300e3, edit rng),
    (i, j) => {
      (a, b) = (sites[i].latitude.to_radians(), sites[j].latitude.to_radians())
      east = (sites[i].longitude - sites[j].longitude).to_radians()
      a.sin() * b.sin() + a.cos() * b.cos() * east.cos() >= (300e3 / 6_371_008.8).cos()
    },
  )
}

fn main() {
  var rng = random.new(1)
  check_periods(edit rng)
  check_sites(edit rng)

  flat = List.filled_by(count, _ => Point { x: rng.float(), y: rng.float(), value: rng.normal() })
  check_points("a flat map", flat, 0.02)
  check_points("three tries", flat, 0.02, tries: 3)
}
