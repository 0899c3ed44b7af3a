// The package's splits, each with a new generator from `seed`.

import folds { Options, Period, Plan, Point, Site }
import random

pub fn split_periods(
  periods: [Period],
  buffer: Duration,
  seed: Int,
  options: Options<Duration> = Options {},
  embargo: Duration? = none,
) -> Plan<Duration> {
  var rng = random.new(seed)
  folds.split_periods(periods, buffer, edit rng, options, embargo)
}

pub fn split_points(
  points: [Point],
  buffer: F64,
  seed: Int,
  options: Options<F64> = Options {},
) -> Plan<F64> {
  var rng = random.new(seed)
  folds.split_points(points, buffer, edit rng, options)
}

pub fn split_sites(
  sites: [Site],
  buffer: F64,
  seed: Int,
  options: Options<F64> = Options {},
) -> Plan<F64> {
  var rng = random.new(seed)
  folds.split_sites(sites, buffer, edit rng, options)
}
