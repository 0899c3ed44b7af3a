// A plan is refused if its folds are lopsided, and is otherwise left as it was dealt.

import crc
import folds { Options, Period, Plan, Point, Site }
import random

fn split_year(seed: Int, options: Options<Duration>) -> Plan<Duration> {
  var rng = random.new(seed)
  instants = List.filled_by(365, day => {
    start = Moment.epoch() + 24h * day
    Period { start, end: start }
  })

  folds.split_periods(instants, 72h, edit rng, Options { ..options, block_size: 24h * 90 })
}

fn checksum<D>(plans: [Plan<D>]) -> u32 {
  lists = plans.map(plan => (plan.block_of, plan.folds.map(f => (f.test, f.training, f.withheld))))
  crc.crc32(0, "{lists}")
}

// The checksums were taken before there was a limit on the folds' ratio.
test "a seed gives the plan that it always has" {
  expect checksum(List.filled_by(200, seed => split_year(seed, Options {}))) == 4230124797

  var rng = random.new(1)
  points = List.filled_by(500, _ => Point { x: rng.float(), y: rng.float() })
  sites = points.map(point => Site { latitude: point.y, longitude: point.x })
  expect checksum(List.filled_by(5, _ => folds.split_points(points, 0.02, edit rng))) == 1640328874
  expect checksum(List.filled_by(5, _ => folds.split_sites(sites, 2000.0, edit rng))) == 260384672
}
