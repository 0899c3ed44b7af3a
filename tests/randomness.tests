// Every kind of split takes its chances from the caller's generator, and from nothing else.

import crc
import folds { Fold, Options, Plan, Point, Site }
import random
import ./records { Kind, day, equator, instants, line, plateaus }
import ./seeded { split_periods }

// The parts of a plan that are of the same type for every kind of record.
type Layout { folds: List<Fold>, block_of: List<Int> }

// Splits records in a row, which are a step apart. A step is an hour, a unit or about a kilometer.
fn split_row(kind: Kind, count: Size, block_steps: Int?, edit rng: random.Rng) -> Layout {
  match kind {
    :periods => {
      options = Options { block_size: block_steps.map(steps => 1h * steps) }
      layout_of(folds.split_periods(instants(count, 1h), 0s, edit rng, options))
    }
    :points => {
      options = Options { block_size: block_steps.map(steps => F64(steps)) }
      layout_of(folds.split_points(line(count), 0.0, edit rng, options))
    }
    :sites => {
      options = Options { block_size: block_steps.map(steps => 1000.0 * F64(steps)) }
      layout_of(folds.split_sites(equator(count, 0.009), 0.0, edit rng, options))
    }
  }
}

fn layout_of<D>(plan: Plan<D>) -> Layout { Layout { folds: plan.folds, block_of: plan.block_of } }

fn split_by_seed(kind: Kind, count: Size, block_steps: Int?, seed: Int) -> Layout {
  var rng = random.new(seed)
  split_row(kind, count, block_steps, edit rng)
}

test "the same seed gives the same plan, and another seed another" (kind: Kind, seed: u32) {
  for steps in [none, some(10)] {
    plan = split_by_seed(kind, 200, steps, seed)
    expect split_by_seed(kind, 200, steps, seed) == plan
    expect split_by_seed(kind, 200, steps, Int(seed) + 1).folds != plan.folds
  }
}

test "one generator gives a new plan each time, as repeated validation needs" {
  (kind, steps) = (each(Kind.all), each(none, some(10)))
  var rng = random.new(1)
  first = split_row(kind, 200, steps, edit rng)
  expect split_row(kind, 200, steps, edit rng).folds != first.folds
}

test "the caller's random numbers shift the blocks" {
  (kind, steps) = (each(Kind.all), each(none, some(10)))
  first_sizes = List.filled_by(40, seed => {
    block_of = split_by_seed(kind, 200, steps, seed).block_of
    block_of.count(block => block == block_of[0])
  })

  expect Set.of(first_sizes).size >= 5
}

test "the caller's random numbers deal the blocks, and any two may share a fold" {
  kind = each(Kind.all)

  // So few records are a block each, wherever the grid lies.
  var pairs = Set<List<Int>>()
  for seed in 0..100 {
    for fold in split_by_seed(kind, 10, none, seed).folds { _ = pairs.add(fold.test) }
  }

  expect pairs.size == 10 * 9 / 2
}

// Callers repeat a validation from its seed, so the checksums in this file must never change.
test "plans and refusals use the random numbers that they always have" {
  (kind, expected) =
    each((Kind.periods, 2664252243), (Kind.points, 510048490), (Kind.sites, 2751642505))
  var rng = random.new(1), log = ""
  for count in 0..60 {
    for steps in [none, some(10)] {
      log.add("{split_row(kind, count, steps, edit rng).folds}" catch refusal { "{refusal}" })
      log.add(" {rng.next()}\n")
    }
  }

  expect log.contains("too few") and log.contains("uneven") and log.contains("withheld")
  expect crc.crc32(0, log) == expected
}

fn checksum<D>(plans: [Plan<D>]) -> u32 {
  lists = plans.map(plan => (plan.block_of, plan.folds.map(f => (f.test, f.training, f.withheld))))
  crc.crc32(0, "{lists}")
}

test "a seed gives the plan that it always has" {
  options = Options { block_size: day * 90, max_fold_ratio: F64.infinity() }
  years = List.filled_by(200, seed => split_periods(instants(365, day), 72h, seed, options))
  expect checksum(years) == 4230124797

  var rng = random.new(1)
  points = List.filled_by(500, _ => Point { x: rng.float(), y: rng.float() })
  sites = points.map(point => Site { latitude: point.y, longitude: point.x })
  expect checksum(List.filled_by(5, _ => folds.split_points(points, 0.02, edit rng))) == 1640328874
  expect checksum(List.filled_by(5, _ => folds.split_sites(sites, 2000.0, edit rng))) == 260384672
}

test "a suggestion that's sampled uses none of the caller's random numbers" {
  seed = each(0..3)
  var rng = random.new(seed), bare_rng = random.new(seed)
  plan = folds.split_points(line(20_000, plateaus), 10.0, edit rng)
  bare = folds.split_points(line(20_000), 10.0, edit bare_rng)
  expect plan.folds == bare.folds and rng.next() == bare_rng.next()
}
