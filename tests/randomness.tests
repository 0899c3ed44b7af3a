// Every kind of split takes its chances from the caller's generator, and from nothing else.

import crc
import folds { Fold, Options }
import random
import ./records { Kind, equator, instants, line }

// The parts of a plan that are of the same type for every kind of record.
type Layout { folds: List<Fold>, block_of: List<Int> }

// Splits records in a row, which are a step apart. A step is an hour, a unit or about a kilometer.
fn split_row(kind: Kind, count: Size, block_steps: Int?, edit rng: random.Rng) -> Layout {
  match kind {
    :periods => {
      options = Options { block_size: block_steps.map(steps => 1h * steps) }
      layout_of(folds.split_periods(instants(count, 1h), 0s, edit rng, options))
    }
    :points => {
      options = Options { block_size: block_steps.map(steps => F64(steps)) }
      layout_of(folds.split_points(line(count), 0.0, edit rng, options))
    }
    :sites => {
      options = Options { block_size: block_steps.map(steps => 1000.0 * F64(steps)) }
      layout_of(folds.split_sites(equator(count, 0.009), 0.0, edit rng, options))
    }
  }
}

fn layout_of<D>(plan: folds.Plan<D>) -> Layout {
  Layout { folds: plan.folds, block_of: plan.block_of }
}

fn split_by_seed(kind: Kind, count: Size, block_steps: Int?, seed: Int) -> Layout {
  var rng = random.new(seed)
  split_row(kind, count, block_steps, edit rng)
}

test "the same seed gives the same plan, and another seed another" (kind: Kind, seed: u32) {
  for steps in [none, some(10)] {
    plan = split_by_seed(kind, 200, steps, seed)
    expect split_by_seed(kind, 200, steps, seed) == plan
    expect split_by_seed(kind, 200, steps, Int(seed) + 1).folds != plan.folds
  }
}

test "one generator gives a new plan each time, as repeated validation needs" {
  (kind, steps) = (each(Kind.all), each(none, some(10)))
  var rng = random.new(1)
  first = split_row(kind, 200, steps, edit rng)
  expect split_row(kind, 200, steps, edit rng).folds != first.folds
}

test "the caller's random numbers shift the blocks" {
  (kind, steps) = (each(Kind.all), each(none, some(10)))
  first_sizes = List.filled_by(40, seed => {
    block_of = split_by_seed(kind, 200, steps, seed).block_of
    block_of.count(block => block == block_of[0])
  })

  expect Set.of(first_sizes).size >= 5
}

test "the caller's random numbers deal the blocks, and any two may share a fold" {
  kind = each(Kind.all)

  // So few records are a block each, wherever the grid lies.
  var pairs = Set<List<Int>>()
  for seed in 0..100 {
    for fold in split_by_seed(kind, 10, none, seed).folds { _ = pairs.add(fold.test) }
  }

  expect pairs.size == 10 * 9 / 2
}

// The checksums were taken before a split could make several tries.
test "plans and refusals use the random numbers that they always have" {
  (kind, checksum) =
    each((Kind.periods, 2664252243), (Kind.points, 510048490), (Kind.sites, 2751642505))
  var rng = random.new(1), log = ""
  for count in 0..60 {
    for steps in [none, some(10)] {
      log.add("{split_row(kind, count, steps, edit rng).folds}" catch refusal { "{refusal}" })
      log.add(" {rng.next()}\n")
    }
  }

  expect log.contains("too few") and log.contains("uneven") and log.contains("withheld")
  expect crc.crc32(0, log) == checksum
}
