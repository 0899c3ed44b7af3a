// A split can make several tries, and keeps the cheapest.

import folds { Counts, FewBlocks, Options, Plan, Point, Shortage, Site }
import random
import ./model
import ./records { day, instants, line, period, stations }
import ./seeded { split_periods, split_points }

const seeds = 40

// Ten plots of 100 points, which are 1,000 apart.
fn plots() -> List<Point> {
  List.filled_by(1000, i => Point { x: F64(1000 * (i / 100) + i / 10 % 10), y: F64(i % 10) })
}

const whole_plots = List.filled(5, Counts { test: 200, training: 800, withheld: 0 })

test "twelve tries keep ten plots whole, and all twelve are made" {
  plan = split_points(plots(), 50.0, each(0..seeds), Options { tries: 12 })
  expect model.counts_of(plan) == whole_plots
  expect plan.tries.map(tried => tried.blocks_per_fold) == [4, 2, 1, 4, 2, 1, 4, 2, 1, 4, 2, 1]
}

test "if every try is short, the refusal has the counts of the closest" {
  options = Options<F64> { tries: 12, min_training: 801 }
  expect split_points(plots(), 50.0, each(0..seeds), options) fails :too_little_training(shortage)
    and shortage == Shortage { needed: 801, folds: whole_plots }
}

test "twelve tries find a plan for two years with a 45-day buffer" {
  (two_years, seed) = (instants(730, day), each(0..seeds))
  expect split_periods(two_years, day * 45, seed, Options { tries: 12 }).cost.share() < 0.23

  even = split_periods(two_years, day * 45, seed, Options { tries: 12, max_fold_ratio: 1.5 })
  coarsest = even.tries.filter(tried => tried.blocks_per_fold == 1)
  expect coarsest.size == 4 and coarsest.all(tried => tried.outcome is :refused(:uneven_folds(_)))
}

test "twelve tries are twelve single splits in a row" {
  seed = each(0..seeds)
  for max_fold_ratio in [3.0, 1.5] {
    model.check_tries(
      seed,
      Options<Duration> { tries: 12, max_fold_ratio },
      (edit rng, options) => {
        folds.split_periods(instants(730, day), day * 45, edit rng, options)
      },
    )
  }
}

test "of tries that cost the same, the earliest of the most even is chosen" {
  options = Options { block_size: day * 90, tries: 30 }
  plan = split_periods(instants(365, day), day * 3, each(0..seeds), options)
  expect plan.cost.withheld == 24
  expect plan.tries.size == 30 and plan.tries.all(tried => tried.blocks_per_fold is none)

  smallest = plan.folds.map(fold => fold.test.size).sorted()[0]
  for number, tried in plan.tries {
    :acceptable(counts) = tried.outcome else continue
    expect counts.sum(fold => fold.withheld) == 24
    own_smallest = counts.map(fold => fold.test).sorted()[0]
    expect own_smallest < smallest or (own_smallest == smallest and number >= plan.chosen)
  }

  expect plan.tries[plan.chosen].outcome == :acceptable(model.counts_of(plan))
}

test "if all the tries tie, the plan is that of a single split" {
  (points, seed) = (stations([30, 30, 30, 30, 10]), each(0..seeds))
  plan = split_points(points, 10.0, seed, Options { tries: 6 })
  expect plan.chosen == 0 and plan.tries.size == 6
  expect plan == Plan { ..split_points(points, 10.0, seed, Options {}), tries: plan.tries }
}

test "if all the tries are equally uneven, the refusal is that of a single split" {
  (points, seed) = (stations([31, 30, 30, 30, 10]), each(0..seeds))
  single = model.refusal_of(() => split_points(points, 10.0, seed, Options {}))
  expect single is :uneven_folds(_)
  expect model.refusal_of(() => split_points(points, 10.0, seed, Options { tries: 6 })) == single
}

test "no number of tries makes five folds of four stations" {
  points = stations([31, 30, 30, 30])
  expect split_points(points, 10.0, each(0..seeds), Options { tries: 6 }) fails :too_few_blocks(few)
    and few == FewBlocks { records: 121, blocks: 4, folds: 5 }
}

// A few records on a small grid, with settings that are tight enough for the tries to end in
// different ways. Distances are in steps of the grid.
type Survey { cells: List<(Int, Int)>, buffer: Int, options: Options<Int> }

fn Survey.new(seed: Int) -> Survey {
  var rng = random.new(seed)
  var options = Options<Int> {
    fold_count: rng.between(2, 5),
    max_fold_ratio: 1.0 + F64(rng.below(8)) / 5.0,
    tries: rng.between(1, 8),
  }

  match rng.below(3) {
    0 => options.block_size = rng.between(4, 20)
    1 => options.blocks_per_fold = rng.between(1, 5)
    else => {}
  }

  cells = List.filled_by(rng.below(40), _ => (rng.below(30), rng.below(4)))
  Survey { cells, buffer: rng.below(6), options }
}

fn Survey.options_in<D>(self, distance: fn(Int) -> D) -> Options<D> {
  Options {
    fold_count: @options.fold_count,
    block_size: @options.block_size.map(steps => distance(steps)),
    max_fold_ratio: @options.max_fold_ratio,
    blocks_per_fold: @options.blocks_per_fold,
    tries: @options.tries,
  }
}

fn Survey.points(self) -> List<Point> { @cells.map(((x, y)) => Point { x: F64(x), y: F64(y) }) }

test "every kind of split gives the best of its single splits" {
  seed = each(0..500)
  survey = Survey(seed)

  periods = survey.cells.map(((hour, length)) => period(1h * hour, 1h * (hour + length)))
  model.check_tries(seed, survey.options_in(steps => 1h * steps), (edit rng, options) => {
    folds.split_periods(periods, 1h * survey.buffer, edit rng, options)
  })

  model.check_tries(seed, survey.options_in(steps => F64(steps)), (edit rng, options) => {
    folds.split_points(survey.points(), F64(survey.buffer), edit rng, options)
  })

  // A degree is about 111 km.
  sites = survey.points().map(point => Site { latitude: point.y, longitude: point.x })
  model.check_tries(seed, survey.options_in(steps => 111e3 * F64(steps)), (edit rng, options) => {
    folds.split_sites(sites, 111e3 * F64(survey.buffer), edit rng, options)
  })
}

test "more tries never withhold more, and never turn a plan into a refusal" (seed: Int) {
  survey = Survey(seed)
  var least: Int? = none
  for tries in 1..=8 {
    options = Options { ..survey.options_in(steps => F64(steps)), tries }
    plan = split_points(survey.points(), F64(survey.buffer), seed, options) catch _ {
      expect least is none
      continue
    }

    if least is some(before) { expect plan.cost.withheld <= before }
    least = plan.cost.withheld
  }
}

test "values make no difference to the choice, and tries make none to the suggestion" {
  (options, seed) = (Options<F64> { tries: 6 }, each(0..5))
  bare = line(300)
  readings = bare.map(point => Point { ..point, value: (point.x / 5.0).sin() })
  suggestion = folds.suggest_for_points(readings)
  expect suggestion.buffer is not none
  expect split_points(readings, 3.0, seed, options)
    == Plan { ..split_points(bare, 3.0, seed, options), suggestion }
}
