// A split of periods can pause training after each test record.

import folds { Options, Period, Plan }
import random
import ./model
import ./records { day, instants, period }
import ./seeded { split_periods }

const seeds = 40
const buffer = day * 2

fn longest() -> Duration {
  Duration.checked_from_micros(1 << 60) else panic("it's in range")
}

// For folds that each test one record, what they withhold, in the order of those records.
fn withheld_by_record(plan: Plan<Duration>) -> List<List<Int>> {
  expect plan.folds.all(fold => fold.test.size == 1)
  plan.folds.sorted_by(fold => fold.test[0]).map(fold => fold.withheld)
}

test "a record that starts at an embargo's last instant is withheld" {
  plan = split_periods(instants(5, day * 10), buffer, each(0..seeds), embargo: day * 10)
  expect withheld_by_record(plan) == [[1], [2], [3], [4], []]
  expect plan.cost == folds.Cost { withheld: 4, training: 16 }
}

test "training resumes a microsecond after an embargo" {
  plan = split_periods(instants(5, day * 10), buffer, each(0..seeds), embargo: day * 10 - 1us)
  expect withheld_by_record(plan) == [[], [], [], [], []]
}

test "an embargo runs from a test record's end, and the buffer still applies before it" {
  periods = [(0, 8), (10, 11), (17, 18), (21, 30), (40, 41)].map(((from, to)) => {
    period(day * from, day * to)
  })

  expect withheld_by_record(split_periods(periods, buffer, each(0..seeds), embargo: day * 9))
    == [[1, 2], [0, 2], [3], [], []]
}

test "an embargo that leaves too little training data is refused, with the counts" {
  (periods, seed) = (instants(5, day * 10), each(0..seeds))
  (embargo, first) = each((day * 30, (1, 1, 3)), (longest(), (1, 0, 4)))
  :too_little_training(shortage) = model.refusal_of(
    () => split_periods(periods, buffer, seed, embargo: embargo)
  ) else panic("it's the training data that's short")
  expect shortage.needed == 2

  by_record = [first, (1, 1, 3), (1, 2, 2), (1, 3, 1), (1, 4, 0)]
  expect shortage.folds.map(fold => (fold.test, fold.training, fold.withheld))
    == split_periods(periods, buffer, seed).folds.map(fold => by_record[fold.test[0]])
}

test "two years of days can hold back 2 days before a test day, and 30 after" {
  seed = each(0..seeds)
  plan = split_periods(instants(730, day), buffer, seed, embargo: day * 30)
  model.check_plan(plan, 730, (i, tested) => -2 <= i - tested <= 30)

  plain = split_periods(instants(730, day), buffer, seed)
  expect plan.block_of == plain.block_of
  expect plan.folds.map(fold => fold.test) == plain.folds.map(fold => fold.test)
}

test "twelve tries with an embargo are twelve single splits with it" {
  seed = each(0..seeds)
  twelve = Options<Duration> { tries: 12 }
  model.check_tries(seed, twelve, (edit rng, options) => {
    folds.split_periods(instants(730, day), buffer, edit rng, options, embargo: day * 30)
  })

  plan = split_periods(instants(730, day), buffer, seed, twelve, embargo: day * 30)
  for tried in plan.tries {
    :acceptable(counts) = tried.outcome else continue
    expect counts.sum(fold => fold.withheld) >= plan.cost.withheld
  }
}

test "the longest embargo reaches from the earliest moment to the latest" {
  first = Moment.epoch() - longest() / 2
  ends = [first, first + longest()].map(start => Period { start, end: start })
  options = Options<Duration> { fold_count: 2 }
  expect split_periods(ends, buffer, 1, options, longest() - 1us).cost.withheld == 0
  expect split_periods(ends, buffer, 1, options, longest()) fails :too_little_training(shortage)
    and shortage.folds.sum(fold => fold.withheld) == 1
}

// Unsorted spans of days, which may overlap or repeat. The embargo may be shorter than the buffer.
type Schedule { spans: List<(Int, Int)>, embargo_days: Int, options: Options<Duration> }

fn Schedule.new(seed: Int) -> Schedule {
  var rng = random.new(seed)
  spans = List.filled_by(rng.below(80), _ => {
    from = rng.between(-200, 200)
    (from, from + rng.below(1 << rng.below(7)))
  })

  options = Options {
    fold_count: rng.between(2, 5),
    block_size: if rng.chance(0.5) { day * rng.between(1, 80) } else { none },
  }

  Schedule { spans, embargo_days: rng.below(1 << rng.between(2, 6)), options }
}

fn Schedule.periods(self) -> List<Period> {
  @spans.map(((from, to)) => Period {
    ..period(day * from, day * to),
    value: (F64(from) / 20.0).sin(),
  })
}

test "a plan for any periods follows the rules with an embargo" {
  seed = each(0..300)
  schedule = Schedule(seed)
  embargo = day * schedule.embargo_days
  model.check_split(
    schedule.spans.map(((from, to)) => from + to),
    schedule.options,
    options => split_periods(schedule.periods(), buffer, seed, options, embargo),
    (i, tested) => {
      ((start, end), (test_start, test_end)) = (schedule.spans[i], schedule.spans[tested])
      is_in_buffer = start <= test_end + 2 and test_start <= end + 2
      is_in_buffer or test_end <= start <= test_end + schedule.embargo_days
    },
  )
}

test "an embargo counts in the choice of the cheapest try, or the closest refusal" {
  seed = each(0..300)
  schedule = Schedule(seed)
  model.check_tries(seed, Options { ..schedule.options, tries: 5 }, (edit rng, options) => {
    folds.split_periods(schedule.periods(), buffer, edit rng, options, day * schedule.embargo_days)
  })
}

test "an embargo changes no blocks, test records, random numbers or suggestion" {
  seed = each(0..300)
  schedule = Schedule(seed)
  (periods, embargo) = (schedule.periods(), day * schedule.embargo_days)
  options = Options { ..schedule.options, min_training: 1 }

  var rng = random.new(seed), plain_rng = random.new(seed)
  embargoed = some(folds.split_periods(periods, buffer, edit rng, options, embargo)) catch _ {
    none
  }

  without = some(folds.split_periods(periods, buffer, edit plain_rng, options)) catch _ { none }
  expect rng.next() == plain_rng.next()

  plan = embargoed else return
  plain = without else panic("it has at least as much to train on")
  expect plan.block_of == plain.block_of and plan.suggestion == plain.suggestion
  expect plan.folds.map(fold => fold.test) == plain.folds.map(fold => fold.test)
}

test "an embargo that's no longer than the buffer changes nothing" {
  (periods, seed) = (instants(200, day), each(0..10))
  expect split_periods(periods, buffer, seed, embargo: each(0s, day, buffer))
    == split_periods(periods, buffer, seed)
}
