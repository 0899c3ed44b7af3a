// The spec's rules, checked the slow and obvious way, with none of the package's own code.

import folds {
  Band, Counts, FewBlocks, Imbalance, Options, Outcome, Plan, Point, Refusal, Shortage,
}
import random

// `is_near` says whether a record is within the buffer of a test record, or starts during its
// embargo. It takes their positions, in that order.
pub fn check_plan<D>(plan: Plan<D>, count: Size, is_near: fn(Int, Int) -> Bool) {
  all = List.filled_by(count, i => i)
  expect plan.folds.flat_map(fold => fold.test).sorted() == all
  for fold in plan.folds {
    expect not fold.test.is_empty() and fold.test.is_sorted() and not fold.training.is_empty()
    others = all.filter(i => not fold.test.has(i))
    expect fold.withheld == others.filter(i => fold.test.any(j => is_near(i, j)))
    expect fold.training == others.filter(i => not fold.test.any(j => is_near(i, j)))

    blocks = Set.of(fold.test.map(i => plan.block_of[i]))
    expect others.all(i => not blocks.has(plan.block_of[i]))
  }

  smallest = plan.folds.map(fold => fold.test.size).sorted()[0]
  for fold in plan.folds {
    own_blocks = fold.test.group_by(i => plan.block_of[i]).values()
    expect own_blocks.any(block => fold.test.size - smallest <= block.size)
  }

  expect plan.cost.withheld == plan.folds.sum(fold => fold.withheld.size)
  expect plan.cost.withheld + plan.cost.training == count * (plan.folds.size - 1)

  chosen = plan.tries[plan.chosen]
  expect chosen.outcome == :acceptable(counts_of(plan)) and chosen.blocks == block_sizes(plan).size
}

pub fn block_sizes<D>(plan: Plan<D>) -> List<Int> {
  plan.block_of.group_by(block => block).values().map(block => block.size)
}

// Checks a split of good input, whether it's accepted or refused. `split` has to use the same
// random numbers each time. `places` has each record's coordinates, or its midpoint.
pub fn check_split<D: Copy + Owned, Place: Key + Copy>(
  places: [Place],
  options: Options<D>,
  split: fn(Options<D>) -> Plan<D> fails Refusal,
  is_near: fn(Int, Int) -> Bool,
) {
  (count, fold_count) = (places.size, options.fold_count)
  place_count = Set.of(places).size

  // There can never be a block for each of this many folds.
  too_many = count + 2
  :too_few_blocks(all) = refusal_of(() => split(Options { ..options, fold_count: too_many }))
    else panic("it's the blocks that are too few")
  expect all.records == count and all.folds == too_many and all.blocks <= place_count
  if options.block_size is none { expect all.blocks == place_count }

  lenient = Options { ..options, min_training: 1, max_fold_ratio: F64.infinity() }
  if all.blocks < fold_count {
    expect refusal_of(() => split(lenient))
      == :too_few_blocks(FewBlocks { ..all, folds: fold_count })
    return
  }

  plan = split(lenient) catch :too_little_training(shortage) {
    expect shortage.needed == 1 and shortage.folds.any(fold => fold.training == 0)
    expect shortage.folds.size == fold_count and shortage.folds.sum(fold => fold.test) == count
    expect shortage.folds.all(fold => fold.test + fold.training + fold.withheld == count)
    return
  }

  expect plan.folds.size == fold_count
  blocks_per_fold = if options.block_size is none {
    some(options.blocks_per_fold else 4)
  } else {
    none
  }

  expect plan.tries.map(tried => tried.blocks_per_fold) == [blocks_per_fold]
  check_plan(plan, count, is_near)
  if options.block_size is not none { expect block_sizes(plan).size == all.blocks }
  check_minimum(plan, min_training => split(Options { ..lenient, min_training }))
  check_ratio(plan, max_fold_ratio => split(Options { ..lenient, max_fold_ratio }))

  // A shortage is reported first, however uneven the folds are.
  expect refusal_of(() => split(Options { ..options, min_training: count, max_fold_ratio: 1.0 }))
    == :too_little_training(Shortage { needed: count, folds: counts_of(plan) })
}

pub fn counts_of<D>(plan: Plan<D>) -> List<Counts> {
  plan.folds.map(fold => Counts {
    test: fold.test.size,
    training: fold.training.size,
    withheld: fold.withheld.size,
  })
}

// The minimum decides only whether `plan` is returned, or is refused with its own counts.
fn check_minimum<D: Owned>(plan: Plan<D>, split: fn(Int?) -> Plan<D> fails Refusal) {
  counts = counts_of(plan)
  fewest = counts.map(fold => fold.training).sorted()[0]
  ordinary = F64(plan.block_of.size * (counts.size - 1)) / F64(counts.size)
  var by_default = 0
  while F64(by_default) < ordinary / 2.0 { by_default += 1 }

  for min_training in [some(fewest), some(fewest + 1), none] {
    needed = min_training else by_default
    if needed <= fewest {
      expect split(min_training).folds == plan.folds
    } else {
      expect refusal_of(() => split(min_training))
        == :too_little_training(Shortage { needed, folds: counts })
    }
  }
}

// So does the limit on the folds' ratio. It's tried in tenths, on both sides of the plan's own
// ratio.
fn check_ratio<D: Owned>(plan: Plan<D>, split: fn(F64) -> Plan<D> fails Refusal) {
  counts = counts_of(plan)
  var tenths = 10
  while counts.any(a => counts.any(b => 10 * a.test > tenths * b.test)) { tenths += 1 }

  expect split(F64(tenths) / 10.0).folds == plan.folds
  limit = F64(tenths - 1) / 10.0
  expect refusal_of(() => split(limit))
    == if tenths == 10 {
      :bad_max_fold_ratio
    } else {
      :uneven_folds(Imbalance { limit, folds: counts })
    }
}

// A single split that stands for a try. `blocks` is none if no split will tell.
type Single<D> { blocks_per_fold: Int?, blocks: Int?, outcome: Outcome, plan: Plan<D>? }

// Checks a split of good input against as many single splits in a row as it has tries.
pub fn check_tries<D: Copy + Owned + Equal>(
  seed: Int,
  options: Options<D>,
  split: fn(edit random.Rng, Options<D>) -> Plan<D> fails Refusal,
) {
  var singles_rng = random.new(seed), singles = List<Single<D>>(), turn = 4
  for _ in 0..options.tries {
    var single = Options { ..options, tries: 1 }
    if options.block_size is none and options.blocks_per_fold is none {
      single.blocks_per_fold = turn
    }

    singles.push(split_once(edit singles_rng, single, split))
    turn = if turn == 1 { 4 } else { turn / 2 }
  }

  var rng = random.new(seed)
  best = best_of(singles.map(single => single.outcome))
  if singles[best].plan is some(expected) {
    plan = split(edit rng, options)
    expect plan == Plan { ..expected, tries: plan.tries, chosen: best }
    expect plan.tries.size == singles.size
    for number, tried in plan.tries {
      single = singles[number]
      expect tried.blocks_per_fold == single.blocks_per_fold and tried.outcome == single.outcome
      if single.blocks is some(blocks) { expect tried.blocks == blocks }
    }
  } else {
    expect singles[best].outcome == :refused(refusal_of(() => split(edit rng, options)))
  }

  expect rng.next() == singles_rng.next()
}

fn split_once<D: Copy + Owned>(
  edit rng: random.Rng,
  options: Options<D>,
  split: fn(edit random.Rng, Options<D>) -> Plan<D> fails Refusal,
) -> Single<D> {
  // The same random numbers lay the same blocks for a split that's harder to refuse.
  var same_rng = copy rng
  lenient = Options { ..options, min_training: 1, max_fold_ratio: F64.infinity() }
  blocks = some(block_sizes(split(edit same_rng, lenient)).size) catch refusal {
    if refusal is :too_few_blocks(few) { some(few.blocks) } else { none }
  }

  blocks_per_fold = options.blocks_per_fold
  plan = split(edit rng, options) catch refusal {
    return Single { blocks_per_fold, blocks, outcome: :refused(refusal), plan: none }
  }

  Single { blocks_per_fold, blocks, outcome: :acceptable(counts_of(plan)), plan }
}

// Sorts the tries by kind, and narrows down those of the best kind that there is.
fn best_of(outcomes: [Outcome]) -> Int {
  var acceptable = Map<Int, List<Counts>>(), uneven = Map<Int, List<Counts>>()
  var kept = Map<Int, Int>(), blocks = Map<Int, Int>()
  for number, outcome in outcomes {
    match outcome {
      :acceptable(counts) => acceptable[number] = counts
      :refused(:uneven_folds(imbalance)) => uneven[number] = imbalance.folds
      :refused(:too_little_training(shortage)) =>
        kept[number] = shortage.folds.map(fold => fold.training).sorted()[0]
      :refused(:too_few_blocks(few)) => blocks[number] = few.blocks
      :refused(_) => panic("the input is good")
    }
  }

  least = acceptable.values().map(counts => counts.sum(fold => fold.withheld)).min()
  acceptable.retain((_, counts) => counts.sum(fold => fold.withheld) == least)
  first_most_even(acceptable)
    else first_most_even(uneven)
    else first_highest(kept)
    else first_highest(blocks)
    else panic("there's a try")
}

// Ratios are compared exactly, by multiplying them out.
fn first_most_even(tries: Map<Int, List<Counts>>) -> Int? {
  sizes = tries.values().map(counts => counts.map(fold => fold.test).sorted())
  at = try sizes.find_where(a => sizes.all(b => a[a.size - 1] * b[0] <= b[b.size - 1] * a[0]))
  tries.keys()[at]
}

fn first_highest(tries: Map<Int, Int>) -> Int? {
  amounts = tries.values()
  tries.keys()[try amounts.find(try amounts.max())]
}

pub fn refusal_of<D: Owned>(split: fn() -> Plan<D> fails Refusal) -> Refusal {
  _ = split() catch refusal { return refusal }
  panic("it should have been refused")
}

// The bands that reach to `ends`, each worked out from every one of its pairs.
pub fn bands_of_all_pairs(points: [Point], ends: [F64]) -> List<Band<F64>> {
  in_order = points.sorted_by(point => point.x)
  values = in_order.map(point => point.value else panic("it has one"))
  mean = values.sum() / F64(values.size)
  variance = values.sum(value => (value - mean).powi(2)) / F64(values.size - 1)

  // A band's end may have been rounded down a little.
  limits = ends.map(end => end + 1e-9)
  farthest = limits.last() else panic("there's a band")
  var pairs = List.filled(ends.size, 0), squares = List.filled(ends.size, 0.0)
  for i, a in in_order {
    for j in i + 1..in_order.size {
      b = in_order[j]
      if b.x - a.x > farthest { break }
      distance = ((a.x - b.x).powi(2) + (a.y - b.y).powi(2) + (a.z - b.z).powi(2)).sqrt()
      at = limits.partition_point(limit => limit < distance)
      if at == ends.size { continue }
      pairs[at] += 1
      squares[at] += (values[i] - values[j]).powi(2)
    }
  }

  List.filled_by(ends.size, at => Band {
    up_to: ends[at],
    pairs: pairs[at],
    similarity: 1.0 - squares[at] / F64(pairs[at]) / 2.0 / variance,
  })
}
