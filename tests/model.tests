// The spec's rules, checked the slow and obvious way, with none of the package's own code.

import folds { Counts, FewBlocks, Imbalance, Options, Plan, Refusal, Shortage }

// `is_near` says whether two records, given by position, are within the buffer of each other.
pub fn check_plan<D>(plan: Plan<D>, count: Size, is_near: fn(Int, Int) -> Bool) {
  all = List.filled_by(count, i => i)
  expect plan.folds.flat_map(fold => fold.test).sorted() == all
  for fold in plan.folds {
    expect not fold.test.is_empty() and fold.test.is_sorted() and not fold.training.is_empty()
    others = all.filter(i => not fold.test.has(i))
    expect fold.withheld == others.filter(i => fold.test.any(j => is_near(i, j)))
    expect fold.training == others.filter(i => not fold.test.any(j => is_near(i, j)))

    blocks = Set.of(fold.test.map(i => plan.block_of[i]))
    expect others.all(i => not blocks.has(plan.block_of[i]))
  }

  smallest = plan.folds.map(fold => fold.test.size).sorted()[0]
  for fold in plan.folds {
    own_blocks = fold.test.group_by(i => plan.block_of[i]).values()
    expect own_blocks.any(block => fold.test.size - smallest <= block.size)
  }

  expect plan.cost.withheld == plan.folds.sum(fold => fold.withheld.size)
  expect plan.cost.withheld + plan.cost.training == count * (plan.folds.size - 1)

  chosen = plan.tries[plan.chosen]
  expect chosen.outcome == :acceptable(counts_of(plan)) and chosen.blocks == block_sizes(plan).size
}

pub fn block_sizes<D>(plan: Plan<D>) -> List<Int> {
  plan.block_of.group_by(block => block).values().map(block => block.size)
}

// Checks a split of good input, whether it's accepted or refused. `split` has to use the same
// random numbers each time. `places` has each record's coordinates, or its midpoint.
pub fn check_split<D: Copy + Owned, Place: Key + Copy>(
  places: [Place],
  options: Options<D>,
  split: fn(Options<D>) -> Plan<D> fails Refusal,
  is_near: fn(Int, Int) -> Bool,
) {
  (count, fold_count) = (places.size, options.fold_count)
  place_count = Set.of(places).size

  // There can never be a block for each of this many folds.
  too_many = count + 2
  :too_few_blocks(all) = refusal_of(() => split(Options { ..options, fold_count: too_many }))
    else panic("it's the blocks that are too few")
  expect all.records == count and all.folds == too_many and all.blocks <= place_count
  if options.block_size is none { expect all.blocks == place_count }

  lenient = Options { ..options, min_training: 1, max_fold_ratio: F64.infinity() }
  if all.blocks < fold_count {
    expect refusal_of(() => split(lenient))
      == :too_few_blocks(FewBlocks { ..all, folds: fold_count })
    return
  }

  plan = split(lenient) catch :too_little_training(shortage) {
    expect shortage.needed == 1 and shortage.folds.any(fold => fold.training == 0)
    expect shortage.folds.size == fold_count and shortage.folds.sum(fold => fold.test) == count
    expect shortage.folds.all(fold => fold.test + fold.training + fold.withheld == count)
    return
  }

  expect plan.folds.size == fold_count
  blocks_per_fold = if options.block_size is none {
    some(options.blocks_per_fold else 4)
  } else {
    none
  }

  expect plan.tries.map(tried => tried.blocks_per_fold) == [blocks_per_fold]
  check_plan(plan, count, is_near)
  if options.block_size is not none { expect block_sizes(plan).size == all.blocks }
  check_minimum(plan, min_training => split(Options { ..lenient, min_training }))
  check_ratio(plan, max_fold_ratio => split(Options { ..lenient, max_fold_ratio }))

  // A shortage is reported first, however uneven the folds are.
  expect refusal_of(() => split(Options { ..options, min_training: count, max_fold_ratio: 1.0 }))
    == :too_little_training(Shortage { needed: count, folds: counts_of(plan) })
}

pub fn counts_of<D>(plan: Plan<D>) -> List<Counts> {
  plan.folds.map(fold => Counts {
    test: fold.test.size,
    training: fold.training.size,
    withheld: fold.withheld.size,
  })
}

// The minimum decides only whether `plan` is returned, or is refused with its own counts.
fn check_minimum<D: Owned>(plan: Plan<D>, split: fn(Int?) -> Plan<D> fails Refusal) {
  counts = counts_of(plan)
  fewest = counts.map(fold => fold.training).sorted()[0]
  ordinary = F64(plan.block_of.size * (counts.size - 1)) / F64(counts.size)
  var by_default = 0
  while F64(by_default) < ordinary / 2.0 { by_default += 1 }

  for min_training in [some(fewest), some(fewest + 1), none] {
    needed = min_training else by_default
    if needed <= fewest {
      expect split(min_training).folds == plan.folds
    } else {
      expect refusal_of(() => split(min_training))
        == :too_little_training(Shortage { needed, folds: counts })
    }
  }
}

// So does the limit on the folds' ratio. It's tried in tenths, on both sides of the plan's own
// ratio.
fn check_ratio<D: Owned>(plan: Plan<D>, split: fn(F64) -> Plan<D> fails Refusal) {
  counts = counts_of(plan)
  var tenths = 10
  while counts.any(a => counts.any(b => 10 * a.test > tenths * b.test)) { tenths += 1 }

  expect split(F64(tenths) / 10.0).folds == plan.folds
  limit = F64(tenths - 1) / 10.0
  expect refusal_of(() => split(limit))
    == if tenths == 10 {
      :bad_max_fold_ratio
    } else {
      :uneven_folds(Imbalance { limit, folds: counts })
    }
}

pub fn refusal_of<D: Owned>(split: fn() -> Plan<D> fails Refusal) -> Refusal {
  _ = split() catch refusal { return refusal }
  panic("it should have been refused")
}
