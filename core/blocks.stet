// Lays a randomly shifted grid of blocks over the records. A record belongs to the block that holds
// its center.

import random
import ./extent { Extent, centers_fit, max_tick, same_center }
import ./z_order { Position, Shift }

const unplaced = -1

// The blocks that hold records are numbered from 0 to `count - 1`.
pub data Blocks { block_of: List<Int>, count: Size }

// Which block of a regular grid, counted along each axis.
type Cell = (u64, u64, u64)

// Part of a list that's in Z-order.
type Run { from: Size, to: Size }

// Whether the numbers from 0 to `count - 1` are all used, and no others.
pub spec fn is_numbered(block_of: [Int], count: Int) -> Bool {
  (every b in block_of { 0 <= b < count }) and every b in 0..count { block_of.has(b) }
}

// Whether records with the same center share a block.
pub spec fn keeps_places_whole(block_of: [Int], extents: [Extent]) -> Bool {
  block_of.size == extents.size and every i, a in extents {
    every j, b in extents {
      if same_center(a, b) { block_of[i] == block_of[j] }
    }
  }
}

// Whether the centers of a block's records fit in a cube of this side.
pub spec fn block_fits(block_of: [Int], extents: [Extent], block: Int, side: Int) -> Bool {
  block_of.size == extents.size and every i, a in extents {
    every j, b in extents {
      if block_of[i] == block and block_of[j] == block { centers_fit(a, b, side) }
    }
  }
}

// Whether each block holds at most an equal fold divided by `blocks_per_fold`, or just one place.
pub spec fn are_small(
  block_of: [Int],
  extents: [Extent],
  fold_count: Int,
  blocks_per_fold: Int,
) -> Bool {
  every block in block_of {
    blocks_per_fold * fold_count * block_of.count_of(block) <= extents.size
      or block_fits(block_of, extents, block, 1)
  }
}

// Blocks of one size, in ticks.
pub fn regular(extents: [Extent], side: Int, edit rng: random.Rng) -> Blocks {
  require side >= 1

  claim is_numbered(result.block_of, result.count)
  claim keeps_places_whole(result.block_of, extents)
  claim every block in result.block_of { block_fits(result.block_of, extents, block, side) }

  shift = random_shift(side, edit rng)
  var numbers = Map<Cell, Int>(), block_of = List<Int>()
  for done, extent in extents {
    invariant block_of.size == done, is_numbered(block_of, numbers.size)
    invariant every i in 0..done { numbers.get(cell_of(extents[i], shift, side)) == block_of[i] }
    invariant every _, number in numbers { 0 <= number < numbers.size }
    invariant every a, m in numbers {
      every b, n in numbers { (a == b) == (m == n) }
    }

    next = numbers.size
    block_of.push(numbers.get_or_insert(cell_of(extent, shift, side), next))
  }

  prove every a in extents {
    every b in extents {
      if cell_of(a, shift, side) == cell_of(b, shift, side) {
        centers_fit(a, b, side)
      } else {
        not same_center(a, b)
      }
    }
  }

  Blocks { block_of, count: numbers.size }
}

fn cell_of(extent: Extent, shift: Shift, side: Int) -> Cell {
  require side >= 1

  at = z_order.position(extent, shift)
  (at.x / u64(side), at.y / u64(side), at.z / u64(side))
}

// Blocks that are halved where the records are dense, until `blocks_per_fold` of them fit in an
// equal fold and there's one for every fold. Records with the same center are never parted.
pub fn fitted(
  extents: [Extent],
  fold_count: Int,
  blocks_per_fold: Int,
  edit rng: random.Rng,
) -> Blocks {
  require fold_count >= 1, blocks_per_fold >= 1

  claim is_numbered(result.block_of, result.count)
  claim keeps_places_whole(result.block_of, extents)
  claim are_small(result.block_of, extents, fold_count, blocks_per_fold)
  claim result.count >= fold_count
    or every block in result.block_of { block_fits(result.block_of, extents, block, 1) }

  // A shift that's uniform over the whole lattice is also uniform for every finer grid.
  shift = random_shift(2 * max_tick, edit rng)
  positions = extents.map(extent => z_order.position(extent, shift))
  order = z_order.sorted_indexes(positions)
  sorted = order.map(i => positions[i])
  runs = cut_into_runs(sorted, fold_count, blocks_per_fold)
  block_of = number_runs(runs, order)

  prove every i, a in extents {
    every j, b in extents { same_center(a, b) == (positions[i] == positions[j]) }
  }

  prove every number, run in runs {
    if is_one_place(run, sorted) { block_fits(block_of, extents, number, 1) }
  }

  prove every k in 0..order.size {
    every m in 0..order.size {
      if sorted[k] == sorted[m] { block_of[order[k]] == block_of[order[m]] }
    }
  }

  Blocks { block_of, count: runs.size }
}

// Returns the number of each record's run, where `order` lists the records as the runs count them.
fn number_runs(runs: [Run], order: [Int]) -> List<Int> {
  proved require order.all_distinct(i => i), every i in order { 0 <= i < order.size }
  proved require is_partition(runs, order.size)

  claim result.size == order.size
  claim every k, i in order {
    0 <= result[i] < runs.size and runs[result[i]].from <= k < runs[result[i]].to
  }

  claim every number, run in runs {
    every k in run.from..run.to { result[order[k]] == number }
  }

  claim every number, run in runs { result.count_of(number) <= run.to - run.from }

  var block_of = List.filled(order.size, unplaced)
  for number, run in runs {
    for at in run.from..run.to {
      invariant every n, done in runs[..number] {
        every k in done.from..done.to { block_of[order[k]] == n }
      }

      invariant every k in run.from..at { block_of[order[k]] == number }
      invariant every n in 0..runs.size {
        block_of.count_of(n)
          <= if n < number {
            runs[n].to - runs[n].from
          } else if n == number {
            at - run.from
          } else {
            0
          }
      }

      block_of[order[at]] = number
    }
  }

  block_of
}

spec fn runs_at(runs: [Run], k: Int) -> Int { runs.count(run => run.from <= k < run.to) }

// Whether each of `size` items is in exactly one run, and no run is empty.
spec fn is_partition(runs: [Run], size: Int) -> Bool {
  (every run in runs { 0 <= run.from < run.to <= size })
    and every k in 0..size { runs_at(runs, k) == 1 }
}

// Whether a run isn't empty, and neither of its ends parts equal positions.
spec fn is_whole(run: Run, sorted: [Position]) -> Bool {
  0 <= run.from < run.to <= sorted.size
    and (run.from == 0 or sorted[run.from - 1] != sorted[run.from])
    and (run.to == sorted.size or sorted[run.to - 1] != sorted[run.to])
}

spec fn is_one_place(run: Run, sorted: [Position]) -> Bool {
  0 <= run.from < run.to <= sorted.size and sorted[run.from] == sorted[run.to - 1]
}

fn random_shift(side: Int, edit rng: random.Rng) -> Shift {
  require side >= 1

  claim every s in result { s < side }

  [rng.below(side), rng.below(side), rng.below(side)]
}

fn cut_into_runs(sorted: [Position], fold_count: Int, blocks_per_fold: Int) -> List<Run> {
  require fold_count >= 1, blocks_per_fold >= 1

  claim is_partition(result, sorted.size)
  claim every run in result { is_whole(run, sorted) }
  claim every run in result {
    blocks_per_fold * fold_count * (run.to - run.from) <= sorted.size or is_one_place(run, sorted)
  }

  claim result.size >= fold_count or every run in result { is_one_place(run, sorted) }

  most = sorted.size / fold_count / blocks_per_fold
  var done = List<Run>(), pending = Heap<Run>()
  if not sorted.is_empty() { pending.push(Run { from: 0, to: sorted.size }, is_longer) }

  // Each pass makes a cut or finishes a run, and there can't be more of either than of records.
  for pass in 0..2 * sorted.size {
    invariant every run in pending.items() { is_whole(run, sorted) }
    invariant every run in done {
      is_whole(run, sorted) and (run.to - run.from <= most or is_one_place(run, sorted))
    }

    invariant every k in 0..sorted.size { runs_at(done, k) + runs_at(pending.items(), k) == 1 }
    invariant pending.items().sum(run => 2 * (run.to - run.from) - 1) <= 2 * sorted.size - pass
    invariant done.size + pending.size >= fold_count
      or every run in done { is_one_place(run, sorted) }

    run = pending.pop(is_longer) else break
    needs_cut = run.to - run.from > most or done.size + pending.size + 1 < fold_count
    if needs_cut and z_order.halve(sorted[run.from..run.to]) is some(cut) {
      pending.push(Run { ..run, to: run.from + cut }, is_longer)
      pending.push(Run { ..run, from: run.from + cut }, is_longer)
    } else {
      done.push(run)
    }
  }

  done
}

fn is_longer(a: Run, b: Run) -> Bool { a.to - a.from > b.to - b.from }
