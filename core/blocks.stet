// Lays a randomly shifted grid of blocks over the records. A record belongs to the block that holds
// its center.

import random
import ./extent { Extent, centers_fit, max_tick, same_center }
import ./z_order { Position, Shift }

// A fitted block holds at most a quarter of a fold. Smaller blocks would balance the folds better,
// but have more edge to buffer.
const blocks_per_fold = 4

// The blocks that hold records are numbered from 0 to `count - 1`.
pub data Blocks { block_of: List<Int>, count: Size }

// Which block of a regular grid, counted along each axis.
type Cell = (u64, u64, u64)

// Part of a list that's in Z-order.
type Run { from: Int, to: Int }

// Whether the numbers from 0 to `count - 1` are all used, and no others.
pub spec fn is_numbered(block_of: [Int], count: Int) -> Bool {
  (every b in block_of { 0 <= b < count }) and every b in 0..count { block_of.has(b) }
}

// Whether records with the same center share a block.
pub spec fn keeps_places_whole(block_of: [Int], extents: [Extent]) -> Bool {
  block_of.size == extents.size and every i, a in extents {
    every j, b in extents {
      if same_center(a, b) { block_of[i] == block_of[j] }
    }
  }
}

// Whether the centers of a block's records fit in a cube of this side.
pub spec fn block_fits(block_of: [Int], extents: [Extent], block: Int, side: Int) -> Bool {
  block_of.size == extents.size and every i, a in extents {
    every j, b in extents {
      if block_of[i] == block and block_of[j] == block { centers_fit(a, b, side) }
    }
  }
}

// Blocks of one size, in ticks.
pub fn regular(extents: [Extent], side: Int, edit rng: random.Rng) -> Blocks {
  require side >= 1

  claim is_numbered(result.block_of, result.count)
  claim keeps_places_whole(result.block_of, extents)
  claim every block in result.block_of { block_fits(result.block_of, extents, block, side) }

  shift = random_shift(side, edit rng)
  var numbers = Map<Cell, Int>(), block_of = List<Int>()
  for done, extent in extents {
    invariant block_of.size == done, is_numbered(block_of, numbers.size)
    invariant every i in 0..done { numbers.get(cell_of(extents[i], shift, side)) == block_of[i] }
    invariant every _, number in numbers { 0 <= number < numbers.size }
    invariant every a, m in numbers {
      every b, n in numbers { (a == b) == (m == n) }
    }

    next = numbers.size
    block_of.push(numbers.get_or_insert(cell_of(extent, shift, side), next))
  }

  prove every a in extents {
    every b in extents {
      if cell_of(a, shift, side) == cell_of(b, shift, side) {
        centers_fit(a, b, side)
      } else {
        not same_center(a, b)
      }
    }
  } by {
    cells_have_the_side(a, b, shift, side)
  }

  Blocks { block_of, count: numbers.size }
}

fn cell_of(extent: Extent, shift: Shift, side: Int) -> Cell {
  require side >= 1

  at = z_order.position(extent, shift)
  (at.x / u64(side), at.y / u64(side), at.z / u64(side))
}

proof fn cells_have_the_side(a: Extent, b: Extent, shift: Shift, side: Int) {
  require 1 <= side <= Int.max_value(), every s in shift { s < side }

  claim if cell_of(a, shift, side) == cell_of(b, shift, side) {
    centers_fit(a, b, side)
  } else {
    not same_center(a, b)
  }
}

// Blocks that are halved where the records are dense, until each is a small part of a fold and
// there's one for every fold. Records with the same center are never parted.
pub fn fitted(extents: [Extent], fold_count: Int, edit rng: random.Rng) -> Blocks {
  require fold_count >= 1

  claim result.block_of.size == extents.size

  // A shift that's uniform over the whole lattice is also uniform for every finer grid.
  shift = random_shift(2 * max_tick, edit rng)
  positions = extents.map(extent => z_order.position(extent, shift))
  order = z_order.sorted_indexes(positions)
  runs = cut_into_runs(order.map(i => positions[i]), fold_count)

  var block_of = List.filled(extents.size, 0)
  for number, run in runs {
    for i in order[run.from..run.to] { block_of[i] = number }
  }

  Blocks { block_of, count: runs.size }
}

fn random_shift(side: Int, edit rng: random.Rng) -> Shift {
  require side >= 1

  claim every s in result { s < side }

  [u64(rng.below(side)), u64(rng.below(side)), u64(rng.below(side))]
}

fn cut_into_runs(sorted: [Position], fold_count: Int) -> List<Run> {
  require fold_count >= 1

  most = sorted.size / fold_count / blocks_per_fold
  var done = List<Run>(), pending = Heap<Run>()
  if not sorted.is_empty() { pending.push(Run { from: 0, to: sorted.size }, is_longer) }

  // Each pass makes a cut or finishes a run, and there can't be more of either than of records.
  for _ in 0..2 * sorted.size {
    run = pending.pop(is_longer) else break
    needs_cut = run.to - run.from > most or done.size + pending.size + 1 < fold_count
    if needs_cut and z_order.halve(sorted[run.from..run.to]) is some(cut) {
      pending.push(Run { ..run, to: run.from + cut }, is_longer)
      pending.push(Run { ..run, from: run.from + cut }, is_longer)
    } else {
      done.push(run)
    }
  }

  done
}

fn is_longer(a: Run, b: Run) -> Bool { a.to - a.from > b.to - b.from }
