// Lays a randomly shifted grid of blocks over the records. A record belongs to the block that holds
// its center.

import random
import ./extent { Extent, max_tick }
import ./z_order { Position, Shift }

// A fitted block holds at most a quarter of a fold. Smaller blocks would balance the folds better,
// but have more edge to buffer.
const blocks_per_fold = 4

// The blocks that hold records are numbered from 0 to `count - 1`.
pub data Blocks { block_of: List<Int>, count: Size }

// Part of a list that's in Z-order.
type Run { from: Int, to: Int }

// Blocks of one size, in ticks.
pub fn regular(extents: [Extent], side: Int, edit rng: random.Rng) -> Blocks {
  require side >= 1

  claim result.block_of.size == extents.size

  shift = random_shift(side, edit rng)
  var numbers = Map<(u64, u64, u64), Int>(), block_of = List<Int>()
  for extent in extents {
    at = z_order.position(extent, shift)
    cell = (at.x / u64(side), at.y / u64(side), at.z / u64(side))
    next = numbers.size
    block_of.push(numbers.get_or_insert(cell, next))
  }

  Blocks { block_of, count: numbers.size }
}

// Blocks that are halved where the records are dense, until each is a small part of a fold and
// there's one for every fold. Records with the same center are never parted.
pub fn fitted(extents: [Extent], fold_count: Int, edit rng: random.Rng) -> Blocks {
  require fold_count >= 1

  claim result.block_of.size == extents.size

  // A shift that's uniform over the whole lattice is also uniform for every finer grid.
  shift = random_shift(2 * max_tick, edit rng)
  positions = extents.map(extent => z_order.position(extent, shift))
  order = z_order.sorted_indexes(positions)
  runs = cut_into_runs(order.map(i => positions[i]), fold_count)

  var block_of = List.filled(extents.size, 0)
  for number, run in runs {
    for i in order[run.from..run.to] { block_of[i] = number }
  }

  Blocks { block_of, count: runs.size }
}

fn random_shift(side: Int, edit rng: random.Rng) -> Shift {
  require side >= 1

  [u64(rng.below(side)), u64(rng.below(side)), u64(rng.below(side))]
}

fn cut_into_runs(sorted: [Position], fold_count: Int) -> List<Run> {
  require fold_count >= 1

  most = sorted.size / fold_count / blocks_per_fold
  var done = List<Run>(), pending = Heap<Run>()
  if not sorted.is_empty() { pending.push(Run { from: 0, to: sorted.size }, is_longer) }

  // Each pass makes a cut or finishes a run, and there can't be more of either than of records.
  for _ in 0..2 * sorted.size {
    run = pending.pop(is_longer) else break
    needs_cut = run.to - run.from > most or done.size + pending.size + 1 < fold_count
    if needs_cut and z_order.halve(sorted[run.from..run.to]) is some(cut) {
      pending.push(Run { ..run, to: run.from + cut }, is_longer)
      pending.push(Run { ..run, from: run.from + cut }, is_longer)
    } else {
      done.push(run)
    }
  }

  done
}

fn is_longer(a: Run, b: Run) -> Bool { a.to - a.from > b.to - b.from }
