// Deals whole blocks into folds of similar size.

import random
import ./blocks { Blocks, is_numbered }

const undealt = -1

// Whether no fold is empty, and none is larger than another by more than one of its own blocks.
pub spec fn is_balanced(fold_of: [Int], block_of: [Int], fold_count: Int) -> Bool {
  fold_of.size == block_of.size and every f in 0..fold_count {
    fold_of.count_of(f) > 0 and every g in 0..fold_count {
      any i, b in block_of {
        fold_of[i] == f and fold_of.count_of(f) - fold_of.count_of(g) <= block_of.count_of(b)
      }
    }
  }
}

// Whether records that share a block share a fold.
pub spec fn deals_whole_blocks(fold_of: [Int], block_of: [Int]) -> Bool {
  fold_of.size == block_of.size and every i in 0..block_of.size {
    every j in 0..block_of.size {
      if block_of[i] == block_of[j] { fold_of[i] == fold_of[j] }
    }
  }
}

// Returns the fold that tests each record, or none if too few blocks hold records.
pub fn deal(blocks: Blocks, fold_count: Int, edit rng: random.Rng) -> List<Int>? {
  require fold_count >= 1
  proved require every b in blocks.block_of { 0 <= b < blocks.count }

  claim if is_numbered(blocks.block_of, blocks.count) {
    (result is none) == (blocks.count < fold_count)
  }

  claim if result is some(fold_of) {
    deals_whole_blocks(fold_of, blocks.block_of)
      and (every f in fold_of { 0 <= f < fold_count })
      and is_balanced(fold_of, blocks.block_of, fold_count)
  }

  sizes = sizes_of(blocks)
  order = dealing_order(sizes, edit rng)
  if order.size < fold_count { return none }

  // A fold was the lightest when it got its latest block.
  spec var latest = List.filled(fold_count, undealt)
  var fold_of_block = List.filled(blocks.count, undealt), loads = List.filled(fold_count, 0)
  for done, block in order {
    invariant every b in order[..done] { 0 <= fold_of_block[b] < fold_count }
    invariant every b in order[done..] { fold_of_block[b] == undealt }
    invariant every f in 0..fold_count { loads[f] == load(blocks.block_of, fold_of_block, f) }
    invariant every f in 0..fold_count {
      if f < done { loads[f] > 0 } else { loads[f] == 0 }
    }

    invariant every f in 0..min(done, fold_count) {
      0 <= latest[f] < blocks.count
        and sizes[latest[f]] > 0
        and fold_of_block[latest[f]] == f
        and every g in 0..fold_count { loads[f] - loads[g] <= sizes[latest[f]] }
    }

    lightest = loads.find_min_by(load => load) else panic("there's at least one fold")

    fold_of_block[block] = lightest
    loads[lightest] += sizes[block]
    spec latest[lightest] = block
  }

  prove every b in blocks.block_of { sizes[b] > 0 and order.has(b) }
  fold_of = blocks.block_of.map(block => fold_of_block[block])
  prove every f in 0..fold_count { fold_of.count_of(f) == loads[f] }

  prove every f in 0..fold_count { blocks.block_of.has(latest[f]) }

  fold_of
}

fn sizes_of(blocks: Blocks) -> List<Int> {
  proved require every b in blocks.block_of { 0 <= b < blocks.count }

  claim result.size == blocks.count
  claim every b in 0..blocks.count { result[b] == blocks.block_of.count_of(b) }

  var sizes = List.filled(blocks.count, 0)
  for block in blocks.block_of { sizes[block] += 1 }

  sizes
}

// Small blocks go last, to even the folds out. Blocks within a factor of two go in random order,
// since sorting by exact size would deal well-separated clusters the same way every time.
fn dealing_order(sizes: [Int], edit rng: random.Rng) -> List<Int> {
  claim every b in result { 0 <= b < sizes.size and sizes[b] > 0 }
  claim every b, size in sizes {
    if size > 0 { result.has(b) }
  }

  claim result.all_distinct(b => b)
  claim result.size == sizes.count(size => size > 0)

  var order = List<Int>()
  for block, size in sizes {
    invariant order.all_distinct(b => b)

    if size > 0 { order.push(block) }
  }

  rng.shuffle(edit order)
  order.sort_by_int(block => -sizes[block].bit_width())
  order
}

// How many records have been dealt to a fold.
spec fn load(block_of: [Int], fold_of_block: [Int], fold: Int) -> Int {
  block_of.count(b => 0 <= b < fold_of_block.size and fold_of_block[b] == fold)
}
