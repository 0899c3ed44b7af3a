// Orders extents along a Z-order curve, which visits every block of a grid before it goes on to the
// next, for grids of side 1, 2, 4 and so on. So each block is one run of the sorted list.

import ./extent { Distance, Extent, Span, max_tick, midpoint }

part ordering

// Where an extent's center is, counted from the corner of the grids.
pub data Position { x: u64, y: u64, z: u64 }

// How far the grids are moved along each axis.
pub type Shift = [Distance; 3]

pub const no_shift: Shift = [0, 0, 0]

pub fn position(extent: Extent, shift: Shift = no_shift) -> Position {
  claim result.x == midpoint(extent.x) + max_tick + shift[0]
  claim result.y == midpoint(extent.y) + max_tick + shift[1]
  claim result.z == midpoint(extent.z) + max_tick + shift[2]

  Position {
    x: center(extent.x) + u64(shift[0]),
    y: center(extent.y) + u64(shift[1]),
    z: center(extent.z) + u64(shift[2]),
  }
}

fn center(span: Span) -> u64 { u64((span.low + span.high + 2 * max_tick) / 2) }

// Ranks the coarsest grid line that runs between two positions. A coarser line has a higher rank,
// and equal positions give 0.
fn separation(a: Position, b: Position) -> Int {
  max(line_rank(a.x ^ b.x, 2), max(line_rank(a.y ^ b.y, 1), line_rank(a.z ^ b.z, 0)))
}

fn line_rank(differing_bits: u64, axis_rank: u8) -> Int {
  if differing_bits == 0 { 0 } else { 3 * (64 - differing_bits.leading_zeros()) + axis_rank }
}

pub fn is_before(a: Position, b: Position) -> Bool {
  match separation(a, b) % 3 {
    2 => a.x < b.x
    1 => a.y < b.y
    else => a.z < b.z
  }
}

// Whether equal positions are next to each other, as they are once they're sorted.
pub spec fn is_grouped(run: [Position]) -> Bool {
  every k in 0..run.size {
    every j in 0..k {
      every i in 0..j {
        if run[i] == run[k] { run[j] == run[k] }
      }
    }
  }
}

// The positions' indexes, in the order of the curve.
pub fn sorted_indexes(positions: [Position]) -> List<Int> {
  claim result.size == positions.size, result.all_distinct(i => i)
  claim every i in result { 0 <= i < positions.size }
  claim every i in 0..positions.size { result.has(i) }
  claim is_grouped(result.map(i => positions[i]))

  prove every a in positions {
    every b in positions { Int(is_before(a, b)) + Int(is_before(b, a)) == Int(a != b) }
  } by {
    order_is_total(a, b)
  }

  prove every a in positions {
    every b in positions {
      every c in positions { not is_before(a, c) or is_before(a, b) or is_before(b, c) }
    }
  } by {
    order_is_transitive(a, b, c)
  }

  positions.sorted_indexes(is_before)
}

// Cuts a sorted run at the coarsest grid line that crosses it, and returns the size of the first
// part. Neither part is empty. It returns none if all the positions are the same.
pub fn halve(run: [Position]) -> Int? {
  claim if result is some(cut) { 0 < cut < run.size and run[cut - 1] != run[cut] }
  claim (result is none) == (run.is_empty() or run[0] == run[run.size - 1])

  first = try run.first()
  coarsest = separation(first, run[run.size - 1])
  if coarsest == 0 { return none }
  run.partition_point(other => separation(first, other) < coarsest)
}
