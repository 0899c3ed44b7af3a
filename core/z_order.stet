// Orders extents along a Z-order curve, which visits every block of a grid before it goes on to the
// next, for grids of side 1, 2, 4 and so on. So each block is one run of the sorted list.

import ./extent { Extent, Span, max_tick }

// Where an extent's center is, counted from the corner of the grids.
pub data Position { x: u64, y: u64, z: u64 }

// How far the grids are moved along each axis.
pub type Shift = [u64; 3]

pub const no_shift: Shift = [0, 0, 0]

pub fn position(extent: Extent, shift: Shift = no_shift) -> Position {
  Position {
    x: center(extent.x) + shift[0],
    y: center(extent.y) + shift[1],
    z: center(extent.z) + shift[2],
  }
}

fn center(span: Span) -> u64 { u64((span.low + span.high + 2 * max_tick) / 2) }

// Ranks the coarsest grid line that runs between two positions. A coarser line has a higher rank,
// and equal positions give 0.
fn separation(a: Position, b: Position) -> Int {
  max(line_rank(a.x ^ b.x, 2), max(line_rank(a.y ^ b.y, 1), line_rank(a.z ^ b.z, 0)))
}

fn line_rank(differing_bits: u64, axis_rank: Int) -> Int {
  if differing_bits == 0 { 0 } else { 3 * (64 - differing_bits.leading_zeros()) + axis_rank }
}

pub fn is_before(a: Position, b: Position) -> Bool {
  match separation(a, b) % 3 {
    2 => a.x < b.x
    1 => a.y < b.y
    else => a.z < b.z
  }
}

// Cuts a sorted run at the coarsest grid line that crosses it, and returns the size of the first
// part. Neither part is empty. It returns none if all the positions are the same.
pub fn halve(run: [Position]) -> Int? {
  claim if result is some(cut) { 0 < cut < run.size }

  first = try run.first()
  coarsest = separation(first, run[run.size - 1])
  if coarsest == 0 { return none }
  run.partition_point(other => separation(first, other) < coarsest)
}
