// Puts float coordinates on the lattice. A tick is a power of two that's chosen from the largest
// coordinate, so the caller may use any unit.

import ./extent { Distance, Extent, Tick, is_within, max_tick }

part rounding

pub type Coordinates = [F64; 3]

// The largest coordinate takes this many bits, which leaves a float's last 5 for its own errors.
const precision = 48

// Rounding two points to ticks changes their distance by under 2 ticks. The rest covers the errors
// in the floats, so that 0.1 and 0.4 are within 0.3 of each other. A doubtful pair is withheld.
const slack = 8

// No two points on the lattice are this far apart, so a longer distance would act the same.
const beyond_all = 4 * max_tick

// How many times the buffer a coordinate may be. Beyond that, ticks are coarse beside the buffer.
const max_buffers = 1e12

// A unit of the caller's is 2^exponent ticks.
pub type Scale { exponent: i16 }

// Whether the straight line between two points is no longer than `distance`, by the usual formula.
pub spec fn are_within(a: Coordinates, b: Coordinates, distance: F64) -> Bool {
  (x, y, z) = ((a[0] - b[0]).abs(), (a[1] - b[1]).abs(), (a[2] - b[2]).abs())
  x * x + y * y + z * z <= distance * distance
}

// How far from 0 the farthest coordinate is.
pub spec fn largest_of(points: [Coordinates]) -> F64 {
  last = points.last() else return 0.0
  earlier = largest_of(points[..points.size - 1])
  max(max(max(earlier, last[0].abs()), last[1].abs()), last[2].abs())
}

// The sizes that the proofs about rounding cover. Far beyond them, `are_within` would overflow.
pub spec fn is_in_range(largest: F64, buffer: F64) -> Bool {
  1e-20 <= largest <= 1e20 and 0.0 <= buffer <= 1e20
}

// No pair that's farther apart than this counts as within the buffer.
pub spec fn widened(buffer: F64, largest: F64) -> F64 { buffer + 2e-13 * largest }

// Whether rounding has let no neighbor through, and taken in nothing beyond the widened buffer.
pub spec fn errs_toward_near(
  points: [Coordinates],
  buffer: F64,
  extents: [Extent],
  ticks: Int,
) -> Bool {
  extents.size == points.size and every i, a in points {
    every j, b in points {
      if is_within(extents[i], extents[j], ticks) {
        are_within(a, b, widened(buffer, largest_of(points)))
      } else {
        not are_within(a, b, buffer)
      }
    }
  }
}

// Whether two points are no more than `side` apart along every axis.
pub spec fn fit_in_cube(a: Coordinates, b: Coordinates, side: F64) -> Bool {
  (a[0] - b[0]).abs() <= side and (a[1] - b[1]).abs() <= side and (a[2] - b[2]).abs() <= side
}

// Whether a block that's `ticks` wide is no wider than `side`, apart from rounding.
pub spec fn keeps_width(points: [Coordinates], side: F64, extents: [Extent], ticks: Int) -> Bool {
  extents.size == points.size and every i, a in points {
    every j, b in points {
      if extent.centers_fit(extents[i], extents[j], ticks) {
        fit_in_cube(a, b, widened(side, largest_of(points)))
      }
    }
  }
}

// Rounding mustn't refuse a coordinate that's exactly at the limit. The product allows one that the
// caller multiplied out, and the quotient one that was written in decimal, such as 4.1e12 for 4.1.
pub fn is_too_large(coordinate: F64, buffer: F64) -> Bool {
  size = coordinate.abs()
  buffer > 0.0 and size > max_buffers * buffer and size / max_buffers > buffer
}

// The coordinates have to be finite.
pub fn place(points: [Coordinates]) -> (List<Extent>, Scale) {
  claim result.0.size == points.size
  claim every e in result.0 { e == extent.point(e.x.low, e.y.low, e.z.low) }
  claim every buffer: F64 {
    if is_in_range(largest_of(points), buffer) {
      errs_toward_near(points, buffer, result.0, result.1.buffer(buffer))
    }
  } by {
    all_pairs_are_judged_well(points, result.0, result.1, buffer)
  }

  claim every side: F64 {
    if is_in_range(largest_of(points), side) {
      keeps_width(points, side, result.0, result.1.block_side(side))
    }
  } by {
    all_blocks_keep_width(points, result.0, result.1, side)
  }

  var largest = 0.0
  for done, point in points {
    invariant identical(largest, largest_of(points[..done]))

    for coordinate in point { largest = max(largest, coordinate.abs()) }
  }

  scale = Scale { exponent: i16(precision - largest.frexp().1) }
  (points.map(point => scale.extent_of(point)), scale)
}

fn Scale.extent_of(self, point: Coordinates) -> Extent {
  claim is_placed(result, point, self)

  extent.point(@tick(point[0]), @tick(point[1]), @tick(point[2]))
}

fn Scale.tick(self, coordinate: F64) -> Tick { nearest_tick(coordinate.ldexp(@exponent)) }

fn nearest_tick(ticks: F64) -> Tick {
  claim is_nearest(result, ticks)

  ticks.round().to_int(-max_tick, max_tick) else panic("it's finite")
}

pub fn Scale.buffer(self, distance: F64) -> Distance { padded(distance.ldexp(@exponent)) }

fn padded(ticks: F64) -> Distance {
  claim if ticks >= 0.0 { is_padded(result, ticks) }

  ticks.ceil().to_int_clamped(0, beyond_all) + slack
}

// A block that's smaller than a tick would hold the same records as one that's a tick wide.
pub fn Scale.block_side(self, side: F64) -> Int {
  side.ldexp(@exponent).round().to_int_clamped(1, beyond_all)
}

// Turns a distance in ticks back into the caller's unit.
pub fn Scale.distance(self, ticks: F64) -> F64 { ticks.ldexp(-@exponent) }
