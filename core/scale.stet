// Puts float coordinates on the lattice. A tick is a power of two that's chosen from the largest
// coordinate, so the caller may use any unit.

import ./extent { Distance, Extent, Tick, max_tick }

pub type Coordinates = [F64; 3]

// The largest coordinate takes this many bits, which leaves a float's last 5 for its own errors.
const precision = 48

// Rounding two points to ticks changes their distance by under 2 ticks. The rest covers the errors
// in the floats, so that 0.1 and 0.4 are within 0.3 of each other. A doubtful pair is withheld.
const slack = 8

// No two points on the lattice are this far apart, so a longer distance would act the same.
const beyond_all = 4 * max_tick

// A unit of the caller's is 2^exponent ticks.
pub type Scale { exponent: Int }

// The coordinates have to be finite.
pub fn place(points: [Coordinates]) -> (List<Extent>, Scale) {
  claim result.0.size == points.size

  var largest = 0.0
  for point in points {
    for coordinate in point { largest = max(largest, coordinate.abs()) }
  }

  scale = Scale { exponent: precision - largest.frexp().1 }
  (points.map(p => extent.point(scale.tick(p[0]), scale.tick(p[1]), scale.tick(p[2]))), scale)
}

fn Scale.tick(self, coordinate: F64) -> Tick {
  coordinate.ldexp(@exponent).round().to_int(-max_tick, max_tick) else panic("it's finite")
}

pub fn Scale.buffer(self, distance: F64) -> Distance {
  distance.ldexp(@exponent).ceil().to_int_clamped(0, beyond_all) + slack
}

// A block that's smaller than a tick would hold the same records as one that's a tick wide.
pub fn Scale.block_side(self, side: F64) -> Int {
  side.ldexp(@exponent).round().to_int_clamped(1, beyond_all)
}

// Turns a distance in ticks back into the caller's unit.
pub fn Scale.distance(self, ticks: F64) -> F64 { ticks.ldexp(-@exponent) }
