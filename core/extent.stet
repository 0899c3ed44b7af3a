// Where a record lies. Every kind of record becomes a box on a lattice of whole numbers, called
// ticks, so that one exact test of nearness serves time and space alike.

// This is wide enough for any Moment, in microseconds.
pub const max_tick = 1 << 59

pub type Tick = Int where -max_tick <= it <= max_tick
pub type Distance = Int where it >= 0

// Both ends are included.
pub data Span { low: Tick, high: Tick } where low <= high

// A time span uses only x. A point has no width on any axis.
pub data Extent { x: Span, y: Span, z: Span }

pub fn point(x: Tick, y: Tick, z: Tick) -> Extent {
  Extent { x: Span { low: x, high: x }, y: Span { low: y, high: y }, z: Span { low: z, high: z } }
}

pub fn interval(low: Tick, high: Tick) -> Extent {
  require low <= high

  Extent { ..point(0, 0, 0), x: Span { low, high } }
}

pub spec fn midpoint(span: Span) -> Int { (span.low + span.high).floor_div(2) }

// Whether two centers are less than `side` apart along every axis.
pub spec fn centers_fit(a: Extent, b: Extent, side: Int) -> Bool {
  (midpoint(a.x) - midpoint(b.x)).abs() < side
    and (midpoint(a.y) - midpoint(b.y)).abs() < side
    and (midpoint(a.z) - midpoint(b.z)).abs() < side
}

pub spec fn same_center(a: Extent, b: Extent) -> Bool { centers_fit(a, b, 1) }

// The least distance from a tick of one span to a tick of the other.
pub spec fn gap_between(a: Span, b: Span) -> Int {
  if a.high < b.low { b.low - a.high } else if b.high < a.low { a.low - b.high } else { 0 }
}

// Whether some part of `a` is no farther than `buffer` from some part of `b`, in a straight line.
pub spec fn is_within(a: Extent, b: Extent, buffer: Int) -> Bool {
  x = gap_between(a.x, b.x)
  y = gap_between(a.y, b.y)
  z = gap_between(a.z, b.z)
  x * x + y * y + z * z <= buffer * buffer
}

fn Span.squared_gap(self, other: Span) -> i128 {
  gap = max(max(@low - other.high, other.low - @high), 0)
  i128(gap) * gap
}

pub fn Extent.squared_gap(self, other: Extent) -> i128 {
  @x.squared_gap(other.x) + @y.squared_gap(other.y) + @z.squared_gap(other.z)
}

pub fn Extent.is_near(self, other: Extent, buffer: Distance) -> Bool {
  claim result == is_within(self, other, buffer)

  @squared_gap(other) <= i128(buffer) * buffer
}

// Whether the time span `a` starts as `b` ends, or no more than `embargo` later.
pub spec fn follows(a: Extent, b: Extent, embargo: Int) -> Bool {
  b.x.high <= a.x.low <= b.x.high + embargo
}

pub spec fn covers(outer: Extent, inner: Extent) -> Bool {
  outer.x.low <= inner.x.low
    and inner.x.high <= outer.x.high
    and outer.y.low <= inner.y.low
    and inner.y.high <= outer.y.high
    and outer.z.low <= inner.z.low
    and inner.z.high <= outer.z.high
}

fn Span.union(self, other: Span) -> Span {
  Span { low: min(@low, other.low), high: max(@high, other.high) }
}

// The smallest extent that covers them all.
pub fn bounds(extents: [Extent]) -> Extent {
  require not extents.is_empty()

  claim every e in extents { covers(result, e) }

  var all = extents[0]
  for e in extents {
    all = Extent { x: all.x.union(e.x), y: all.y.union(e.y), z: all.z.union(e.z) }
  }

  all
}

// This is why a search can skip everything inside a box that isn't near.
pub proof fn cover_is_no_farther(target: Extent, outer: Extent, inner: Extent, buffer: Int) {
  require covers(outer, inner)

  claim if is_within(target, inner, buffer) { is_within(target, outer, buffer) }

  // On each axis the gap to the outer box is no larger, so neither is the sum of their squares.
  proof {
    squares_keep_order(gap_between(target.x, outer.x), gap_between(target.x, inner.x))
    squares_keep_order(gap_between(target.y, outer.y), gap_between(target.y, inner.y))
    squares_keep_order(gap_between(target.z, outer.z), gap_between(target.z, inner.z))
  }
}

proof fn squares_keep_order(a: Int, b: Int) {
  require 0 <= a <= b

  claim a * a <= b * b
}
