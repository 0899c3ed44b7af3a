// A tree of readings that lie close together. Its totals say how much the values of two groups
// differ over all of their pairs, without looking at any pair.

import ./extent { Extent, Tick }

// The numbers that say where a reading is, at the positions below. A span's two ends count
// separately, so that long spans and short ones get groups of their own.
pub type Place = [Tick; 4]

const start = 0
const end = 1
const y = 2
const z = 3

// Only a time span has a width, and that's along x.
pub fn place_of(extent: Extent) -> Place {
  [extent.x.low, extent.x.high, extent.y.low, extent.z.low]
}

pub data Reading { place: Place, value: F64 }

// The least and the most of each number, among some places.
pub data Bounds { least: Place, most: Place }

pub data Group {
  bounds: Bounds,
  count: F64,
  mean: F64,
  // The mean square of the values' differences from `mean`.
  variance: F64,
  // This is none if all the readings are at one place.
  halves: Box<(Group, Group)>?,
}

// It leaves the readings in another order.
// allow(may-not-terminate): Each level halves one of four sides, which are at most 2^60 ticks long.
pub fn Group.new(edit readings: [Reading]) -> Group {
  first = readings.first() else panic("no group is empty")
  var bounds = Bounds { least: first.place, most: first.place }
  for reading in readings {
    for axis, tick in reading.place {
      bounds.least[axis] = min(bounds.least[axis], tick)
      bounds.most[axis] = max(bounds.most[axis], tick)
    }
  }

  count = F64(readings.size)
  mean = readings.sum(r => r.value) / count
  variance = readings.sum(r => (r.value - mean).powi(2)) / count
  if bounds.width() == 0 { return Group { bounds, count, mean, variance, halves: none } }

  cut = halve(edit readings, bounds)
  halves = (Group.new(edit readings[..cut]), Group.new(edit readings[cut..]))
  Group { bounds, count, mean, variance, halves: Box.of(halves) }
}

// Moves the readings in the lower half of the widest side to the front, and returns their number.
fn halve(edit readings: [Reading], bounds: Bounds) -> Size {
  claim result <= readings.size

  var widest = 0
  for axis in 1..4 {
    if bounds.side(axis) > bounds.side(widest) { widest = axis }
  }

  middle = bounds.least[widest] + bounds.side(widest) / 2
  var cut = 0
  for i in 0..readings.size {
    if readings[i].place[widest] <= middle {
      readings.swap(cut, i)
      cut += 1
    }
  }

  cut
}

// The mean square of the difference between a value in this group and one in `other`.
pub fn Group.mean_squared_difference(self, other: Group) -> F64 {
  @variance + other.variance + (@mean - other.mean).powi(2)
}

// The bounds of just one of its readings.
pub fn Group.one_place(self) -> Bounds {
  if @halves is some(halves) { halves.value.0.one_place() } else { @bounds }
}

fn Bounds.side(self, axis: Int) -> Int {
  require 0 <= axis < 4

  @most[axis] - @least[axis]
}

pub fn Bounds.width(self) -> Int { max(max(@side(start), @side(end)), max(@side(y), @side(z))) }

// No place in these bounds is nearer than this to one in `other`.
pub fn Bounds.nearest(self, other: Bounds) -> F64 {
  length([
    max(@least[start] - other.most[end], other.least[start] - @most[end]),
    max(@least[y] - other.most[y], other.least[y] - @most[y]),
    max(@least[z] - other.most[z], other.least[z] - @most[z]),
  ])
}

// Nor is any farther than this.
pub fn Bounds.farthest(self, other: Bounds) -> F64 {
  length([
    max(@most[start] - other.least[end], other.most[start] - @least[end]),
    max(@most[y] - other.least[y], other.most[y] - @least[y]),
    max(@most[z] - other.least[z], other.most[z] - @least[z]),
  ])
}

// A gap that's negative is an overlap.
fn length(gaps: [Int; 3]) -> F64 { gaps.sum(gap => F64(max(gap, 0)).powi(2)).sqrt() }
