// Makes the records that several files of tests use. `value_of` takes a record's position.

import folds { Period, Point, Site }
import math { tau }

pub const day = 24h

pub type Kind = periods | points | sites

// Both ends are counted from the epoch.
pub fn period(from: Duration, to: Duration) -> Period {
  Period { start: Moment.epoch() + from, end: Moment.epoch() + to }
}

pub fn instants(count: Size, step: Duration, value_of: fn(Int) -> F64? = no_value) -> List<Period> {
  List.filled_by(count, i => Period { ..period(step * i, step * i), value: value_of(i) })
}

// Points at x = 0, 1, 2 and so on.
pub fn line(count: Size, value_of: fn(Int) -> F64? = no_value) -> List<Point> {
  List.filled_by(count, i => Point { x: F64(i), value: value_of(i) })
}

// Sites that are `step` degrees apart.
pub fn equator(count: Size, step: F64, value_of: fn(Int) -> F64? = no_value) -> List<Site> {
  List.filled_by(count, i => Site { latitude: 0.0, longitude: step * F64(i), value: value_of(i) })
}

pub fn grid(side: Size, step: F64, origin: F64 = 0.0) -> List<Point> {
  List.filled_by(side * side, i => Point {
    x: origin + F64(i / side) * step,
    y: origin + F64(i % side) * step,
  })
}

// Stations that are 1,000 apart on a line, and have so many readings each.
pub fn stations(readings: [Size]) -> List<Point> {
  var points = List<Point>()
  for station, count in readings { points.grow_by(count, Point { x: 1000.0 * F64(station) }) }
  points
}

pub fn no_value(_record: Int) -> F64? { none }

// A sine wave that repeats every `length` records.
pub fn wave(record: Int, length: F64) -> F64 { (tau * F64(record) / length).sin() }

// A value that stays the same for 50 records, and then jumps to an unrelated one.
pub fn plateaus(record: Int) -> F64? { F64((record / 50).pow(3) % 1009) }
