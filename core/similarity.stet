// Measures how records' values stop resembling each other with distance (an empirical variogram),
// and suggests a buffer that reaches as far as they do.

import ./extent { Extent }
import ./groups { Reading }
import ./variogram { Interval }

// A variogram's usual "practical range" is where it reaches 95% of the variance.
const faded = 0.05

// Similarity that has faded counts as back once it's this high.
const similar_again = 0.5

// Fewer values than this can't tell similarity from chance, and nor can fewer pairs in a band.
const min_sample = 30

// Larger data gets larger bands, which are steadier, up to this many pairs.
const ample_sample = 2000

// The pairs of records that are farther apart than the last band's, and no more than `up_to` apart.
// Their similarity is 1 if their values are equal, and about 0 if they differ as much as any two
// do. `pairs` is how many were measured, which in large data is only some of them.
pub data Band<D> { up_to: D, pairs: Int, similarity: F64 }

pub data Suggestion<D> {
  // This is none if there are under 30 values, they're all equal, or their similarity never fades.
  buffer: D?,
  // The evidence, nearest first.
  bands: List<Band<D>>,
  // The distance at which similarity comes back beyond the buffer, as it does with a daily cycle.
  // If this is set, the buffer may be too short.
  similar_again_at: D? = none,
}

// The values have to be finite.
// `from_ticks` turns a distance into the caller's unit. If the caller measures along a curve,
// `path_length` gives that curve's length, in any unit, for a straight distance in ticks.
pub fn suggest<D: Copy>(
  extents: [Extent],
  values: [F64?],
  from_ticks: fn(F64) -> D,
  path_length: fn(F64) -> F64 = straight,
) -> Suggestion<D> {
  require values.size == extents.size

  readings = standardized(extents, values) else return Suggestion { buffer: none, bands: [] }
  band_size = (readings.size / 2).clamp(min_sample, ample_sample)
  bands = merge_bins(variogram.tally_pairs(readings), band_size)
  Suggestion {
    buffer: reach(bands).map(distance => from_ticks(distance)),
    bands: bands.map(band => Band {
      up_to: from_ticks(band.farthest),
      pairs: band.tally.measured_pairs.to_int() else panic("a band has under 2^63 pairs"),
      similarity: band.tally.similarity(),
    }),
    similar_again_at: comeback(bands, path_length).map(distance => from_ticks(distance)),
  }
}

// The path length where distances are measured in a straight line.
pub fn straight(gap: F64) -> F64 { gap }

// Gives each value in standard deviations from the mean. Returns none if they're too few, or all
// equal.
fn standardized(extents: [Extent], values: [F64?]) -> List<Reading>? {
  require values.size == extents.size

  var readings = List<Reading>(), largest = 0.0
  for i, known in values {
    value = known else continue
    readings.push(Reading { place: groups.place_of(extents[i]), value })
    largest = max(largest, value.abs())
  }

  if readings.size < min_sample or readings.all(r => r.value == readings[0].value) { return none }

  // From here on, the caller's order leaves no trace, even in the rounding of a sum.
  readings.sort_by(r => (r.place[0], r.place[1], r.place[2], r.place[3], r.value))

  // Values are brought near 1 first, so that their squares neither overflow nor vanish. They're
  // measured from one of them, so that their sum's rounding error is small beside their spread.
  exponent = largest.frexp().1
  origin = readings[0].value.ldexp(-exponent)
  for edit reading in readings { reading.value = reading.value.ldexp(-exponent) - origin }
  mean = readings.sum(r => r.value) / F64(readings.size)
  variance = readings.sum(r => (r.value - mean).powi(2)) / F64(readings.size - 1)
  for edit reading in readings { reading.value = (reading.value - mean) / variance.sqrt() }
  readings
}

// Joins neighboring bins until each is worth at least `band_size` pairs.
fn merge_bins(bins: [Interval], band_size: Int) -> List<Interval> {
  var bands = List<Interval>(), open = Interval {}
  for bin in bins {
    open.join(bin)
    if open.tally.worth() >= F64(band_size) { bands.push(replace(edit open, Interval {})) }
  }

  if edit bands.last() is some(last) { last.join(open) }
  bands
}

// The band where similarity has faded. One can dip by chance, so the next has to agree with it.
fn find_fade(bands: [Interval]) -> Int? {
  for i in 0..bands.size {
    if bands[i..].first_items(2).all(band => band.tally.similarity() <= faded) { return i }
  }

  none
}

// How far records are still similar.
fn reach(bands: [Interval]) -> F64? {
  fade = try find_fade(bands)
  if fade == 0 { 0.0 } else { bands[fade - 1].farthest }
}

// Where similarity comes back after it has faded, for two bands in a row. The far bands are left
// out, since their pairs come only from the edges of the data.
fn comeback(bands: [Interval], path_length: fn(F64) -> F64) -> F64? {
  fade = try find_fade(bands)
  halfway = path_length(bands[bands.size - 1].farthest) / 2.0
  later = bands[fade + 1..].filter(band => path_length(band.farthest) <= halfway)
  for i in 0..later.size - 1 {
    if later[i..i + 2].all(band => band.tally.similarity() >= similar_again) {
      return later[i].farthest
    }
  }

  none
}
