// Measures how records' values stop resembling each other with distance (an empirical variogram),
// and suggests a buffer that reaches as far as they do.

import ./extent { Extent }
import ./groups { Reading }
import ./variogram { Interval }

// A variogram's usual "practical range" is where it reaches 95% of the variance.
const faded = 0.05

// Similarity that has faded counts as back once it's this high.
const similar_again = 0.5

// Fewer values than this can't tell similarity from chance, and nor can fewer pairs in a band.
const min_sample = 30

// Larger data gets larger bands, which are steadier, up to this many pairs.
const ample_sample = 2000

// The pairs of records that are farther apart than the last band's, and no more than `up_to` apart.
// Their similarity is 1 if their values are equal, and about 0 if they differ as much as any two
// do. `pairs` is how many were measured, which in large data is only some of them.
pub data Band<D> { up_to: D, pairs: Int, similarity: F64 }

pub data Suggestion<D> {
  // This is none if there are under 30 values, they're all equal, or their similarity never fades.
  buffer: D?,
  // The evidence, nearest first.
  bands: List<Band<D>>,
  // The distance at which similarity comes back beyond the buffer, as it does with a daily cycle.
  // If this is set, the buffer may be too short.
  similar_again_at: D? = none,
}

// The values have to be finite. The suggestion's distances are in ticks, unless the caller measures
// along a curve. Then `path_length` gives that curve's length for a straight distance in ticks.
pub fn suggest(
  extents: [Extent],
  values: [F64?],
  path_length: fn(F64) -> F64 = straight,
) -> Suggestion<F64> {
  require values.size == extents.size

  var readings = readings_of(extents, values)
  if readings.size < min_sample or readings.all(r => r.value == readings[0].value) {
    return Suggestion { buffer: none, bands: [] }
  }

  // From here on, the caller's order leaves no trace, even in the rounding of a sum.
  readings.sort_by(r => (r.place[0], r.place[1], r.place[2], r.place[3], r.value))
  standardize(edit readings)

  band_size = (readings.size / 2).clamp(min_sample, ample_sample)
  bands = merge_bins(variogram.tally_pairs(readings), band_size).map(band => Band {
    up_to: path_length(band.farthest),
    pairs: band.tally.measured_pairs.to_int() else panic("a band has under 2^63 pairs"),
    similarity: band.tally.similarity(),
  })

  Suggestion { buffer: similar_up_to(bands), similar_again_at: comeback(bands), bands }
}

// The path length where distances are measured in a straight line.
pub fn straight(gap: F64) -> F64 { gap }

// The same suggestion, with its distances in the caller's unit.
pub fn from_ticks<D>(suggestion: Suggestion<F64>, convert: fn(F64) -> D) -> Suggestion<D> {
  Suggestion {
    buffer: suggestion.buffer.map(gap => convert(gap)),
    bands: suggestion.bands.map(band => {
      Band { up_to: convert(band.up_to), pairs: band.pairs, similarity: band.similarity }
    }),
    similar_again_at: suggestion.similar_again_at.map(gap => convert(gap)),
  }
}

// Leaves out the records that have no value.
fn readings_of(extents: [Extent], values: [F64?]) -> List<Reading> {
  require values.size == extents.size

  var readings = List<Reading>()
  for i, known in values {
    value = known else continue
    readings.push(Reading { place: groups.place_of(extents[i]), value })
  }

  readings
}

// Gives each value in standard deviations from the mean. They mustn't all be equal.
fn standardize(edit readings: [Reading]) {
  require not readings.is_empty()

  var largest = 0.0
  for reading in readings { largest = max(largest, reading.value.abs()) }

  // Values are brought near 1 first, so that their squares neither overflow nor vanish. They're
  // measured from one of them, so that their sum's rounding error is small beside their spread.
  exponent = largest.frexp().1
  origin = readings[0].value.ldexp(-exponent)
  for edit reading in readings { reading.value = reading.value.ldexp(-exponent) - origin }
  mean = readings.sum(r => r.value) / F64(readings.size)
  variance = readings.sum(r => (r.value - mean).powi(2)) / F64(readings.size - 1)
  for edit reading in readings { reading.value = (reading.value - mean) / variance.sqrt() }
}

// Joins neighboring bins until each is worth at least `band_size` pairs.
fn merge_bins(bins: [Interval], band_size: Int) -> List<Interval> {
  var bands = List<Interval>(), open = Interval {}
  for bin in bins {
    open.join(bin)
    if open.tally.worth() >= F64(band_size) { bands.push(replace(edit open, Interval {})) }
  }

  if edit bands.last() is some(last) { last.join(open) }
  bands
}

// The band where similarity has faded. One can dip by chance, so the next has to agree with it.
fn find_fade(bands: [Band<F64>]) -> Int? {
  for i in 0..bands.size {
    if bands[i..].first_items(2).all(band => band.similarity <= faded) { return i }
  }

  none
}

// How far apart records are still similar.
fn similar_up_to(bands: [Band<F64>]) -> F64? {
  fade = try find_fade(bands)
  if fade == 0 { 0.0 } else { bands[fade - 1].up_to }
}

// Where similarity comes back after it has faded, for two bands in a row. The far bands are left
// out, since their pairs come only from the edges of the data.
fn comeback(bands: [Band<F64>]) -> F64? {
  fade = try find_fade(bands)
  halfway = bands[bands.size - 1].up_to / 2.0
  later = bands[fade + 1..].filter(band => band.up_to <= halfway)
  for i in 0..later.size - 1 {
    if later[i..i + 2].all(band => band.similarity >= similar_again) { return later[i].up_to }
  }

  none
}
