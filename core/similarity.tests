import random
import ./extent { point }

fn suggest_on_line(values: [F64?]) -> Suggestion<F64> {
  suggest(List.filled_by(values.size, i => point(i, 0, 0)), values)
}

// Sums of `window` random numbers, whose similarity falls in a straight line to 0 at that distance.
fn moving_sums(count: Size, window: Size, seed: Int) -> List<F64?> {
  var rng = random.new(seed)
  noise = List.filled_by(count + window, _ => rng.normal())
  List.filled_by(count, i => some(noise[i..i + window].sum()))
}

fn band(up_to: F64, similarity: F64) -> Band<F64> { Band { up_to, pairs: 1, similarity } }

test "the suggestion is near the distance that similarity really reaches" {
  window = each(5, 40)
  buffer = suggest_on_line(moving_sums(20_000, window, each(0..3))).buffer else panic("it fades")
  expect 0.8 * F64(window) <= buffer <= 1.1 * F64(window)
}

test "unrelated values need no buffer" {
  expect suggest_on_line(moving_sums(5000, 1, each(0..3))).buffer == 0.0
}

test "a band's similarity is one less its semivariance over the variance" {
  bands = suggest_on_line(List.filled_by(100, i => some(F64(i)))).bands
  variance = 100.0 * 101.0 / 12.0
  for lag in 1..=5 {
    expect bands[lag - 1].up_to == F64(lag) and bands[lag - 1].pairs == 100 - lag
    expect bands[lag - 1].similarity.is_near(1.0 - F64(lag * lag) / 2.0 / variance, 1e-12)
  }
}

test "the values' unit makes no difference" {
  values = moving_sums(500, 10, 1)
  factor = each(1e300, -1e-300)
  rescaled = values.map(value => value.map(v => (v + 1000.0) * factor))
  expect suggest_on_line(rescaled).buffer == suggest_on_line(values).buffer
}

test "records without a value are left out, and the rest keep their places" {
  var values = moving_sums(3000, 30, 1)
  for i, edit value in values {
    if i % 3 != 0 { value = none }
  }

  expect suggest_on_line(values).bands.first_items(3).map(b => b.up_to) == [3.0, 6.0, 9.0]
}

test "too few values, or equal ones, suggest nothing" {
  nothing = Suggestion<F64> { buffer: none, bands: [] }
  expect suggest_on_line(moving_sums(29, 3, 1) + [none]) == nothing
  expect suggest_on_line(List.filled(100, some(0.1))) == nothing
  expect suggest_on_line(moving_sums(30, 3, 1)).buffer is not none
}

test "one band that dips doesn't end the similarity" {
  expect similar_up_to([
    band(1.0, 0.9),
    band(2.0, 0.0),
    band(3.0, 0.06),
    band(4.0, 0.04),
    band(5.0, 0.0),
  ]) == 3.0
  expect similar_up_to([band(1.0, 0.9), band(2.0, 0.0)]) == 1.0
  expect similar_up_to([band(1.0, 0.9), band(2.0, 0.5)]) is none
}

test "similarity has faded at 0.05" {
  expect similar_up_to([band(1.0, 0.9), band(2.0, 0.049), band(3.0, 0.0)]) == 1.0
  expect similar_up_to([band(1.0, 0.9), band(2.0, 0.051), band(3.0, 0.0)]) == 2.0
}

test "repeated readings at one place have a band of their own" {
  extents = List.filled_by(100, i => point(i / 2, 0, 0))
  bands = suggest(extents, List.filled_by(100, i => some(F64(i / 2)))).bands
  expect bands[0] == Band { up_to: 0.0, pairs: 50, similarity: 1.0 }
}

test "the sample of pairs doesn't keep step with a cycle" {
  // The values go 0, 0, 1, 1, so half of all neighbors are equal. Only some of them are drawn.
  bands = suggest_on_line(List.filled_by(20_000, i => some(F64(i / 2 % 2)))).bands
  expect bands[0].similarity.is_near(0.0, 0.05)
}

test "a clock's frequency, which only varies in its last digits, gets a suggestion" {
  hertz = moving_sums(20_000, 5, 1).map(value => value.map(v => 9_192_631_770.1 + 0.001 * v))
  expect suggest_on_line(hertz).buffer == 4.0
}

test "where the values' zero lies makes no difference" (seed: Int) {
  var rng = random.new(seed)

  // These are whole numbers under 2^53, so adding the constant loses nothing.
  values = moving_sums(100, 5, seed).map(value => value.map(v => (10.0 * v).round()))
  farthest = 1 << rng.between(0, 52)
  constant = F64(rng.between(-farthest, farthest))

  plain = suggest_on_line(values)
  moved = suggest_on_line(values.map(value => value.map(v => v + constant)))
  expect moved.buffer == plain.buffer and moved.bands.size == plain.bands.size
  for i, band in moved.bands {
    expect band.similarity.is_near(plain.bands[i].similarity, 1e-12)
  }
}

// The bands reach to 1, 2, 3 and so on, and then a last one that isn't similar reaches to `end`.
fn comeback_among(similarities: [F64], end: F64) -> F64? {
  near = List.filled_by(similarities.size, i => band(F64(i + 1), similarities[i]))
  comeback(near + [band(end, 0.0)])
}

test "similarity is back at the first two bands in a row that have 0.5" {
  expect comeback_among([0.9, 0.0, 0.0, 0.5, 0.5, 0.0, 0.9, 0.9], 99.0) == 4.0
  expect comeback_among([0.9, 0.0, 0.0, 0.499, 0.9, 0.499, 0.9, 0.9], 99.0) == 7.0
  expect comeback_among([0.9, 0.0, 0.0, 0.9, 0.0, 0.9], 99.0) is none
}

test "similarity can only come back after it has faded, which may be at once" {
  expect comeback_among([0.9, 0.0, 0.9, 0.9, 0.0, 0.0], 99.0) is none
  expect comeback_among([0.0, 0.0, 0.9, 0.9], 99.0) == 3.0
  expect comeback(List.filled_by(each(0, 9), i => band(F64(i), 0.9))) is none
}

test "both bands may reach half as far as the last one, and no farther" {
  expect comeback_among([0.9, 0.0, 0.0, 0.9, 0.9], 10.0) == 4.0
  expect comeback_among([0.9, 0.0, 0.0, 0.9, 0.9], 9.999) is none
}
