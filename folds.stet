// Splits records located in time or space into random test folds, and withholds nearby training
// records so that neighbors can't give the answers away.

pub module

must only panic explicitly

import random
import ./core/counting
import ./core/extent { Extent }
import ./core/globe
import ./core/ranking
import ./core/refusal
import ./core/rules
import ./core/scale { Coordinates, Scale }
import ./core/search
import ./core/settings
import ./core/similarity
import ./core/withholding { Reach }

part checks, terms

pub type Options<D> = settings.Options<D>
pub type Fold = withholding.Fold
pub type Cost = counting.Cost
pub type Try = search.Try
pub type Outcome = ranking.Outcome
pub type Suggestion<D> = similarity.Suggestion<D>
pub type Band<D> = similarity.Band<D>
pub type Refusal = refusal.Refusal
pub type Shortage = refusal.Shortage
pub type Imbalance = refusal.Imbalance
pub type Counts = counting.Counts
pub type FewBlocks = refusal.FewBlocks

// In each kind of record, `value` is what was observed there. Only the suggestion looks at it.

// A record in time. Both ends are included, so for an instant they're the same.
pub data Period { start: Moment, end: Moment, value: F64? = none }

// A record on a line, on a flat map or in a volume. Use one unit for all three, and for distances.
pub data Point { x: F64, y: F64 = 0.0, z: F64 = 0.0, value: F64? = none }

// A record on the Earth, in degrees. Distances are in meters along a great circle.
pub data Site { latitude: F64, longitude: F64, value: F64? = none }

// `D` is the type of a distance.
pub data Plan<D> {
  folds: List<Fold>,
  cost: Cost,
  // This is only advice. The folds use the buffer that was asked for.
  suggestion: Suggestion<D>,
  // The number of each record's block, such as for drawing a map of them.
  block_of: List<Int>,
  // Every try, in the order that they were made.
  tries: List<Try>,
  // This plan's position in `tries`.
  chosen: Int,
}

// Splits records in time. A fold trains on no record that comes within `buffer` of one that it
// tests, nor on one that starts up to `embargo` after such a record ends.
pub fn split_periods(
  periods: [Period],
  buffer: Duration,
  edit rng: random.Rng,
  options: Options<Duration> = Options {},
  // This isn't among the options, so that points and sites can't be given one.
  embargo: Duration? = none,
) -> Plan<Duration> fails Refusal {
  spec is_good = are_valid_periods(periods)
    and are_valid_counts(options)
    and buffer >= 0s
    and (options.block_size else 1us) > 0s
    and (embargo else 0s) >= 0s
  claim is_good == (succeeds or (fails refusal and is_about_folds(refusal)))

  claim if succeeds {
    is_sound(result, periods.size, options)
      and is_cheapest(result, options)
      and is_buffered_with_embargo(result.folds, periods, buffer, embargo)
      and is_fitted_in_time(result.block_of, periods, options, result.chosen)
      and keeps_midpoints_together(result.block_of, periods)
  }

  claim if is_good and fails refusal {
    is_true_refusal_in_time(refusal, periods, buffer, embargo, options)
  }

  // Bad input is reported in this order.
  check_buffer_in_time(buffer)
  check_periods(periods)
  settings.check_fold_count(options)
  settings.check_min_training(options)
  settings.check_block_size(options, side => side > 0s)
  settings.check_other_options(options)
  check_embargo(embargo)

  extents = period_extents(periods)
  suggestion = suggestion_for_periods(periods, extents)
  in_ticks = settings.in_ticks(options, side => side.micros())
  reach = Reach { buffer: buffer.micros(), embargo: embargo.map(pause => pause.micros()) }

  // What holds in ticks holds in time, whether the folds are a plan's or a refusal's.
  prove every folds: List<Fold> {
    if every fold in folds { withholding.is_buffered(fold, extents, reach) } {
      is_buffered_with_embargo(folds, periods, buffer, embargo)
    }
  }

  prove every block_of: List<Int> {
    every number in 0..options.tries {
      if rules.is_laid(block_of, extents, in_ticks, number) {
        is_fitted_in_time(block_of, periods, options, number)
      }
    }
  }

  choice = search.cheapest(extents, reach, edit rng, in_ticks)

  // Periods with the same midpoint are one place, which a block never parts.
  prove every i, a in periods {
    every j, b in periods {
      if midpoint(a) == midpoint(b) { extent.same_center(extents[i], extents[j]) }
    }
  }

  plan_of(choice, suggestion)
}

// Splits records in space. A fold trains on no record that's within `buffer` of one that it tests,
// in a straight line. Unless the buffer is 0, no coordinate may be more than 1e12 times as large.
pub fn split_points(
  points: [Point],
  buffer: F64,
  edit rng: random.Rng,
  options: Options<F64> = Options {},
) -> Plan<F64> fails Refusal {
  spec is_well_formed = are_valid_points(points)
    and are_valid_counts(options)
    and are_valid_distances(buffer, options.block_size)
  spec is_good = is_well_formed and every point in points { is_in_scale(point, buffer) }
  claim is_good == (succeeds or (fails refusal and is_about_folds(refusal)))
  claim (fails :coordinate_too_large(_)) == (is_well_formed and not is_good)
  claim if fails :coordinate_too_large(record) {
    0 <= record < points.size
      and not is_in_scale(points[record], buffer)
      and every i in 0..record { is_in_scale(points[i], buffer) }
  }

  spec places = points.map(p => [p.x, p.y, p.z])
  claim if succeeds {
    is_sound(result, points.size, options)
      and is_cheapest(result, options)
      and is_buffered(result.folds, places, buffer)
      and is_fitted(result.block_of, places, options, result.chosen)
  }

  // However large one coordinate is, rounding can't widen the others' buffer by much.
  claim if succeeds and buffer > 0.0 { is_hardly_widened(result.folds, places, buffer) }
  claim if is_good and fails refusal { is_true_refusal(refusal, places, buffer, options) }

  // Bad input is reported in this order.
  check_buffer_in_space(buffer)
  settings.check_block_size(options, side => side.is_finite() and side > 0.0)
  check_points(points)
  settings.check_fold_count(options)
  settings.check_min_training(options)
  settings.check_other_options(options)
  check_scale(points, buffer)

  coordinates = point_coordinates(points)
  proof scale.widens_little(coordinates, buffer)
  split_coordinates(coordinates, buffer, edit rng, options, (extents, ticks) => {
    suggestion_for_points(points, extents, ticks)
  })
}

// Splits records on the Earth. A fold trains on no record that's within `buffer` meters of one that
// it tests, along a great circle.
pub fn split_sites(
  sites: [Site],
  buffer: F64,
  edit rng: random.Rng,
  options: Options<F64> = Options {},
) -> Plan<F64> fails Refusal {
  spec is_good = are_valid_sites(sites)
    and are_valid_counts(options)
    and are_valid_distances(buffer, options.block_size)
  claim is_good == (succeeds or (fails refusal and is_about_folds(refusal)))

  spec places = site_coordinates(sites)
  claim if succeeds {
    is_sound(result, sites.size, options)
      and is_cheapest(result, options)
      and is_buffered(result.folds, places, globe.chord_of(buffer))
      and is_fitted(result.block_of, places, options, result.chosen)
  }

  claim if is_good and fails refusal {
    is_true_refusal(refusal, places, globe.chord_of(buffer), options)
  }

  // Bad input is reported in this order.
  check_buffer_in_space(buffer)
  settings.check_block_size(options, side => side.is_finite() and side > 0.0)
  check_sites(sites)
  settings.check_fold_count(options)
  settings.check_min_training(options)
  settings.check_other_options(options)

  chord = globe.chord_of(buffer)
  split_coordinates(site_coordinates(sites), chord, edit rng, options, (extents, ticks) => {
    suggestion_for_sites(sites, extents, ticks)
  })
}

// Suggests a buffer for `split_periods`, from how far apart the values still resemble each other.
pub fn suggest_for_periods(periods: [Period]) -> Suggestion<Duration> fails Refusal {
  claim succeeds == are_valid_periods(periods)
  claim if fails refusal { refusal is :ends_before_start(_) | :bad_value(_) }

  check_periods(periods)
  suggestion_for_periods(periods, period_extents(periods))
}

// The same, for `split_points`.
pub fn suggest_for_points(points: [Point]) -> Suggestion<F64> fails Refusal {
  claim succeeds == are_valid_points(points)
  claim if fails refusal { refusal is :bad_coordinate(_) | :bad_value(_) }

  check_points(points)
  (extents, ticks) = scale.place(point_coordinates(points))
  suggestion_for_points(points, extents, ticks)
}

// The same, for `split_sites`.
pub fn suggest_for_sites(sites: [Site]) -> Suggestion<F64> fails Refusal {
  claim succeeds == are_valid_sites(sites)
  claim if fails refusal { refusal is :off_the_globe(_) | :bad_value(_) }

  check_sites(sites)
  (extents, ticks) = scale.place(site_coordinates(sites))
  suggestion_for_sites(sites, extents, ticks)
}

fn suggestion_for_periods(periods: [Period], extents: [Extent]) -> Suggestion<Duration> {
  require extents.size == periods.size

  suggestion = similarity.suggest(extents, periods.map(period => period.value))
  similarity.from_ticks(suggestion, micros => {
    1us * (micros.round().to_int() else panic("a gap is finite"))
  })
}

fn suggestion_for_points(points: [Point], extents: [Extent], ticks: Scale) -> Suggestion<F64> {
  require extents.size == points.size

  // The work is done in ticks, since a distance in the caller's unit can be too large for a float.
  suggestion = similarity.suggest(extents, points.map(point => point.value))
  similarity.from_ticks(suggestion, gap => ticks.distance(gap))
}

fn suggestion_for_sites(sites: [Site], extents: [Extent], ticks: Scale) -> Suggestion<F64> {
  require extents.size == sites.size

  similarity.suggest(extents, sites.map(site => site.value), gap => {
    globe.arc_of(ticks.distance(gap))
  })
}

// `suggest` is given the records once they're on the lattice.
fn split_coordinates(
  take coordinates: List<Coordinates>,
  buffer: F64,
  edit rng: random.Rng,
  options: Options<F64>,
  suggest: fn([Extent], Scale) -> Suggestion<F64>,
) -> Plan<F64> {
  proved require are_valid_counts(options)

  spec places = old coordinates
  claim if succeeds {
    is_sound(result, places.size, options)
      and is_cheapest(result, options)
      and is_buffered(result.folds, places, buffer)
      and is_fitted(result.block_of, places, options, result.chosen)
  }

  claim if fails refusal { is_true_refusal(refusal, places, buffer, options) }

  (extents, ticks) = scale.place(coordinates)
  _ = take coordinates  // The suggestion needs the most memory, so these are freed first.
  suggestion = suggest(extents, ticks)
  in_ticks = settings.in_ticks(options, side => ticks.block_side(side))
  reach = Reach { buffer: ticks.buffer(buffer) }

  // What holds in ticks holds in the caller's unit, whether the folds are a plan's or a refusal's.
  prove every folds: List<Fold> {
    if every fold in folds { withholding.is_buffered(fold, extents, reach) } {
      is_buffered(folds, places, buffer)
    }
  }

  // Points with the same center are within any buffer, so they differ only by rounding.
  spec largest = scale.largest_of(places)
  prove if scale.is_in_range(largest, 0.0) {
    every i, a in extents {
      every j, b in extents {
        if extent.same_center(a, b) { is_close(places, i, [j], scale.widened(0.0, largest)) }
      }
    }
  } by {
    // Such points are within a buffer of 0 in ticks, and `place` says how wide that can be.
    prove scale.errs_toward_near(places, 0.0, extents, ticks.buffer(0.0))
  }

  prove every block_of: List<Int> {
    every number in 0..options.tries {
      if rules.is_laid(block_of, extents, in_ticks, number) {
        is_fitted(block_of, places, options, number)
      }
    }
  }

  plan_of(search.cheapest(extents, reach, edit rng, in_ticks), suggestion)
}

fn plan_of<D>(take choice: search.Choice, take suggestion: Suggestion<D>) -> Plan<D> {
  Plan {
    folds: choice.split.folds,
    cost: choice.split.cost,
    suggestion,
    block_of: choice.split.block_of,
    tries: choice.tries,
    chosen: choice.chosen,
  }
}

fn Point.coordinates(self) -> Coordinates { [@x, @y, @z] }

fn Site.degrees(self) -> globe.Degrees {
  globe.Degrees { latitude: @latitude, longitude: @longitude }
}

fn point_coordinates(points: [Point]) -> List<Coordinates> {
  points.map(point => point.coordinates())
}

fn site_coordinates(sites: [Site]) -> List<Coordinates> {
  globe.coordinates(sites.map(site => site.degrees()))
}

// A tick is a microsecond, as in a Moment, so nothing is rounded.
fn period_extents(periods: [Period]) -> List<Extent> {
  proved require every period in periods { period.start <= period.end }

  claim result.size == periods.size
  claim every i, period in periods { extent.midpoint(result[i].x) == midpoint(period) }
  claim every i, a in periods {
    every j, b in periods {
      every buffer: Duration {
        if buffer >= 0s {
          extent.is_within(result[i], result[j], buffer.micros()) == (not are_apart(a, b, buffer))
        }
      }
    }
  }

  periods.map(period => extent.interval(period.start.micros(), period.end.micros()))
}
