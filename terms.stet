// The terms that the package's claims are stated in. Callers can use them in their own proofs.

part of folds

// Whether each record is tested once, along with the rest of its block, the folds are of similar
// size and within `max_fold_ratio`, each has enough to train on, and the cost is what they
// withhold.
pub spec fn is_sound<D>(plan: Plan<D>, count: Int, options: Options<D>) -> Bool {
  rules.is_sound(plan.folds, plan.block_of, plan.cost, count, options)
}

// Whether the plan lists the tries that the options ask for, is the earliest of the best of them,
// and withholds no more than any that's acceptable.
pub spec fn is_cheapest<D>(plan: Plan<D>, options: Options<D>) -> Bool {
  plan.tries.size == options.tries
    and search.is_best(plan.tries, plan.chosen, options)
    and search.describes(plan.tries[plan.chosen], plan.folds, plan.block_of)
    and every tried in plan.tries {
      if tried.outcome is :acceptable(counts) {
        plan.cost.withheld <= counts.sum(fold => fold.withheld)
      }
    }
}

// Whether each block holds at most an equal fold divided by `blocks_per_fold`, or just one place,
// as it does unless a size is asked for. `is_one_place` takes the positions of two records.
pub spec fn has_small_blocks(
  block_of: [Int],
  fold_count: Int,
  blocks_per_fold: Int,
  is_one_place: fn(Int, Int) -> Bool,
) -> Bool {
  every i, block in block_of {
    blocks_per_fold * fold_count * block_of.count_of(block) <= block_of.size
      or every j, other in block_of {
        if other == block { is_one_place(i, j) }
      }
  }
}

// In microseconds, rounded down.
pub spec fn midpoint(period: Period) -> Int {
  (period.start.micros() + period.end.micros()).floor_div(2)
}

// Whether periods with the same midpoint share a block.
pub spec fn keeps_midpoints_together(block_of: [Int], periods: [Period]) -> Bool {
  block_of.size == periods.size and every i, a in periods {
    every j, b in periods {
      if midpoint(a) == midpoint(b) { block_of[i] == block_of[j] }
    }
  }
}

// Whether more than `buffer` passes between the end of one period and the start of the other.
pub spec fn are_apart(a: Period, b: Period, buffer: Duration) -> Bool {
  a.start.micros() - b.end.micros() > buffer.micros()
    or b.start.micros() - a.end.micros() > buffer.micros()
}

// Whether `period` starts during the embargo of `tested`, which runs from that record's end and
// includes its last instant.
pub spec fn is_embargoed(period: Period, tested: Period, embargo: Duration?) -> Bool {
  embargo is some(pause) and 0 <= period.start.micros() - tested.end.micros() <= pause.micros()
}

// Whether each fold trains on no record that's within `buffer` of one that it tests, in a straight
// line, and withholds only those that are, or that miss by a rounding error. It says nothing unless
// the largest coordinate is from 1e-20 to 1e20, and the buffer is at most 1e20.
pub spec fn is_buffered(folds: [Fold], coordinates: [Coordinates], buffer: F64) -> Bool {
  largest = scale.largest_of(coordinates)
  if not scale.is_in_range(largest, buffer) { return true }
  every fold in folds {
    (every i in fold.training { not is_close(coordinates, i, fold.test, buffer) })
      and every i in fold.withheld {
        is_close(coordinates, i, fold.test, scale.widened(buffer, largest))
      }
  }
}

// Whether each fold withholds only records within 1.25 times `buffer` of one that it tests. It
// covers the same sizes as `is_buffered`.
pub spec fn is_hardly_widened(folds: [Fold], coordinates: [Coordinates], buffer: F64) -> Bool {
  if not scale.is_in_range(scale.largest_of(coordinates), buffer) { return true }
  every fold in folds {
    every i in fold.withheld { is_close(coordinates, i, fold.test, 1.25 * buffer) }
  }
}

// Whether each block fits in a cube of `block_size`, or by default, the blocks are small enough
// for try `number`. Both allow for a rounding error. It covers the same sizes as `is_buffered`.
pub spec fn is_fitted(
  block_of: [Int],
  coordinates: [Coordinates],
  options: Options<F64>,
  number: Int,
) -> Bool {
  largest = scale.largest_of(coordinates)
  if not scale.is_in_range(largest, options.block_size else 0.0) { return true }
  if options.block_size is some(side) {
    return block_of.size == coordinates.size and every i, a in coordinates {
      every j, b in coordinates {
        if block_of[i] == block_of[j] { scale.fit_in_cube(a, b, scale.widened(side, largest)) }
      }
    }
  }

  has_small_blocks(
    block_of,
    options.fold_count,
    settings.asked_per_fold(options, number),
    (i, j) => is_close(coordinates, i, [j], scale.widened(0.0, largest)),
  )
}

// Whether each block's midpoints are less than `block_size` apart, or by default, the blocks are
// small enough for try `number`.
pub spec fn is_fitted_in_time(
  block_of: [Int],
  periods: [Period],
  options: Options<Duration>,
  number: Int,
) -> Bool {
  block_of.size == periods.size
    and if options.block_size is some(side) {
      every i, a in periods {
        every j, b in periods {
          if block_of[i] == block_of[j] { midpoint(a) - midpoint(b) < side.micros() }
        }
      }
    } else {
      has_small_blocks(
        block_of,
        options.fold_count,
        settings.asked_per_fold(options, number),
        (i, j) => midpoint(periods[i]) == midpoint(periods[j]),
      )
    }
}

// Whether record `i` lies within `distance` of one of the records in `test`.
pub spec fn is_close(coordinates: [Coordinates], i: Int, test: [Int], distance: F64) -> Bool {
  0 <= i < coordinates.size and any j in test {
    0 <= j < coordinates.size and scale.are_within(coordinates[i], coordinates[j], distance)
  }
}

// Whether each fold trains on no period that comes within `buffer` of one that it tests, or starts
// during its embargo, and withholds only those that do.
pub spec fn is_buffered_with_embargo(
  folds: [Fold],
  periods: [Period],
  buffer: Duration,
  embargo: Duration?,
) -> Bool {
  every fold in folds {
    (every i in fold.training { not is_held_back(periods, i, fold.test, buffer, embargo) })
      and every i in fold.withheld { is_held_back(periods, i, fold.test, buffer, embargo) }
  }
}

// Whether record `i` comes within `buffer` of one of those in `test`, or starts during its embargo.
pub spec fn is_held_back(
  periods: [Period],
  i: Int,
  test: [Int],
  buffer: Duration,
  embargo: Duration?,
) -> Bool {
  0 <= i < periods.size and any j in test {
    0 <= j < periods.size
      and (not are_apart(periods[i], periods[j], buffer)
        or is_embargoed(periods[i], periods[j], embargo))
  }
}

// The package's own claims don't use the next two. They're kept for the proofs of callers who give
// no embargo.

// Whether each fold trains on no period that comes within `buffer` of one that it tests, and
// withholds only those that do.
pub spec fn is_buffered_in_time(folds: [Fold], periods: [Period], buffer: Duration) -> Bool {
  is_buffered_with_embargo(folds, periods, buffer, none)
}

// Whether record `i` comes within `buffer` of one of those in `test`.
pub spec fn is_close_in_time(periods: [Period], i: Int, test: [Int], buffer: Duration) -> Bool {
  is_held_back(periods, i, test, buffer, none)
}

// These say when good input may be refused.

// Whether a refusal is one of the three that good input can get.
pub spec fn is_about_folds(refusal: Refusal) -> Bool {
  refusal is :too_little_training(_) | :too_few_blocks(_) | :uneven_folds(_)
}

// Whether a split of these coordinates could rightly be refused like this.
pub spec fn is_true_refusal(
  refusal: Refusal,
  coordinates: [Coordinates],
  buffer: F64,
  options: Options<F64>,
) -> Bool {
  if refusal is :too_few_blocks(few) { return is_too_few(few, coordinates, options) }
  any number in 0..options.tries {
    rules.is_short_or_uneven(refusal, coordinates.size, options, (folds, block_of) => {
      is_buffered(folds, coordinates, buffer) and is_fitted(block_of, coordinates, options, number)
    })
  }
}

// The same, for periods.
pub spec fn is_true_refusal_in_time(
  refusal: Refusal,
  periods: [Period],
  buffer: Duration,
  embargo: Duration?,
  options: Options<Duration>,
) -> Bool {
  require are_valid_periods(periods)

  if refusal is :too_few_blocks(few) {
    side = options.block_size.map(size => size.micros()) else 1
    return rules.is_too_few(few, period_extents(periods), options.fold_count, side)
  }

  any number in 0..options.tries {
    rules.is_short_or_uneven(refusal, periods.size, options, (folds, block_of) => {
      is_buffered_with_embargo(folds, periods, buffer, embargo)
        and is_fitted_in_time(block_of, periods, options, number)
    })
  }
}

// Whether the records fill fewer blocks than there are folds, once they're rounded to ticks.
pub spec fn is_too_few(few: FewBlocks, coordinates: [Coordinates], options: Options<F64>) -> Bool {
  (extents, ticks) = scale.place(coordinates)
  side = options.block_size.map(size => ticks.block_side(size)) else 1
  rules.is_too_few(few, extents, options.fold_count, side)
}

// These say what good input is.

pub spec fn are_valid_periods(periods: [Period]) -> Bool {
  every period in periods {
    period.start <= period.end and (period.value else 0.0).is_finite()
  }
}

pub spec fn are_valid_points(points: [Point]) -> Bool {
  every p in points {
    p.x.is_finite() and p.y.is_finite() and p.z.is_finite() and (p.value else 0.0).is_finite()
  }
}

// Whether no coordinate is more than 1e12 times a buffer that's over 0. It's enough for either the
// product or the quotient to say so, once it's rounded.
pub spec fn is_in_scale(point: Point, buffer: F64) -> Bool {
  buffer == 0.0 or every size in [point.x.abs(), point.y.abs(), point.z.abs()] {
    size <= 1e12 * buffer or size / 1e12 <= buffer
  }
}

pub spec fn are_valid_sites(sites: [Site]) -> Bool {
  every site in sites {
    -90.0 <= site.latitude <= 90.0
      and -180.0 <= site.longitude <= 360.0
      and (site.value else 0.0).is_finite()
  }
}

pub spec fn are_valid_counts<D>(options: Options<D>) -> Bool {
  options.fold_count >= 2
    and (options.min_training else 1) >= 1
    and options.max_fold_ratio >= 1.0
    and (options.blocks_per_fold else 1) >= 1
    and (options.blocks_per_fold is none or options.block_size is none)
    and options.tries >= 1
}

pub spec fn are_valid_distances(buffer: F64, block_size: F64?) -> Bool {
  0.0 <= buffer < F64.infinity() and 0.0 < (block_size else 1.0) < F64.infinity()
}

// The ratio in `is_sound` is a float, but its rounding never lets a fold past a whole-number limit,
// such as the default, by even one record.
pub proof fn whole_limit_is_exact(folds: [Fold], times: Int) {
  require 1 <= times <= 1 << 48, rules.is_even(folds, F64(times))
  require every fold in folds { fold.test.size > 0 }

  claim every one in folds {
    every other in folds { one.test.size <= times * other.test.size }
  }
}
