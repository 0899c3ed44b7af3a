// Proves that rounding to ticks never lets a neighbor through, and takes in little else. On each
// axis, the gap in ticks is within 2 of the scaled gap. That moves a distance by at most 4 ticks,
// and the floats' own errors move it by at most 4 more.

part of scale

// Whether `tick` is what `exact` rounds to, if that's no larger than a coordinate can be.
spec fn is_nearest(tick: Tick, exact: F64) -> Bool {
  opaque
  if exact.abs() <= 2.83e14 {
    tick.abs() <= 3 << 47 and (F64(tick) - exact).abs() <= 0.6
  } else {
    true
  }
}

// Whether `ticks` is `exact` rounded up, with the slack added. 1e15 ticks reach every point.
spec fn is_padded(ticks: Distance, exact: F64) -> Bool {
  if exact <= 1e15 {
    slack <= ticks <= 1_000_000_000_000_020 and exact <= F64(ticks - slack) <= exact + 1.5
  } else {
    ticks >= 1_000_000_000_000_000
  }
}

spec fn is_placed(at: Extent, point: Coordinates, scale: Scale) -> Bool {
  at == extent.point(at.x.low, at.y.low, at.z.low)
    and is_nearest(at.x.low, point[0].ldexp(scale.exponent))
    and is_nearest(at.y.low, point[1].ldexp(scale.exponent))
    and is_nearest(at.z.low, point[2].ldexp(scale.exponent))
}

spec fn fits(scale: Scale, largest: F64) -> Bool {
  1e-20 <= largest <= 1e20 and scale.exponent == precision - largest.frexp().1
}

// How many ticks a unit of the caller's is.
spec fn factor_for(largest: F64) -> F64 { 1.0.ldexp(precision - largest.frexp().1) }

spec fn is_bounded(point: Coordinates, largest: F64) -> Bool {
  point[0].abs() <= largest and point[1].abs() <= largest and point[2].abs() <= largest
}

// Whether `ticks` is within 2 of what `gap` scales to.
spec fn is_scaled_gap(ticks: Int, gap: F64, factor: F64) -> Bool {
  0 <= ticks <= 570_000_000_000_002
    and 0.0 <= gap <= 3e20
    and 0.0 <= gap * factor <= 5.7e14
    and F64(ticks - 2) <= gap * factor <= F64(ticks + 2)
}

proof fn all_pairs_are_judged_well(
  points: [Coordinates],
  extents: [Extent],
  scale: Scale,
  buffer: F64,
) {
  require fits(scale, largest_of(points)), 0.0 <= buffer <= 1e20, extents.size == points.size
  require every i, point in points { is_placed(extents[i], point, scale) }

  claim errs_toward_near(points, buffer, extents, scale.buffer(buffer))

  largest_is_a_bound(points)
  prove every i, a in points {
    every j, b in points {
      if is_within(extents[i], extents[j], scale.buffer(buffer)) {
        are_within(a, b, widened(buffer, largest_of(points)))
      } else {
        not are_within(a, b, buffer)
      }
    }
  } by {
    pair_is_judged_well(a, b, extents[i], extents[j], scale, largest_of(points), buffer)
  }
}

proof fn largest_is_a_bound(points: [Coordinates]) {
  claim largest_of(points).is_nan()
    or every point in points { is_bounded(point, largest_of(points)) }
}

// If no coordinate is too large, the widened buffer is at most a quarter wider.
pub proof fn widens_little(points: [Coordinates], buffer: F64) {
  require every point in points {
    every c in point { c.is_finite() and not is_too_large(c, buffer) }
  }

  claim if buffer > 0.0 and is_in_range(largest_of(points), buffer) {
    widened(buffer, largest_of(points)) * widened(buffer, largest_of(points))
      <= (1.25 * buffer) * (1.25 * buffer)
  }

  largest_is_allowed(points, buffer)
}

proof fn largest_is_allowed(points: [Coordinates], buffer: F64) {
  require every point in points {
    every c in point { c.is_finite() and not is_too_large(c, buffer) }
  }

  claim largest_of(points) >= 0.0 and not is_too_large(largest_of(points), buffer)

  if not points.is_empty() { largest_is_allowed(points[..points.size - 1], buffer) }
}

proof fn pair_is_judged_well(
  a: Coordinates,
  b: Coordinates,
  from: Extent,
  to: Extent,
  scale: Scale,
  largest: F64,
  buffer: F64,
) {
  require fits(scale, largest), 0.0 <= buffer <= 1e20
  require is_bounded(a, largest), is_placed(from, a, scale)
  require is_bounded(b, largest), is_placed(to, b, scale)

  claim if is_within(from, to, scale.buffer(buffer)) {
    are_within(a, b, widened(buffer, largest))
  } else {
    not are_within(a, b, buffer)
  }

  largest_fills_the_precision(largest)
  buffer_is_padded(scale, largest, buffer)
  axis_is_close(a[0], b[0], from.x.low, to.x.low, scale, largest)
  axis_is_close(a[1], b[1], from.y.low, to.y.low, scale, largest)
  axis_is_close(a[2], b[2], from.z.low, to.z.low, scale, largest)
  i = extent.gap_between(from.x, to.x)
  j = extent.gap_between(from.y, to.y)
  k = extent.gap_between(from.z, to.z)
  (x, y, z) = ((a[0] - b[0]).abs(), (a[1] - b[1]).abs(), (a[2] - b[2]).abs())
  ticks = scale.buffer(buffer)
  if is_within(from, to, ticks) {
    far_stays_far(i, j, k, ticks, x, y, z, buffer, largest, factor_for(largest))
  } else if are_within(a, b, buffer) {
    near_stays_near(i, j, k, ticks, x, y, z, buffer, factor_for(largest))
  }
}

// The width of a block.

proof fn all_blocks_keep_width(points: [Coordinates], extents: [Extent], scale: Scale, side: F64) {
  require fits(scale, largest_of(points)), 0.0 <= side <= 1e20, extents.size == points.size
  require every i, point in points { is_placed(extents[i], point, scale) }

  claim keeps_width(points, side, extents, scale.block_side(side))

  largest = largest_of(points)
  largest_is_a_bound(points)
  prove every i, a in points {
    every j, b in points {
      if extent.centers_fit(extents[i], extents[j], scale.block_side(side)) {
        fit_in_cube(a, b, widened(side, largest))
      }
    }
  } by {
    axis_fits(a[0], b[0], extents[i].x.low, extents[j].x.low, scale, largest, side)
    axis_fits(a[1], b[1], extents[i].y.low, extents[j].y.low, scale, largest, side)
    axis_fits(a[2], b[2], extents[i].z.low, extents[j].z.low, scale, largest, side)
  }
}

proof fn axis_fits(
  a: F64,
  b: F64,
  a_tick: Tick,
  b_tick: Tick,
  scale: Scale,
  largest: F64,
  side: F64,
) {
  require fits(scale, largest), a.abs() <= largest, b.abs() <= largest, 0.0 <= side <= 1e20
  require is_nearest(a_tick, a.ldexp(scale.exponent)), is_nearest(b_tick, b.ldexp(scale.exponent))
  require (a_tick - b_tick).abs() < scale.block_side(side)

  claim (a - b).abs() <= widened(side, largest)

  largest_fills_the_precision(largest)
  scaling_multiplies(side, scale.exponent)
  axis_is_close(a, b, a_tick, b_tick, scale, largest)
  is_under_side((a_tick - b_tick).abs(), side * factor_for(largest))
  gap_fits((a_tick - b_tick).abs(), (a - b).abs(), side, largest, factor_for(largest))
}

proof fn is_under_side(ticks: Int, side: F64) {
  require 0 <= ticks <= 1 << 50, 0.0 <= side, ticks < side.round().to_int_clamped(1, beyond_all)

  claim F64(ticks - 1) <= side
}

proof fn gap_fits(ticks: Int, gap: F64, side: F64, largest: F64, factor: F64) {
  require 1e-7 <= factor <= 1e36, is_in_range(largest, side), 1.4e14 <= largest * factor <= 2.82e14
  require is_scaled_gap(ticks, gap, factor), F64(ticks - 1) <= side * factor

  claim gap <= widened(side, largest)
}

// The scale.

proof fn largest_fills_the_precision(largest: F64) {
  require 1e-20 <= largest <= 1e20

  claim -70 <= largest.frexp().1 <= 70
  claim 1e-7 <= factor_for(largest) <= 1e36
  claim 1.4e14 <= largest * factor_for(largest) <= 2.82e14

  e = largest.frexp().1
  prove -70 <= e <= 70
  prove 1.0.ldexp(e - 1) <= largest <= 1.0.ldexp(e)
  powers_cancel(e)
  product_is_between(1.0.ldexp(e - 1), largest, 1.0.ldexp(e), factor_for(largest))
}

proof fn powers_cancel(e: Int) {
  require -70 <= e <= 70

  claim 1e-22 <= 1.0.ldexp(e - 1), 1.0.ldexp(e) <= 1e22, 1e-7 <= 1.0.ldexp(precision - e) <= 1e36
  claim 1.0.ldexp(e - 1) * 1.0.ldexp(precision - e) >= 1.407e14
  claim 1.0.ldexp(e) * 1.0.ldexp(precision - e) <= 2.815e14
}

proof fn product_is_between(low: F64, a: F64, high: F64, factor: F64) {
  require 1e-22 <= low <= a <= high <= 1e22, 1e-7 <= factor <= 1e36
  require low * factor >= 1.407e14, high * factor <= 2.815e14

  claim 1.4e14 <= a * factor <= 2.82e14
}

proof fn scaling_multiplies(a: F64, exponent: Int) {
  require -100 <= exponent <= 150

  claim identical(a.ldexp(exponent), a * 1.0.ldexp(exponent))
}

proof fn buffer_is_padded(scale: Scale, largest: F64, buffer: F64) {
  require fits(scale, largest), 0.0 <= buffer <= 1e20

  claim is_padded(scale.buffer(buffer), buffer * factor_for(largest))

  largest_fills_the_precision(largest)
  scaling_multiplies(buffer, scale.exponent)
}

// One axis.

proof fn axis_is_close(a: F64, b: F64, a_tick: Tick, b_tick: Tick, scale: Scale, largest: F64) {
  require fits(scale, largest), a.abs() <= largest, b.abs() <= largest
  require is_nearest(a_tick, a.ldexp(scale.exponent)), is_nearest(b_tick, b.ldexp(scale.exponent))

  claim is_scaled_gap((a_tick - b_tick).abs(), (a - b).abs(), factor_for(largest))

  factor = factor_for(largest)
  largest_fills_the_precision(largest)
  scaling_multiplies(a, scale.exponent)
  scaling_multiplies(b, scale.exponent)
  gap_scales(a, b, factor)
  ticks_follow(a * factor, b * factor, (a - b).abs() * factor, a_tick, b_tick)
}

proof fn gap_scales(a: F64, b: F64, factor: F64) {
  require a.abs() <= 1e20, b.abs() <= 1e20, 1e-7 <= factor <= 1e36
  require (a * factor).abs() <= 2.83e14, (b * factor).abs() <= 2.83e14

  claim 0.0 <= (a - b).abs() <= 3e20, 0.0 <= (a - b).abs() * factor
  claim ((a * factor - b * factor).abs() - (a - b).abs() * factor).abs() <= 0.4 by {
    cases a >= 0.0
    cases b >= 0.0
  }
}

proof fn ticks_follow(a: F64, b: F64, gap: F64, a_tick: Tick, b_tick: Tick) {
  require a.abs() <= 2.83e14, is_nearest(a_tick, a), b.abs() <= 2.83e14, is_nearest(b_tick, b)
  require 0.0 <= gap <= 1e57, ((a - b).abs() - gap).abs() <= 0.4

  claim gap <= 5.7e14, (a_tick - b_tick).abs() <= 570_000_000_000_002
  claim F64((a_tick - b_tick).abs() - 2) <= gap <= F64((a_tick - b_tick).abs() + 2)
}

// All three axes. The gaps are i, j and k in ticks, and x, y and z in the caller's unit.

proof fn near_stays_near(
  i: Int,
  j: Int,
  k: Int,
  ticks: Distance,
  x: F64,
  y: F64,
  z: F64,
  buffer: F64,
  factor: F64,
) {
  require 1e-7 <= factor <= 1e36, 0.0 <= buffer <= 1e20, is_padded(ticks, buffer * factor)
  require is_scaled_gap(i, x, factor), is_scaled_gap(j, y, factor), is_scaled_gap(k, z, factor)
  require x * x + y * y + z * z <= buffer * buffer

  claim i * i + j * j + k * k <= ticks * ticks

  if buffer * factor <= 1e15 {
    (a, b, c) = (max(i - 2, 0), max(j - 2, 0), max(k - 2, 0))
    scaled_up(x, y, z, buffer, factor)
    whole_within(a, b, c, ticks - 5, x * factor, y * factor, z * factor, buffer * factor + 2.0)
    small_step(a, b, c, ticks - 4)
  }
}

proof fn far_stays_far(
  i: Int,
  j: Int,
  k: Int,
  ticks: Distance,
  x: F64,
  y: F64,
  z: F64,
  buffer: F64,
  largest: F64,
  factor: F64,
) {
  require 1e-7 <= factor <= 1e36, is_in_range(largest, buffer), is_padded(ticks, buffer * factor)
  require 1.4e14 <= largest * factor <= 2.82e14
  require is_scaled_gap(i, x, factor), is_scaled_gap(j, y, factor), is_scaled_gap(k, z, factor)
  require i * i + j * j + k * k <= ticks * ticks

  claim x * x + y * y + z * z <= widened(buffer, largest) * widened(buffer, largest)

  wide = widened(buffer, largest)
  if buffer * factor <= 1e15 {
    prove buffer * factor + 26.0 <= wide * factor <= 1.1e15
    small_step(i, j, k, ticks)
    (a, b, c, d) = (x * factor, y * factor, z * factor, wide * factor - 4.0)
    if d * d <= a * a + b * b + c * c { whole_beyond(i + 2, j + 2, k + 2, ticks + 6, a, b, c, d) }
    scaled_down(x, y, z, wide, factor)
  } else {
    prove 0.999e15 <= wide * factor
    is_short(x, wide, factor)
    is_short(y, wide, factor)
    is_short(z, wide, factor)
  }
}

// The triangle inequality, for a step of 2 along each axis.
proof fn small_step(i: Int, j: Int, k: Int, r: Int) {
  require i >= 0, j >= 0, k >= 0, r >= 0, i * i + j * j + k * k <= r * r

  claim (i + 2) * (i + 2) + (j + 2) * (j + 2) + (k + 2) * (k + 2) <= (r + 4) * (r + 4)

  prove i + j + k <= 2 * r
}

// Three gaps that are under r / sqrt(3) are within r together.
proof fn is_short(x: F64, r: F64, factor: F64) {
  require 0.0 <= x <= 3e20, 1e-34 <= r <= 1e21, 1e-7 <= factor <= 1e36
  require x * factor <= 5.7e14, r * factor >= 0.999e15

  claim x <= 0.573 * r

  if x > 0.573 * r { prove x * factor >= 0.572 * (r * factor) }
}

proof fn scaled_up(x: F64, y: F64, z: F64, r: F64, f: F64) {
  require 0.0 <= x <= 3e20, 0.0 <= y <= 3e20, 0.0 <= z <= 3e20, 0.0 <= r <= 1e21, 1e-7 <= f <= 1e36
  require 0.0 <= x * f <= 6e14, 0.0 <= y * f <= 6e14, 0.0 <= z * f <= 6e14, 0.0 <= r * f <= 1.1e15
  require x * x + y * y + z * z <= r * r

  claim (x * f) * (x * f) + (y * f) * (y * f) + (z * f) * (z * f) <= (r * f + 2.0) * (r * f + 2.0)
}

proof fn scaled_down(x: F64, y: F64, z: F64, r: F64, f: F64) {
  require 0.0 <= x <= 3e20, 0.0 <= y <= 3e20, 0.0 <= z <= 3e20, 0.0 <= r <= 1e21, 1e-7 <= f <= 1e36
  require 0.0 <= x * f <= 6e14, 0.0 <= y * f <= 6e14, 0.0 <= z * f <= 6e14, 10.0 <= r * f <= 1.2e15
  require (x * f) * (x * f) + (y * f) * (y * f) + (z * f) * (z * f) <= (r * f - 4.0) * (r * f - 4.0)

  claim x * x + y * y + z * z <= r * r
}

// These two carry a comparison of floats over to whole numbers.

proof fn whole_within(i: Int, j: Int, k: Int, r: Int, x: F64, y: F64, z: F64, d: F64) {
  require 0 <= i <= 1 << 50, 0 <= j <= 1 << 50, 0 <= k <= 1 << 50, 0 <= r <= 1 << 50
  require F64(i) <= x <= 6e14, F64(j) <= y <= 6e14, F64(k) <= z <= 6e14, 0.0 <= d <= F64(r)
  require x * x + y * y + z * z <= d * d

  claim i * i + j * j + k * k <= (r + 1) * (r + 1)
}

proof fn whole_beyond(i: Int, j: Int, k: Int, r: Int, x: F64, y: F64, z: F64, d: F64) {
  require 0 <= i <= 1 << 50, 0 <= j <= 1 << 50, 0 <= k <= 1 << 50, 1 <= r <= 1 << 50
  require 0.0 <= x <= 6e14, 0.0 <= y <= 6e14, 0.0 <= z <= 6e14, 1.0 <= d <= 1.2e15
  require x <= F64(i), y <= F64(j), z <= F64(k), F64(r) <= d
  require d * d <= x * x + y * y + z * z

  claim (r - 1) * (r - 1) <= i * i + j * j + k * k
}
