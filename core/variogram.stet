// Adds up how much values differ at each distance. There can be too many pairs to try them one by
// one, so they're taken in batches: all those between two groups of readings. A batch that lies in
// one bin of distance is tallied whole, and any other is divided. When that makes too many, some
// are drawn to stand for the rest.

import random
import ./groups { Group, Reading }

const bins_per_doubling = 8

// A distance in ticks is either 0, which has a bin of its own, or from 1 to 2^61.
const bin_count = 1 + 61 * bins_per_doubling

// About how many batches a bin keeps at a time. With up to 140 readings, it keeps them all.
const sample_size = 20_000.0

// Small batches are sorted into this many pools by their likeness, so those in one pool differ in
// it by at most an eighth. With more pools, each draw would end with more that are only part full,
// and each of those adds a batch to the work.
const pool_count = 8

// Totals over some pairs. A pair that was measured has a weight, which is how many pairs it stands
// for. Values are in standard deviations from the mean.
pub data Tally {
  measured_pairs: F64 = 0.0,
  weighted_pairs: F64 = 0.0,
  // The weighted sum of the squares of the pairs' differences.
  weighted_squares: F64 = 0.0,
  // How much a weighted sum varies by chance, where one pair's own variance is 1.
  noise: F64 = 0.0,
}

fn Tally.add(edit self, other: Tally) {
  @measured_pairs += other.measured_pairs
  @weighted_pairs += other.weighted_pairs
  @weighted_squares += other.weighted_squares
  @noise += other.noise
}

pub fn Tally.similarity(self) -> F64 { 1.0 - @weighted_squares / (2.0 * @weighted_pairs) }

// How many separate pairs would give as steady a similarity (the effective sample size).
pub fn Tally.worth(self) -> F64 {
  if @measured_pairs == 0.0 { 0.0 } else { @weighted_pairs / @noise * @weighted_pairs }
}

// How much these pairs add to both of the sums in a similarity. An outlier's few pairs can hold
// most of the differences, so they have to be measured, and not left to chance.
fn Tally.importance(self) -> F64 { @weighted_pairs + @weighted_squares / 2.0 }

// The part of the importance that comes from the number of pairs, and not from their differences,
// since this formula comes to `weighted_pairs / importance`. It's 1 for equal values, a half for
// unrelated ones, and near 0 for an outlier's pairs.
fn Tally.likeness(self) -> F64 { 1.0 / (2.0 - @similarity()) }

// The pairs in a range of distance. `farthest` is the distance of a real pair, and no pair in the
// tally is farther apart.
pub data Interval { farthest: F64 = 0.0, tally: Tally = Tally {} }

pub fn Interval.join(edit self, other: Interval) {
  @farthest = max(@farthest, other.farthest)
  @tally.add(other.tally)
}

// The pairs between two groups, or within one, which is then both `one` and `other`.
type Batch {
  one: read Group,
  other: read Group,
  is_one_group: Bool,
  // No pair is farther apart than this, but there may be none that's as far.
  distance_bound: F64,
  tally: Tally,
}

fn Batch.between(one: Group, other: Group) -> Batch {
  pairs = one.count * other.count
  tally = unweighted(pairs, pairs * one.mean_squared_difference(other))
  Batch {
    one,
    other,
    is_one_group: false,
    distance_bound: one.bounds.farthest(other.bounds),
    tally,
  }
}

fn Batch.within(group: Group) -> Batch {
  // The product counts each pair twice, and each reading with itself.
  product = group.count * group.count
  squares = product * group.mean_squared_difference(group)
  tally = unweighted((product - group.count) / 2.0, squares / 2.0)
  distance_bound = group.bounds.farthest(group.bounds)
  Batch { one: group, other: group, is_one_group: true, distance_bound, tally }
}

// A tally of pairs that each stand only for themselves.
fn unweighted(pairs: F64, squares: F64) -> Tally {
  Tally { measured_pairs: pairs, weighted_pairs: pairs, weighted_squares: squares, noise: pairs }
}

// The same batch, standing for `factor` times as many pairs.
fn Batch.weighted(take self, factor: F64) -> Batch {
  @tally.weighted_pairs *= factor
  @tally.weighted_squares *= factor

  // The pairs that weren't measured all rest on this one draw, so their errors don't cancel.
  unmeasured = @tally.weighted_pairs - @tally.measured_pairs
  @tally.noise = @tally.weighted_pairs * (1.0 + unmeasured)
  self
}

// A batch waits in the farthest bin that it may reach, so its parts only move to nearer ones.
type Bin { start: F64, waiting: List<Batch> = [], accepted: Interval = Interval {} }

// Returns the pairs in each bin of distance, nearest first.
pub fn tally_pairs(take readings: List<Reading>) -> List<Interval> {
  all = Group.new(edit readings)
  var bins = List.filled_by(bin_count, number => Bin {
    start: if number == 0 { 0.0 } else { (F64(number - 1) / F64(bins_per_doubling)).exp2() },
  })

  enqueue(Batch.within(all), edit bins)

  // The seed is fixed, so that a suggestion depends only on the records.
  var rng = random.new(0)
  for number in reverse 0..bins.size {
    while not bins[number].waiting.is_empty() {
      for batch in bins[number].draw(edit rng) {
        if not bins[number].accept(batch) { divide(batch, edit bins[..number + 1]) }
      }
    }
  }

  bins.map(bin => bin.accepted)
}

fn enqueue(take batch: Batch, edit bins: [Bin]) {
  if batch.tally.measured_pairs == 0.0 { return }
  edit bin = bins.last_where(bin => bin.start <= batch.distance_bound)
    else panic("the first bin starts at 0")
  bin.waiting.push(batch)
}

// Tallies a batch, if all of its pairs are sure to belong here. A band has to end at a real pair's
// distance, so a batch's bound mustn't extend it.
fn Bin.accept(edit self, batch: Batch) -> Bool {
  if batch.one.bounds.nearest(batch.other.bounds) < @start { return false }
  if batch.distance_bound > @accepted.farthest {
    real_distance = batch.one.one_place().nearest(batch.other.one_place())
    @accepted.farthest = max(@accepted.farthest, real_distance)
    if batch.distance_bound > @accepted.farthest { return false }
  }

  @accepted.tally.add(batch.tally)
  true
}

// Halves the wider of a batch's groups.
fn divide(batch: Batch, edit bins: [Bin]) {
  from batch

  (wide, narrow) = if batch.one.bounds.width() >= batch.other.bounds.width() {
    (batch.one, batch.other)
  } else {
    (batch.other, batch.one)
  }

  (low, high) = (wide.halves else panic("a batch of two places is always accepted")).value
  weight = batch.tally.weighted_pairs / batch.tally.measured_pairs
  if batch.is_one_group {
    enqueue(Batch.within(low).weighted(weight), edit bins)
    enqueue(Batch.between(low, high).weighted(weight), edit bins)
    enqueue(Batch.within(high).weighted(weight), edit bins)
  } else {
    enqueue(Batch.between(low, narrow).weighted(weight), edit bins)
    enqueue(Batch.between(high, narrow).weighted(weight), edit bins)
  }
}

// Takes out the waiting batches, and returns a sample of them. Those that are less than one share
// of the bin's importance are pooled, and one is drawn from each pool that fills. So on average
// every pair counts once. Taking every nth would keep step with a daily cycle or a grid.
fn Bin.draw(edit self, edit rng: random.Rng) -> List<Batch> {
  total = @accepted.tally.importance() + @waiting.sum(batch => batch.tally.importance())
  share = total / sample_size
  var kept = List<Batch>(), pools = List.filled(pool_count, Pool {})
  for batch in take replace(edit @waiting, []) {
    if batch.tally.importance() >= share {
      kept.push(batch)
      continue
    }

    // The batch that's drawn takes on its whole pool's importance. Batches of equal likeness would
    // then add just the same to both sums, so pooling by likeness makes it matter little which.
    number = (batch.tally.likeness() * F64(pool_count)).to_int_clamped(0, pool_count - 1)
    edit pool = pools[number]
    pool.add(batch, edit rng)
    if pool.importance >= share { pool.empty_into(edit kept) }
  }

  for edit pool in pools { pool.empty_into(edit kept) }

  kept
}

// Each batch that was added has a chance of being `drawn` that's in proportion to its importance.
type Pool { importance: F64 = 0.0, drawn: Batch? = none }

fn Pool.add(edit self, take batch: Batch, edit rng: random.Rng) {
  @importance += batch.tally.importance()
  if rng.float() * @importance <= batch.tally.importance() { @drawn = batch }
}

// The batch that was drawn stands for the whole pool.
fn Pool.empty_into(edit self, edit kept: List<Batch>) {
  batch = @drawn.take() else return
  factor = replace(edit @importance, 0.0) / batch.tally.importance()
  kept.push(batch.weighted(factor))
}
