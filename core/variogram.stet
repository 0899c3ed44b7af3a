// Adds up how much values differ at each distance. There can be too many pairs to try them one by
// one, so they're taken in batches: all those between two groups of readings. A batch that lies in
// one bin of distance is tallied whole, and any other is divided. When that makes too many, some
// are drawn to stand for the rest.

import random
import ./groups { Group, Reading }

const bins_per_doubling = 8

// A distance in ticks is either 0, which has a bin of its own, or from 1 to 2^61.
const bin_count = 1 + 61 * bins_per_doubling

// About how many batches a bin keeps at a time. With up to 140 readings, it keeps them all.
const sample_size = 20_000.0

const pool_count = 8

// A pair that was measured has a weight, which is how many pairs it stands for. Values are in
// standard deviations from the mean.
pub data Tally {
  measured: F64 = 0.0,
  // These two are weighted.
  pairs: F64 = 0.0,
  squared_differences: F64 = 0.0,
  // How much a weighted sum varies by chance, where one pair's own variance is 1.
  noise: F64 = 0.0,
  farthest: F64 = 0.0,
}

pub fn Tally.add(edit self, other: Tally) {
  @measured += other.measured
  @pairs += other.pairs
  @squared_differences += other.squared_differences
  @noise += other.noise
  @farthest = max(@farthest, other.farthest)
}

pub fn Tally.similarity(self) -> F64 { 1.0 - @squared_differences / (2.0 * @pairs) }

// How many separate pairs would give as steady a similarity (the effective sample size).
pub fn Tally.worth(self) -> F64 {
  if @measured == 0.0 { 0.0 } else { @pairs / @noise * @pairs }
}

// How much these pairs add to both of the sums in a similarity. An outlier's few pairs can hold
// most of the differences, so they have to be measured, and not left to chance.
fn Tally.importance(self) -> F64 { @pairs + @squared_differences / 2.0 }

// The pairs between two groups, or within one that's given twice. Its tally's `farthest` is only a
// bound.
type Batch { one: read Group, other: read Group, is_within: Bool, tally: Tally }

fn Batch.new(one: Group, other: Group, is_within: Bool, weight: F64) -> Batch {
  // Within a group, the product counts each pair twice, and each reading with itself.
  product = one.count * other.count
  pairs = if is_within { (product - one.count) / 2.0 } else { product }
  squares = product * one.mean_squared_difference(other)
  tally = Tally {
    measured: pairs,
    pairs,
    squared_differences: if is_within { squares / 2.0 } else { squares },
    farthest: one.bounds.farthest(other.bounds),
  }

  Batch { one, other, is_within, tally }.weighted(weight)
}

// The same batch, standing for `factor` times as many pairs.
fn Batch.weighted(take self, factor: F64) -> Batch {
  @tally.pairs *= factor
  @tally.squared_differences *= factor

  // The pairs that weren't measured all rest on this one draw, so their errors don't cancel.
  @tally.noise = @tally.pairs * (1.0 + (@tally.pairs - @tally.measured))
  self
}

// A batch waits in the farthest bin that it may reach, so its parts only move to nearer ones.
type Bin { start: F64, waiting: List<Batch> = [], tally: Tally = Tally {} }

// Returns a tally for each bin of distance, nearest first.
pub fn tally_pairs(take readings: List<Reading>) -> List<Tally> {
  all = Group.new(edit readings)
  var bins = List.filled_by(bin_count, number => Bin {
    start: if number == 0 { 0.0 } else { (F64(number - 1) / F64(bins_per_doubling)).exp2() },
  })

  enqueue(Batch(all, all, true, 1.0), edit bins)

  // The seed is fixed, so that a suggestion depends only on the records.
  var rng = random.new(0)
  for number in reverse 0..bins.size {
    while not bins[number].waiting.is_empty() {
      for batch in bins[number].draw(edit rng) {
        if not bins[number].accept(batch) { divide(batch, edit bins[..number + 1]) }
      }
    }
  }

  bins.map(bin => bin.tally)
}

fn enqueue(take batch: Batch, edit bins: [Bin]) {
  if batch.tally.measured == 0.0 { return }
  edit bin = bins.last_where(bin => bin.start <= batch.tally.farthest)
    else panic("the first bin starts at 0")
  bin.waiting.push(batch)
}

// Tallies a batch, if all of its pairs are sure to belong here. A band has to end at a real pair's
// distance, so a batch's bound mustn't extend it.
fn Bin.accept(edit self, batch: Batch) -> Bool {
  if batch.one.bounds.nearest(batch.other.bounds) < @start { return false }
  if batch.tally.farthest > @tally.farthest {
    @tally.farthest = max(@tally.farthest, batch.one.one_place().nearest(batch.other.one_place()))
    if batch.tally.farthest > @tally.farthest { return false }
  }

  @tally.add(batch.tally)
  true
}

// Halves the wider of a batch's groups.
fn divide(batch: Batch, edit bins: [Bin]) {
  from batch

  (wide, narrow) = if batch.one.bounds.width() >= batch.other.bounds.width() {
    (batch.one, batch.other)
  } else {
    (batch.other, batch.one)
  }

  (low, high) = (wide.halves else panic("a batch of two places is always accepted")).value
  weight = batch.tally.pairs / batch.tally.measured
  if batch.is_within {
    enqueue(Batch(low, low, true, weight), edit bins)
    enqueue(Batch(low, high, false, weight), edit bins)
    enqueue(Batch(high, high, true, weight), edit bins)
  } else {
    enqueue(Batch(low, narrow, false, weight), edit bins)
    enqueue(Batch(high, narrow, false, weight), edit bins)
  }
}

// Takes out the waiting batches, and returns a sample of them. Those that are less than one share
// of the bin's importance are pooled, and one is drawn from each pool that fills. So on average
// every pair counts once. Taking every nth would keep step with a daily cycle or a grid.
fn Bin.draw(edit self, edit rng: random.Rng) -> List<Batch> {
  share = (@tally.importance() + @waiting.sum(batch => batch.tally.importance())) / sample_size
  var kept = List<Batch>(), pools = List.filled(pool_count, Pool {})
  for batch in take replace(edit @waiting, []) {
    if batch.tally.importance() >= share {
      kept.push(batch)
      continue
    }

    // A pool's batches are of like similarity, so that it matters little which is drawn.
    likeness = 1.0 / (2.0 - batch.tally.similarity())  // From 0 to 1.
    edit pool = pools[(likeness * F64(pool_count)).to_int_clamped(0, pool_count - 1)]
    pool.add(batch, edit rng)
    if pool.importance >= share { pool.empty_into(edit kept) }
  }

  for edit pool in pools { pool.empty_into(edit kept) }

  kept
}

// Each batch that was added has a chance of being `drawn` that's in proportion to its importance.
type Pool { importance: F64 = 0.0, drawn: Batch? = none }

fn Pool.add(edit self, take batch: Batch, edit rng: random.Rng) {
  @importance += batch.tally.importance()
  if rng.float() * @importance <= batch.tally.importance() { @drawn = batch }
}

// The batch that was drawn stands for the whole pool.
fn Pool.empty_into(edit self, edit kept: List<Batch>) {
  batch = @drawn.take() else return
  factor = replace(edit @importance, 0.0) / batch.tally.importance()
  kept.push(batch.weighted(factor))
}
