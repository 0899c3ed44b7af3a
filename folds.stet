// Splits records located in time or space into random test folds, and withholds nearby training
// records so that neighbors can't give the answers away.

pub module

import random
import ./core/extent { Extent }
import ./core/refusal
import ./core/splitting
import ./core/withholding

pub type Options<D> = splitting.Options<D>
pub type Fold = withholding.Fold
pub type Cost = splitting.Cost
pub type Refusal = refusal.Refusal
pub type Shortage = refusal.Shortage
pub type Counts = refusal.Counts
pub type FewBlocks = refusal.FewBlocks

// A record in time. Both ends are included, so for an instant they're the same.
pub data Period { start: Moment, end: Moment }

pub data Plan {
  folds: List<Fold>,
  cost: Cost,
  // The number of each record's block, such as for drawing a map of them.
  block_of: List<Int>,
}

// Whether each record is tested once, the folds are of similar size, each has enough to train on,
// and the cost is what they withhold.
pub spec fn is_sound<D>(plan: Plan, count: Int, options: Options<D>) -> Bool {
  splitting.is_sound(
    plan.folds, plan.block_of, plan.cost, count, options.fold_count, options.min_training,
  )
}

// Whether more than `buffer` passes between the end of one period and the start of the other.
pub spec fn are_apart(a: Period, b: Period, buffer: Duration) -> Bool {
  a.start.micros() - b.end.micros() > buffer.micros()
    or b.start.micros() - a.end.micros() > buffer.micros()
}

// Splits records in time. A fold trains on no record that comes within `buffer` of one that it
// tests.
pub fn split_periods(
  periods: [Period],
  buffer: Duration,
  edit rng: random.Rng,
  options: Options<Duration> = Options {},
) -> Plan fails Refusal {
  claim if succeeds { is_sound(result, periods.size, options) }
  claim if succeeds {
    every fold in result.folds {
      every i in fold.training {
        every j in fold.test { are_apart(periods[i], periods[j], buffer) }
      }
    }
  }

  claim if succeeds {
    every fold in result.folds {
      every i in fold.withheld {
        any j in fold.test { not are_apart(periods[i], periods[j], buffer) }
      }
    }
  }

  if buffer < 0s { fail Refusal.bad_buffer }
  extents = period_extents(periods)
  in_ticks = splitting.in_ticks(options, side => side.micros())
  made = splitting.split(extents, buffer.micros(), edit rng, in_ticks)
  Plan { folds: made.folds, cost: made.cost, block_of: made.block_of }
}

// A tick is a microsecond, as in a Moment, so nothing is rounded.
fn period_extents(periods: [Period]) -> List<Extent> {
  claim if succeeds { result.size == periods.size }
  claim if succeeds {
    every i, a in periods {
      every j, b in periods {
        every buffer: Duration {
          if buffer >= 0s {
            extent.is_within(result[i], result[j], buffer.micros()) == (not are_apart(a, b, buffer))
          }
        }
      }
    }
  }

  if periods.find_where(period => period.end < period.start) is some(record) {
    fail Refusal.ends_before_start(record)
  }

  periods.map(period => extent.interval(period.start.micros(), period.end.micros()))
}
