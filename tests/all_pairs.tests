// A band's similarity is close to what all of its pairs would give.

import folds { Period }
import math { tau }

fn instants(count: Size, step: Duration, value_of: fn(Int) -> F64) -> List<Period> {
  List.filled_by(count, i => {
    start = Moment.epoch() + step * i
    Period { start, end: start, value: value_of(i) }
  })
}

fn wave(i: Int, length: F64) -> F64 { (tau * F64(i) / length).sin() }

fn day_or_night(i: Int) -> F64 {
  if i % 2 == 0 { 1.0 } else { -1.0 }
}

test "a daily cycle doesn't cut short the buffer that the seasons need" {
  readings = if each(true, false) {
    instants(17_520, 1h, i => 10.0 * wave(i, 8760.0) + 8.0 * wave(i, 24.0))
  } else {
    instants(1460, 12h, i => 10.0 * wave(i, 730.0) + 6.0 * day_or_night(i))
  }

  buffer = folds.suggest_for_periods(readings).buffer else panic("it fades")
  expect 24h * 82 <= buffer <= 24h * 100
}

test "a daily cycle doesn't cut short the buffer that a trend needs" {
  readings = instants(7300, 12h, i => F64(i) / 730.0 + 3.0 * day_or_night(i))
  buffer = folds.suggest_for_periods(readings).buffer else panic("it fades")
  expect 24h * 1250 <= buffer <= 24h * 1550
}
