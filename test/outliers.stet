// A million unrelated values need no buffer, even if they're skewed or one is an outlier.

import folds { Point }
import random
import ./support/sampling { count }

fn check_unrelated(name: Str, value_of: fn(Int) -> F64) {
  points = List.filled_by(count, i => Point { x: F64(i), value: value_of(i) })
  suggestion = folds.suggest_for_points(points)
  buffer = suggestion.buffer else panic("{name}: there's no buffer")
  if buffer != 0.0 { panic("{name}: the buffer is {buffer}") }
  nearest = suggestion.bands[0].similarity
  if nearest.abs() > 0.05 { panic("{name}: the first band's similarity is {nearest}") }
  if suggestion.similar_again_at is some(gap) { panic("{name}: they're similar again at {gap}") }
}

fn main() {
  check_unrelated("zeros with a single 1", i => if i == 500_000 { 1.0 } else { 0.0 })
  var rng = random.new(7)
  check_unrelated("skewed values", _ => (2.0 * rng.normal()).exp())
}
