// Splits a million points in ways that are hard for the search for neighbors.

import folds { Point }
import random
import ./support/sampling { check_points, count }

fn main() {
  var rng = random.new(1)
  flat = List.filled_by(count, _ => Point { x: rng.float(), y: rng.float(), value: rng.normal() })
  check_points("a wide buffer", flat, 0.15)
  check_points("tiny blocks", flat, 0.0003, 0.0005)
  check_points("a volume", flat.map(p => Point { ..p, z: rng.float() }), 0.05)
  check_points("100 stations", flat.map(p => Point { ..p, x: (100.0 * p.x).floor(), y: 0.0 }), 1.5)
}
