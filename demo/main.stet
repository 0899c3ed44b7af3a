// Scores a model of soil moisture on one farm, with an ordinary split and with a buffered one, and
// compares both with how it does on a farm that it has never seen.

import folds { Point }
import math { tau }
import random

const farm_side = 1000.0  // In meters.

type Wave { east: F64, north: F64, phase: F64 }

// Makes up a survey. Moisture changes smoothly, in patches that are some tens of meters across.
fn survey(edit rng: random.Rng) -> List<Point> {
  waves = List.filled_by(200, _ => Wave {
    east: rng.normal() / 20.0,
    north: rng.normal() / 20.0,
    phase: tau * rng.float(),
  })

  List.filled_by(3000, _ => {
    (x, y) = (farm_side * rng.float(), farm_side * rng.float())
    Point { x, y, value: 30.0 + 0.5 * waves.sum(w => (w.east * x + w.north * y + w.phase).cos()) }
  })
}

// The model only copies the nearest reading that it was trained on.
fn errors(training: [Point], test: [Point]) -> List<F64> {
  test.map(point => {
    nearest = training.min_by(p => (p.x - point.x).powi(2) + (p.y - point.y).powi(2))
    (
      (nearest?.value else panic("there's training data"))
        - (point.value else panic("it was measured"))
    ).abs()
  })
}

fn report(label: Str, all_errors: [F64]) {
  Console.print("  {label.pad_end(18)}{(all_errors.sum() / F64(all_errors.size)).to_fixed(1)}")
}

fn ordinary_errors(points: [Point]) -> List<F64> {
  // The survey is already in random order.
  fifth = points.size / 5
  errors(points[fifth..], points[..fifth])
}

fn draw(points: [Point], fold: folds.Fold) {
  var rows = List.filled(20, List.filled(50, ' '))
  for (mark, records) in [('.', fold.training), ('-', fold.withheld), ('#', fold.test)] {
    for i in records {
      row = (20.0 * points[i].y / farm_side).to_int_clamped(0, 19)
      rows[row][(50.0 * points[i].x / farm_side).to_int_clamped(0, 49)] = mark
    }
  }

  for row in rows { Console.print("  " + row.map(mark => "{mark}").join("")) }
}

fn main() {
  var rng = random.new(2027)
  points = survey(edit rng)

  buffer = folds.suggest_for_points(points).buffer else panic("the survey has enough values")
  plan = folds.split_points(points, buffer, edit rng)

  Console.print("Readings resemble each other up to {buffer.to_fixed(0)} m apart.")
  Console.print(
    "That buffer costs {(100.0 * plan.cost.share()).to_fixed(0)}% of the training data."
  )
  for number, fold in plan.folds {
    Console.print(
      "  fold {number}: tests {fold.test.size}, trains on {fold.training.size}, withholds {fold.withheld.size}"
    )
  }

  Console.print("\nFold 0 (# test, - withheld, . training):")
  draw(points, plan.folds[0])

  Console.print("\nThe model's mean error, in points of moisture:")
  report("ordinary split", ordinary_errors(points))
  report("buffered folds", plan.folds.flat_map(fold => {
    errors(fold.training.map(i => points[i]), fold.test.map(i => points[i]))
  }))

  report("another farm", errors(points, survey(edit rng)))

  _ = folds.split_points(points, 150.0, edit rng) catch refusal {
    Console.print("\nA buffer of 150 m is refused: {refusal}")
  }
}
