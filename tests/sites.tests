import folds { Options, Site }
import random
import ./model
import ./seeded { split_sites }

fn at(latitude: F64, longitude: F64) -> Site { Site { latitude, longitude } }

fn haversine(a: Site, b: Site) -> F64 {
  north = ((a.latitude - b.latitude).to_radians() / 2.0).sin()
  east = ((a.longitude - b.longitude).to_radians() / 2.0).sin()
  h = north * north + a.latitude.to_radians().cos() * b.latitude.to_radians().cos() * east * east
  2.0 * 6_371_008.8 * h.sqrt().atan2((1.0 - h).abs().sqrt())
}

// Two records in two folds can only be split if they're clear of each other.
fn are_near(a: Site, b: Site, buffer: F64) -> Bool {
  _ = split_sites([a, b], buffer, 1, Options { fold_count: 2 }) catch e {
    expect e is :too_little_training(_) | :too_few_blocks(_)
    return true
  }

  false
}

test "a plan follows the rules at a pole, across the date line and over the whole Earth" {
  var rng = random.new(each(0..4))
  (south, north, west, east, buffer) = each(
    (89.0, 90.0, -180.0, 180.0, 8e3),
    (-17.0, -16.0, 179.5, 180.5, 5e3),
    (51.5, 51.501, -0.001, 0.001, 6.0),
    (-90.0, 90.0, -180.0, 180.0, 900e3),
  )

  sites = List.filled_by(200, _ => {
    longitude = west + (east - west) * rng.float()
    at(
      south + (north - south) * rng.float(),
      if longitude > 180.0 { longitude - 360.0 } else { longitude },
    )
  })

  plan = split_sites(sites, buffer, 1)
  expect plan.cost.withheld > 0
  model.check_plan(plan, 200, (i, j) => haversine(sites[i], sites[j]) <= buffer)
}

test "a plan for any sites follows the rules" (cells: List<(i8, i8)>, seed: Int) {
  var rng = random.new(seed)
  step = rng.choice([0.7, 1e-3]) else panic("there are two")
  sites = cells.map(((north, east)) => at(F64(north) * step, F64(east) * step))
  buffer = 3e6 * step * rng.float()
  options = Options {
    fold_count: rng.between(2, 5),
    block_size: if rng.chance(0.5) { 1e5 * step * F64(rng.between(1, 60)) } else { none },
  }

  model.check_split(
    cells,
    options,
    asked => split_sites(sites, buffer, seed, asked),
    (i, j) => haversine(sites[i], sites[j]) <= buffer,
  )
}

test "two sites at exactly the buffer's distance are near" (seed: Int) {
  var rng = random.new(seed)
  reach = 10.0.powi(-rng.between(0, 6))
  a = at(90.0 * rng.float() - 45.0, 300.0 * rng.float() - 50.0)
  b = at(a.latitude + 45.0 * reach * rng.float(), a.longitude - 120.0 * reach * rng.float())
  distance = haversine(a, b)
  expect are_near(a, b, distance)
  expect distance < 1e-5 or not are_near(a, b, distance - 1e-5)
}

test "London is 344 km from Paris" {
  (london, paris) = (at(51.5074, -0.1278), at(48.8566, 2.3522))
  expect are_near(london, paris, 344e3) and not are_near(london, paris, 343e3)
}

test "one place is near itself, however it's written" {
  expect are_near(at(10.0, 180.0), at(10.0, -180.0), 0.0)
  expect are_near(at(10.0, 350.0), at(10.0, -10.0), 0.0)
  expect are_near(at(90.0, 0.0), at(90.0, 123.0), 0.0)
}

test "one place is tested in one fold, however it's written" {
  var rng = random.new(1)
  for _ in 0..200 {
    (latitude, west) = (180.0 * rng.float() - 90.0, -180.0 * rng.float())
    pole = if rng.chance(0.5) { 90.0 } else { -90.0 }
    pairs = [
      [at(latitude, west), at(latitude, west + 360.0)],
      [at(latitude, -180.0), at(latitude, 180.0)],
      [at(latitude, 0.0), at(latitude, 360.0)],
      [at(pole, west), at(pole, 360.0 * rng.float())],
    ]

    others = List.filled_by(2, _ => at(160.0 * rng.float() - 80.0, 360.0 * rng.float()))
    for pair in pairs {
      plan = split_sites(pair[..] + others, 0.0, 1, Options { fold_count: 2, min_training: 1 })
      expect plan.block_of[0] == plan.block_of[1]
    }
  }
}

test "a buffer of over half the way round reaches everywhere" {
  expect are_near(at(20.0, 30.0), at(-20.0, -150.0), each(20_016e3, 40_030e3, 1e300))
  expect not are_near(at(20.0, 30.0), at(-20.0, -150.0), 20_015e3)
}

test "blocks in one region are squares of the size that was asked for" {
  step = 100.0 / 111_195.0
  sites = List.filled_by(900, i => at(60.0 + step * F64(i / 30), 25.0 + 2.0 * step * F64(i % 30)))
  plan = split_sites(sites, 0.0, each(0..5), Options { block_size: 1000.0 })
  sizes = model.block_sizes(plan)
  expect sizes.size <= 16 and sizes.count(size => 90 <= size <= 110) >= 4
}

test "a station that's typed as 68.66 west and as 291.34 east is one place" {
  sites = [at(31.0, -68.66), at(31.0, 291.34), at(51.5, 0.0)]
  plan = split_sites(sites, 0.0, each(0..10), Options { fold_count: 2 })
  expect plan.folds.map(fold => fold.test).sorted() == [[0, 1], [2]]
}
