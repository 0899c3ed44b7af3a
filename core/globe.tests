// The proof of the buffer takes these coordinates and chords as given.

import random

fn anywhere(edit rng: random.Rng) -> Degrees {
  Degrees { latitude: 180.0 * rng.float() - 90.0, longitude: 540.0 * rng.float() - 180.0 }
}

// The haversine formula, without its last step from a chord to an arc.
fn chord_between(a: Degrees, b: Degrees) -> F64 {
  north = ((a.latitude - b.latitude).to_radians() / 2.0).sin()
  east = ((a.longitude - b.longitude).to_radians() / 2.0).sin()
  h = north * north + a.latitude.to_radians().cos() * b.latitude.to_radians().cos() * east * east
  2.0 * 6_371_008.8 * h.sqrt()
}

fn length(x: F64, y: F64, z: F64) -> F64 { (x * x + y * y + z * z).sqrt() }

test "places lie on the sphere and keep their distances, wherever the middle is" (seed: Int) {
  var rng = random.new(seed)
  places = List.filled_by(rng.between(2, 12), _ => anywhere(edit rng))
  points = coordinates(places)
  for i, a in points {
    expect length(a[0], a[1], a[2]).is_near(6_371_008.8, 1e-8)
    for j, b in points {
      chord = length(a[0] - b[0], a[1] - b[1], a[2] - b[2])
      expect chord.is_near(chord_between(places[i], places[j]), 3e-8)
    }
  }
}

test "a chord is that of the arc along the equator" {
  degrees = each(0.0, 1e-6, 1.0, 60.0, 179.0)
  arc = 6_371_008.8 * degrees.to_radians()
  ends = [0.0, degrees].map(longitude => Degrees { latitude: 0.0, longitude })
  expect chord_of(arc).is_near(chord_between(ends[0], ends[1]), 1e-8)
  expect arc_of(chord_of(arc)).is_near(arc, 1e-6)
}

test "longitudes that differ by 360 as decimals have the same coordinates" (seed: Int) {
  var rng = random.new(seed)
  for decimals in 0..=13 {
    // Dividing whole numbers gives the same float as reading the decimal does.
    degree = 10.pow(decimals)
    west = -rng.between(0, 180 * degree)
    place = anywhere(edit rng)
    [a, b] = [west, west + 360 * degree].map(n => Degrees {
      ..place,
      longitude: F64(n) / F64(degree),
    }) else panic("there are two")

    points = coordinates([a, b, anywhere(edit rng)])
    expect points[0] == points[1]
  }
}
