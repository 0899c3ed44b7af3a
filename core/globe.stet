// Turns latitudes and longitudes into points in space, where the poles and the date line are
// nothing special. A longer arc always has a longer chord, so comparing chords compares arcs.

import math { pi }
import ./scale { Coordinates }

// The Earth's mean radius, in meters.
const radius = 6_371_008.8

pub data Degrees { latitude: F64, longitude: F64 }

// Longitudes are commonly written from -180 to 180, and also from 0 to 360.
pub fn Degrees.is_valid(self) -> Bool {
  -90.0 <= @latitude <= 90.0 and -180.0 <= @longitude <= 360.0
}

// A pole has every longitude, and other places have two or three. Each would be rounded its own
// way, which could part one place into two blocks.
fn Degrees.canonical(self) -> Degrees {
  if @latitude.abs() == 90.0 { return Degrees { ..self, longitude: 0.0 } }

  // Going by way of the larger number loses the same digits as a caller who added 360.
  east = if @longitude < 0.0 { @longitude + 360.0 } else { @longitude }
  signed = if east > 180.0 { east - 360.0 } else { east }

  // Either form of a decimal is now within 4e-14 of it, so both round to it at 13 places.
  Degrees { ..self, longitude: (signed * 1e13).round() / 1e13 }
}

// The axes point east, north and up from the middle of the places. So a grid cuts one region into
// squares, and not into the slivers that a tilted one would leave.
pub fn coordinates(places: [Degrees]) -> List<Coordinates> {
  claim result.size == places.size

  middle = middle_of(places)
  (middle_sin, middle_cos) =
    (middle.latitude.to_radians().sin(), middle.latitude.to_radians().cos())
  places.map(written => {
    place = written.canonical()
    [out, east, polar] =
      direction(Degrees { ..place, longitude: place.longitude - middle.longitude })
    north = middle_cos * polar - middle_sin * out
    up = middle_sin * polar + middle_cos * out
    [radius * east, radius * north, radius * up]
  })
}

// This adds whole millionths, whose sum is exact in any order. Where places cover the Earth evenly
// their directions cancel, and rounding errors would choose the middle.
fn middle_of(places: [Degrees]) -> Degrees {
  var total = [0.0, 0.0, 0.0]
  for place in places {
    for axis, part in direction(place) { total[axis] += (1e6 * part).round() }
  }

  [x, y, z] = total
  Degrees { latitude: z.atan2(x.hypot(y)).to_degrees(), longitude: y.atan2(x).to_degrees() }
}

fn direction(place: Degrees) -> Coordinates {
  (latitude, longitude) = (place.latitude.to_radians(), place.longitude.to_radians())
  [latitude.cos() * longitude.cos(), latitude.cos() * longitude.sin(), latitude.sin()]
}

// The straight distance between places that are `arc` meters apart. Half the way round reaches
// everywhere, and past that the formula would shrink again.
pub fn chord_of(arc: F64) -> F64 { 2.0 * radius * (min(arc / radius, pi) / 2.0).sin() }

// Rounding can make the chord between opposite places a little longer than the diameter.
pub fn arc_of(chord: F64) -> F64 { 2.0 * radius * min(chord / (2.0 * radius), 1.0).asin() }
