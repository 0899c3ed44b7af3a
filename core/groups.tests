import ./extent { Span }

type Record { start: i8, length: u8, y: i8, z: i8, value: i8 }

fn Record.extent(self) -> Extent {
  Extent { ..extent.point(0, @y, @z), x: Span { low: @start, high: Int(@start) + @length } }
}

fn group_of(records: [Record]) -> Group {
  var readings = records.map(r => Reading { place: place_of(r.extent()), value: F64(r.value) })
  Group.new(edit readings)
}

test "two groups know their pairs' mean squared difference, and bounds on their distances" (
  ones: List<Record>,
  others: List<Record>,
) {
  if ones.is_empty() or others.is_empty() { return }
  (one, other) = (group_of(ones), group_of(others))
  var squares = 0.0, distances = List<F64>()
  for a in ones {
    for b in others {
      squares += (F64(a.value) - F64(b.value)).powi(2)
      distances.push(F64(a.extent().squared_gap(b.extent())).sqrt())
    }
  }

  expect one.mean_squared_difference(other).is_near(squares / F64(distances.size), 1e-9)
  (nearest, farthest) = (one.bounds.nearest(other.bounds), one.bounds.farthest(other.bounds))
  expect distances.all(distance => nearest <= distance <= farthest)
  expect distances.has(one.one_place().nearest(other.one_place()))
}

// Each place that the tree ends in, with its number of readings.
fn leaves(group: Group) -> List<(Place, F64)> {
  halves = group.halves else return [(group.bounds.least, group.count)]
  leaves(halves.value.0) + leaves(halves.value.1)
}

test "groups are halved until each is one place, with all of that place's readings" (
  records: List<Record>,
) {
  if records.is_empty() { return }
  found = leaves(group_of(records + records))
  places = records.map(r => place_of(r.extent()))
  expect found.size == Set.of(places).size
  expect found.all(((place, count)) => count == F64(2 * places.count(other => other == place)))
}
