import random
import ./extent { Span, point }

fn random_span(edit rng: random.Rng, room: Int, longest: Int) -> Span {
  low = rng.between(-room, room)
  Span { low, high: low + rng.between(0, longest) }
}

fn random_extent(edit rng: random.Rng, room: Int, longest: Int) -> Extent {
  Extent {
    x: random_span(edit rng, room, longest),
    y: random_span(edit rng, room, 0),
    z: random_span(edit rng, room / 10, 0),
  }
}

test "the index agrees with a look at every extent" (seed: Int, count: u8, room: u8, buffer: u8) {
  var rng = random.new(seed)
  longest = rng.below(50)
  extents = List.filled_by(count, _ => random_extent(edit rng, room, longest))
  index = Index.new(extents)
  for _ in 0..20 {
    target = random_extent(edit rng, room, longest)
    expect index.has_near(target, buffer / 4) == extents.any(e => target.is_near(e, buffer / 4))
  }
}

test "the search for an embargo agrees with a look at every extent" (
  seed: Int,
  count: u8,
  room: u16,
  embargo: u8,
) {
  var rng = random.new(seed)
  longest = rng.below(500)
  extents = List.filled_by(count, _ => random_extent(edit rng, room, longest))
  index = Index.new(extents)
  for _ in 0..20 {
    target = random_extent(edit rng, room, longest)
    expect index.has_just_before(target, embargo)
      == extents.any(e => 0 <= target.x.low - e.x.high <= embargo)
  }
}

test "many extents in one place, or at every scale, are indexed" {
  scales = List.filled_by(60, i => point(1 << i, 0, 0))
  index = Index.new(List.filled(1000, point(0, 0, 0)) + scales)
  expect index.has_near(point(-5, 0, 0), 5) and not index.has_near(point(-5, 0, 0), 4)
  expect index.has_near(point(1 << 59, 0, 0), 0)
}
