fn sorted_positions(points: [(u8, u8, u8)]) -> List<Position> {
  var run = points.map(((x, y, z)) => Position { x, y, z })
  run.sort_with(is_before)
  run
}

test "the curve finishes one block before it starts the next" {
  run = sorted_positions([(2, 0, 0), (1, 1, 0), (0, 2, 0), (0, 1, 0), (1, 0, 0), (0, 0, 0)])
  expect run.map(p => (p.x, p.y)) == [(0, 0), (0, 1), (1, 0), (1, 1), (0, 2), (2, 0)]
}

test "a run is halved by a straight line, unless it's all in one place" (
  points: List<(u8, u8, u8)>,
) {
  run = sorted_positions(points)
  if halve(run) is some(cut) {
    expect 0 < cut < run.size
    expect run[..cut].all(a => run[cut..].all(b => a.x < b.x))
      or run[..cut].all(a => run[cut..].all(b => a.y < b.y))
      or run[..cut].all(a => run[cut..].all(b => a.z < b.z))
  } else {
    expect run.all(p => p == run[0])
  }
}
