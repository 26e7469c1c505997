import ../testing/samples { scatter }

test "each five neighbors are in five different folds" (seed: u16) {
  rows = deal(scatter(seed), seed).sorted_by(row => row.point.x)
  for five in rows.chunks(5) { expect five.map(row => row.fold).sorted() == [0, 1, 2, 3, 4] }
}

test "the folds' sizes differ by one at most" (seed: u16) {
  size = each(0, 1, 4, 7, 59)
  rows = deal(scatter(seed)[..size], seed)
  for fold in 0..5 {
    expect size / 5 <= rows.count(row => row.fold == fold) <= size / 5 + 1
  }
}

test "the split depends on the seed, and not on the order of rows whose xs differ" {
  points = scatter(1)
  expect deal(points.reversed(), 7) == deal(points, 7).reversed()
  expect deal(points, 8) != deal(points, 7)
}

// A table is often sorted by y, so going by the rows' order would be going by the ys.
test "rows that share an x aren't dealt in the order that they came in" (seed: u16) {
  rows = deal(List.filled_by(200, i => Point { x: F64(i / 50), y: F64(i) }), seed)
  even_hands = rows.chunks(5).list().count(five => Set.of(five.map(row => row.fold)).size == 5)
  expect even_hands < 20
}
