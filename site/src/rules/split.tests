import ./reference { scatter }

test "each five neighbors are in five different folds" (seed: u16) {
  rows = deal(scatter(seed), seed).sorted_by(row => row.point.x)
  for five in rows.chunks(5) { expect five.map(row => row.fold).sorted() == [0, 1, 2, 3, 4] }
}

test "the folds' sizes differ by one at most" (seed: u16) {
  size = each(0, 1, 4, 7, 59)
  rows = deal(scatter(seed)[..size], seed)
  for fold in 0..5 {
    expect size / 5 <= rows.count(row => row.fold == fold) <= size / 5 + 1
  }
}

test "the split depends on the seed, and not on the order of the rows" {
  points = scatter(1)
  expect deal(points.reversed(), 7) == deal(points, 7).reversed()
  expect deal(points, 8) != deal(points, 7)
}
