import random
import ./curve { Point }

pub const fold_count = 5

pub type Fold = Int where 0 <= it < fold_count

// A row carries its one fold with it, so it can't be in two or in none.
pub data Row { point: Point, fold: Fold }

// Deals the points into folds from left to right, in a fresh order for every five. So each fold is
// spread along the whole line, and withholding one never leaves a wide gap.
pub fn deal(points: [Point], seed: Int) -> List<Row> {
  claim result.size == points.size
  claim every i in 0..points.size { identical(result[i].point, points[i]) }

  folds = draw_folds(points.map(point => point.x), seed)
  List.filled_by(points.size, i => Row { point: points[i], fold: folds[i] })
}

// A split that went by the ys would tell each fit something of the rows that it's scored on.
pub proof fn split_ignores_ys(points: [Point], others: [Point], seed: Int) {
  require identical(points.map(point => point.x), others.map(point => point.x))
  claim every i in 0..points.size { deal(points, seed)[i].fold == deal(others, seed)[i].fold }
}

fn draw_folds(xs: [F64], seed: Int) -> List<Fold> {
  // The sort is stable, so rows that share an x stay in a random order.
  var from_left = List.filled_by(xs.size, i => i)
  var tie_breaker = random.stream(seed, 1)
  tie_breaker.shuffle(edit from_left)
  from_left.sort_by(i => xs[i])

  var rng = random.new(seed)
  var hand: List<Fold> = List.filled_by(fold_count, fold => fold)
  var folds: List<Fold> = List.filled(xs.size, 0)
  for rank, i in from_left {
    if rank % fold_count == 0 { rng.shuffle(edit hand) }
    folds[i] = hand[rank % fold_count]
  }

  folds
}

// The rows that are fitted and withheld, which are all but those at the ignored positions.
pub fn in_use(rows: [Row], ignored: Set<Int>) -> List<Row> {
  claim identical(
    result,
    range_list(0, rows.size).filter(i => not ignored.has(i)).map(i => rows[i]),
  )

  positions_in_use(rows.size, ignored).map(position => rows[position])
}

// Where each of those rows is among all `count` of them.
pub fn positions_in_use(count: Size, ignored: Set<Int>) -> List<Int> {
  claim identical(result, range_list(0, count).filter(i => not ignored.has(i)))

  var positions = List<Int>()
  for position in 0..count {
    if not ignored.has(position) { positions.push(position) }
  }

  positions
}

// The points that are left to fit while one fold is withheld.
pub fn kept(rows: [Row], withheld: Int) -> List<Point> {
  claim identical(result, rows.filter(row => row.fold != withheld).map(row => row.point))

  rows.filter(row => row.fold != withheld).map(row => row.point)
}
