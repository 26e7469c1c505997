// Data and models for tests to work on.
import random
import ../rules/curve { Point }
import ../rules/model { Knot, Model }
import ../rules/probe { Probe }
import ../rules/split { Row, deal }

pub fn points_of(pairs: [(F64, F64)]) -> List<Point> { pairs.map(((x, y)) => Point { x, y }) }

// Sixty noisy points from x = -1 to 1, in no order.
pub fn scatter(seed: Int) -> List<Point> {
  var rng = random.new(seed)
  var points = List<Point>()
  for i in 0..60 {
    x = (F64(i) + rng.float()) / 30.0 - 1.0
    points.push(Point { x, y: x.abs() * 3.0 + rng.normal() })
  }

  rng.shuffle(edit points)
  points
}

// From x = 0 to 40, this falls by 2 until x = 20 and then rises by 1, with no noise.
pub fn valley() -> List<Point> {
  List.filled_by(41, x => Point { x: F64(x), y: F64(if x < 20 { 50 - 2 * x } else { x - 10 }) })
}

pub fn noisy_valley() -> List<Point> {
  valley()
    .map(point => Point { ..point, y: point.y + (point.x * point.x * 7.0).floor_mod(11.0) - 4.0 })
}

// Row 23, at x = 22, has a bad reading.
pub fn with_stray(y: F64 = 120.0) -> List<Point> {
  noisy_valley().map(point => Point { ..point, y: if point.x == 22.0 { y } else { point.y } })
}

// The xs run from 0 to 39, and then there's one at 100,000.
pub fn with_far_off_x(trend: fn(F64) -> F64) -> List<Point> {
  (List.filled_by(40, x => F64(x)) + [1e5]).map(x => Point { x, y: trend(x) })
}

// The noisy valley, read at timestamps that are `step` apart, after a row whose timestamp is
// missing.
pub fn with_missing_timestamp(step: F64) -> List<Point> {
  [Point { x: 0.0, y: 30.0 }]
    + noisy_valley().map(point => Point { x: 1.7e9 + point.x * step, y: point.y })
}

// The noisy valley from 1980 on, with 19900 typed for 1990.
pub fn with_mistyped_year() -> List<Point> {
  noisy_valley().map(point => Point {
    x: if point.x == 10.0 { 19_900.0 } else { 1980.0 + point.x },
    y: point.y,
  })
}

// A clock that's read every hour, and drifts one way and then the other.
pub fn drifting_clock() -> List<Point> {
  noisy_valley().map(point => Point { x: 3600.0 * point.x, y: 3600.0 * point.x + point.y / 100.0 })
}

// The points in their folds, less those at the ignored positions. The page starts on split no. 1.
pub fn dealt(points: [Point], shuffle: Int = 1, ignored: [Int] = []) -> List<Row> {
  rows = deal(points, shuffle)
  List.filled_by(rows.size, i => i).filter(i => not ignored.has(i)).map(i => rows[i])
}

// Straight pieces, with a sharp knot at each of these xs.
pub fn corners_at(xs: [F64]) -> Model {
  Model { shape: :straight, knots: List.filled_by(xs.size, id => Knot { id, x: xs[id] }) }
}

// The only knot between straight pieces, wherever it's tried.
pub const sharp_probe = Probe { id: 0, joint: :sharp, others: Model { shape: :straight } }
