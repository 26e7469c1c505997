// A slow, textbook version of the fit, which shares no arithmetic with the real one. It uses
// truncated powers in place of B-splines, and Gaussian elimination on the normal equations.
import random
import ./curve { Point }
import ./model { Model }

fn terms(model: Model, x: F64) -> List<F64> {
  degree = model.shape.degree
  var found = List.filled_by(degree + 1, power => x.powi(power))
  for knot in model.knots {
    lowest = if knot.joint == :smooth { degree } else { 1 }
    for power in lowest..=degree { found.push(max(x - knot.x, 0.0).powi(power)) }
  }

  found
}

pub fn predict(points: [Point], model: Model, x: F64) -> F64 {
  at_x = terms(model, x)
  size = at_x.size
  var rows = List.filled(size, List.filled(size + 1, 0.0))
  for point in points {
    equation = terms(model, point.x) + [point.y]
    for i in 0..size {
      for j in 0..=size { rows[i][j] += equation[i] * equation[j] }
    }
  }

  for pivot in 0..size {
    for i in 0..size {
      if i == pivot { continue }
      factor = rows[i][pivot] / rows[pivot][pivot]
      for j in 0..=size { rows[i][j] -= factor * rows[pivot][j] }
    }
  }

  List.filled_by(size, i => at_x[i] * rows[i][size] / rows[i][i]).sum()
}

// Sixty noisy points from x = -1 to 1, in no order.
pub fn scatter(seed: Int) -> List<Point> {
  var rng = random.new(seed)
  var points = List<Point>()
  for i in 0..60 {
    x = (F64(i) + rng.float()) / 30.0 - 1.0
    points.push(Point { x, y: x.abs() * 3.0 + rng.normal() })
  }

  rng.shuffle(edit points)
  points
}

pub fn points_of(pairs: [(F64, F64)]) -> List<Point> { pairs.map(((x, y)) => Point { x, y }) }
