// A slow, textbook version of the fit and its errors, which shares no arithmetic with the real one.
// The whole line is one sum of truncated powers, found by Gaussian elimination on the normal
// equations.
import ../rules/curve { Point }
import ../rules/model { Model }
import ../rules/split { Row }

fn terms(model: Model, x: F64) -> List<F64> {
  degree = model.shape.degree
  var found = List.filled_by(degree + 1, power => x.powi(power))
  for knot in model.knots {
    lowest = if knot.joint == :smooth { degree } else { 1 }
    for power in lowest..=degree { found.push(max(x - knot.x, 0.0).powi(power)) }
  }

  found
}

pub fn predict(points: [Point], model: Model, x: F64) -> F64 {
  at_x = terms(model, x)
  size = at_x.size
  var rows = List.filled(size, List.filled(size + 1, 0.0))
  for point in points {
    equation = terms(model, point.x) + [point.y]
    for i in 0..size {
      for j in 0..=size { rows[i][j] += equation[i] * equation[j] }
    }
  }

  for pivot in 0..size {
    for i in 0..size {
      if i == pivot { continue }
      factor = rows[i][pivot] / rows[pivot][pivot]
      for j in 0..=size { rows[i][j] -= factor * rows[pivot][j] }
    }
  }

  List.filled_by(size, i => at_x[i] * rows[i][size] / rows[i][i]).sum()
}

// How far each row is above the line that's fitted to the other folds.
pub fn withheld_errors(rows: [Row], model: Model) -> List<F64> {
  rows.map(row => {
    others = rows.filter(other => other.fold != row.fold).map(other => other.point)
    row.point.y - predict(others, model, row.point.x)
  })
}

pub fn fitting_errors(points: [Point], model: Model) -> List<F64> {
  points.map(point => point.y - predict(points, model, point.x))
}

// The root mean square.
pub fn typical(errors: [F64]) -> F64 {
  errors.sum(error => error.powi(2) / F64(errors.size)).sqrt()
}
