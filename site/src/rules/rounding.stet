// On data that a line fits exactly, the errors aren't quite zero, since floats round. A knot
// mustn't get credit for changing those. Throughout the code, `rounding` is the largest difference
// in y that counts as none, and `noise` is real scatter in the data.
import ./round { Round }
import ./split { Row }

// This allows for the fit's own arithmetic, and for the digits that the xs and the ys lost as they
// were read.
pub fn rounding_in(rows: [Row]) -> F64 {
  (low, high) = ends(rows.map(row => row.point.y))
  (high - low) * (1e-9 + x_rounding(rows)) + max(low.abs(), high.abs()) * 1e-14
}

// An x such as 1700000000.01 is rounded as it's read, which moves its point off the line. This is
// how far, as a share of the xs' range.
fn x_rounding(rows: [Row]) -> F64 {
  xs = rows.map(row => row.point.x)
  (low, high) = ends(xs)
  spacing = max(low.abs(), high.abs()) * F64.epsilon()
  are_exact = spacing < 2.0 and xs.all(x => x == x.floor())
  if are_exact { 0.0 } else { spacing / (high - low) }
}

fn ends(values: [F64]) -> (F64, F64) { (values.min() else 0.0, values.max() else 0.0) }

pub fn is_rounding(difference: F64, rounding: F64) -> Bool { difference.abs() <= rounding }

// Whether `error` is the lower of the two by more than rounding.
pub fn is_lower(error: F64, other: F64, rounding: F64) -> Bool {
  error < other and other - error > rounding
}

// A fit that has to reach a far-off x magnifies rounding without limit. But if any fold's line goes
// through all the rows, every fold's would in exact arithmetic, and the round has no real error.
pub fn lie_on_line(rows: [Row], round: Round) -> Bool {
  rounding = rounding_in(rows)
  round.curves.any(curve => {
    rows.all(row => is_rounding(row.point.y - curve.at(row.point.x), rounding))
  })
}
