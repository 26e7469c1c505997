// Makes up series that follow a line, with noise that's as large and as streaky as the real rows'.
import random
import ./curve { Point }
import ./fit { Refusal, fit }
import ./model { Model }
import ./split { Row }

// The split's own random numbers come from the streams before this one.
const first_stream = 2

pub type Recipe {
  // The rows in order of x, with ties in pasted order, and each y moved onto the line.
  on_line: List<Row>,
  // For each of those, the part of its error that wasn't carried over from the row before.
  fresh: List<F64>,
  // The share of each error that's carried over to the next.
  pub readonly streak: F64,
}
  claim @fresh.size == @on_line.size

pub fn Recipe.new(rows: [Row], model: Model) -> Recipe fails Refusal {
  line = fit(rows.map(row => row.point), model)
  from_left = rows.sorted_by(row => row.point.x)
  errors = from_left.map(row => row.point.y - line.at(row.point.x))
  on_line = from_left.map(row => with_y(row, line.at(row.point.x)))

  streak = streak_of(errors)
  fresh = List.filled_by(errors.size, i => errors[i] - streak * (errors.get(i - 1) else 0.0))
  Recipe { on_line, fresh, streak }
}

// If any code edited a row in place, the page would copy rows where it now shares them, and every
// fit would be slower.
fn with_y(row: Row, y: F64) -> Row { Row { ..row, point: Point { ..row.point, y } } }

fn streak_of(errors: [F64]) -> F64 {
  var products = 0.0
  for i in 1..errors.size { products += errors[i - 1] * errors[i] }
  if products > 0.0 { products / errors.sum(error => error * error) } else { 0.0 }
}

// The coins depend only on the split's number and the series'.
pub fn Recipe.series(self, shuffle: Int, number: Int) -> List<Row> {
  var coins = random.stream(shuffle, first_stream + number)
  var rows = List<Row>(), noise = 0.0
  for i, row in @on_line {
    noise = @streak * noise + if coins.chance(0.5) { @fresh[i] } else { -@fresh[i] }
    rows.push(with_y(row, row.point.y + noise))
  }

  rows
}

expect streak_of([1.0, 2.0, -1.0, -2.0]) == 0.2
expect streak_of([1.0, -1.0, 1.0]) == 0.0
expect streak_of([0.0, 0.0]) == 0.0
