// Unevenly spread data, and its true least-squares line. The textbook's floats can't find that, so
// this works in whole numbers of any size, and rounds only the answer.
import big { Integer }
import random
import ../rules/curve { Point }
import ../rules/model { Joint, Knot, Model, Shape }

// Whole xs from left to right, in clumps and strays that are up to ten to the `most` apart.
fn draw_xs(edit rng: random.Rng, most: Int) -> List<F64> {
  is_round = rng.chance(0.4)
  var xs = List.filled_by(4, x => F64(x))
  for _ in 0..=rng.below(5) {
    far = F64.from_decimal(rng.below(3) - 1, rng.below(most + 1))
    start = if is_round { far } else { far * rng.float() }
    step = if rng.chance(0.5) { 1.0 } else { F64.from_decimal(1, rng.below(most)) }
    for i in 0..[1, 1, 2, 4, 5, 10][rng.below(6)] { xs.push((start + step * F64(i)).round()) }
  }

  xs.sort()
  xs.dedup()
  xs
}

// Up to three knots, which often leave a piece just enough points. Each is on a row, just past
// one, halfway between two, or anywhere between.
fn draw_model(edit rng: random.Rng, xs: [F64], shape: Shape) -> Model {
  var knots = List<Knot>(), next = 0
  for id in 0..rng.below(4) {
    next += shape.degree + 1 + rng.below(2) * rng.below(6)
    if next + shape.degree >= xs.size { break }
    (before, after) = (xs[next - 1], xs[next])
    share = [1.0, 1e-40, 0.5, rng.float()][rng.below(4)]
    x = before + ((after - before) * share).ceil()
    joint = if rng.chance(0.7) { Joint.smooth } else { Joint.sharp }
    knots.push(Knot { id, x: if before < x <= after { x } else { after }, joint })
  }

  Model { shape, knots }
}

// The ys may follow x, and have anything from no noise to plenty.
pub fn draw_uneven(edit rng: random.Rng, most: Int, shape: Shape) -> (List<Point>, Model) {
  xs = draw_xs(edit rng, most)
  (slope, noise) = [(0.0, 1.0), (0.0, 1e6), (1.0, 1.0), (1.0 / 3.0, 0.0)][rng.below(4)]
  var points = xs.map(x => Point { x, y: 50.0 + slope * x + noise * rng.normal() })
  rng.shuffle(edit points)
  (points, draw_model(edit rng, xs, shape))
}

// A close value is within a hundredth of the fitting error, or within rounding if that's more.
pub fn closeness(points: [Point], fitted: [F64]) -> F64 {
  squares = List.filled_by(points.size, i => (points[i].y - fitted[i]).powi(2))
  max((squares.sum() / F64(points.size)).sqrt() / 100.0, rounding(points))
}

pub fn rounding(points: [Point]) -> F64 {
  ys = points.map(point => point.y).sorted()
  (low, high) = (ys[0], ys[ys.size - 1])
  (high - low) * 1.001e-9 + max(-low, high) * 1e-14
}

// The ys are counted in units of two to the minus this.
const y_bits = 100

fn whole(number: F64) -> Integer { Integer.from_float(number) else panic("that isn't finite") }

fn terms(model: Model, x: F64) -> List<Integer> {
  degree = model.shape.degree
  var found = List.filled_by(degree + 1, power => whole(x).pow(power))
  for knot in model.knots {
    beyond = whole(max(x, knot.x)).sub(whole(knot.x))
    lowest = if knot.joint == :smooth { degree } else { 1 }
    for power in lowest..=degree { found.push(beyond.pow(power)) }
  }

  found
}

// The true fitted value at each point. The xs and the knots have to be whole numbers.
pub fn true_fit(points: [Point], model: Model) -> List<F64> {
  size = terms(model, 0.0).size
  var rows = List.filled(size, List.filled(size + 1, whole(0.0)))
  for point in points {
    equation = terms(model, point.x) + [whole(point.y.ldexp(y_bits))]
    for i in 0..size {
      for j in 0..=size { rows[i][j] = rows[i][j].add(equation[i].mul(equation[j])) }
    }
  }

  // This is Bareiss's elimination, in which every division comes out even.
  var divisor = whole(1.0)
  for pivot in 0..size {
    for i in 0..size {
      if i == pivot { continue }
      for j in pivot + 1..=size {
        crossed = rows[i][j].mul(rows[pivot][pivot]).sub(rows[i][pivot].mul(rows[pivot][j]))
        rows[i][j] = crossed.div_rem_truncated(divisor)?.quotient else panic("there's no one line")
      }
    }

    divisor = rows[pivot][pivot]
  }

  points.map(point => {
    var total = whole(0.0)
    for i, term in terms(model, point.x) { total = total.add(term.mul(rows[i][size])) }
    total.divide_to_float(divisor.shl(y_bits)) else panic("that isn't finite")
  })
}

test "the true line through (0, 1), (1, 2) and (2, 6) is 0.5 + 2.5x" {
  points = [(0.0, 1.0), (1.0, 2.0), (2.0, 6.0)].map(((x, y)) => Point { x, y })
  expect true_fit(points, Model { shape: :straight }) == [0.5, 3.0, 5.5]
}
