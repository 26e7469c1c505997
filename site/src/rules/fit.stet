// Fits the line. Each piece is a sum of a few terms, each times a weight, and the unknowns are
// those weights, for every piece from left to right. They're found in four steps:
//
// 1. Each piece gets terms that suit its own rows (basis.stet).
// 2. Each of its rows is an equation, which asks for the piece to pass through that row. Those are
//    boiled down to one equation for each term, with the same best answer (least_squares.stet).
// 3. Each knot sets conditions, so that the pieces on either side join. Those leave some weights
//    free, and give the rest as mixes of the free ones (conditions.stet).
// 4. The equations of step 2 are rewritten in the free weights, and solved all together
//    (least_squares.stet again).
//
// Those last two files know nothing of lines. To them a weight is just an unknown, and the number
// that it's multiplied by in an equation or a condition is a multiplier.
import ./basis { Basis }
import ./conditions { Conditions }
import ./curve { Curve, Piece, Point }
import ./least_squares { Solver }
import ./model { Knot, Model, Shape, Stretch }
import ./support { determines, is_short, points_put_knots_in_order, thin_piece }

pub type Refusal =
  | too_few_points(stretch: Stretch, shape: Shape)
  | overflow
  | uneven
  | shared_letter

// Finds the line with the least squared error, among those that the model allows.
pub fn fit(points: [Point], model: Model) -> Curve fails Refusal {
  claim if succeeds { determines(points, model) and result.follows(model) }
  claim if succeeds {
    every point in points { not point.x.is_nan() }
  }

  claim if fails :too_few_points(_, _) { not determines(points, model) }
  claim if fails :too_few_points(stretch, shape) {
    shape == model.shape and is_short(stretch, points, model)
  }

  if thin_piece(points, model) is some(stretch) { fail :too_few_points(stretch, model.shape) }
  proof points_put_knots_in_order(points, model)

  // Such a point would be in no piece, and so be left out without a word.
  if points.any(point => point.x.is_nan()) { fail :overflow }
  best_curve(points, model)
}

// One piece by itself, with its rows boiled down to an equation for each of its terms.
type Part { basis: Basis, solver: Solver }

fn Part.new(points: [Point], degree: Size, level: F64) -> Part {
  basis = Basis(points, degree)
  var solver = Solver(degree + 1)
  var term_values = List.filled(degree + 1, 0.0)
  for point in points {
    basis.values_at(point.x, edit term_values)
    solver.add(edit term_values, point.y - level)
  }

  Part { basis, solver }
}

fn best_curve(points: [Point], model: Model) -> Curve fails Refusal {
  claim if succeeds and model.is_in_order() { result.follows(model) }

  // Measuring from one of the ys keeps small changes in large numbers from being rounded away.
  level = points[0].y
  parts = List.filled_by(model.knots.size + 1, index => {
    stretch = model.stretch(index)
    Part(points.filter(point => stretch.holds(point.x)), model.shape.degree, level)
  })

  size = model.shape.degree + 1
  weights = best_weights(parts, model)
  var low = points[0].x, high = points[0].x
  for point in points {
    if point.x < low { low = point.x } else if point.x > high { high = point.x }
  }

  pieces = List.filled_by(parts.size, i => {
    var polynomial = parts[i].basis.sum(weights[i * size..])
    polynomial.terms[0].coefficient += level
    Piece {
      start: model.knots.get(i - 1)?.x else low,
      end: model.knots.get(i)?.x else high,
      polynomial,
    }
  })

  Curve { pieces }
}

// Written in powers of the distance from a knot, the pieces on either side have to begin alike.
fn joins(parts: [Part], model: Model) -> Conditions {
  size = model.shape.degree + 1
  var conditions = Conditions(model.knots.sum(knot => matched(knot, model)), parts.size * size)
  var multipliers = List.filled(2 * size, 0.0)
  for index, knot in model.knots {
    (before, after) = (parts[index].basis.around(knot.x), parts[index + 1].basis.around(knot.x))
    for power in 0..matched(knot, model) {
      for term in 0..size {
        multipliers[term] = before.coefficient(term, power)
        multipliers[size + term] = -after.coefficient(term, power)
      }

      conditions.add(index * size, multipliers)
    }
  }

  conditions
}

// How many powers that takes: the value, and at a smooth knot the slope and a cubic's curvature.
fn matched(knot: Knot, model: Model) -> Int {
  if knot.joint == :smooth { model.shape.degree } else { 1 }
}

// Any values of the free weights make the pieces join, so finding the best needs no constraints.
fn best_weights(parts: [Part], model: Model) -> List<F64> fails Refusal {
  size = model.shape.degree + 1
  joined = joins(parts, model).solve() else fail :uneven
  var solver = Solver(joined.free_count)
  var multipliers = List.filled(joined.free_count, 0.0)
  for index, part in parts {
    for equation in 0..size {
      joined.in_free_unknowns(index * size, part.solver.multipliers(equation), edit multipliers)
      solver.add(edit multipliers, part.solver.targets[equation])
    }
  }

  free_weights = solver.solve() else fail :overflow
  List.filled_by(parts.size * size, unknown => joined.value(unknown, free_weights))
}
