import random
import ../rules/curve { Point }
import ../rules/fit { fit }
import ../rules/model { Joint, Knot, Model, Shape }
import ../rules/round { root_mean_square }
import ../rules/rounding { rounding_in }
import ../rules/split { deal }
import ../testing/calculator { calculate }
import ../testing/samples { scatter, with_missing_timestamp }
import ../testing/uneven { closeness, draw_uneven }
import ./display { allowance_for }
import ./numbers { rounded }
import ./reading { read_pairs }

fn formula_for(points: [Point], model: Model, language: Language) -> Formula {
  (curve, rows) = (fit(points, model), deal(points, 1))
  fitting_error = root_mean_square(points.map(point => point.y - curve.at(point.x)))
  Formula(curve, rows, allowance_for(fitting_error, rounding_in(rows)), language)
}

// This falls by 2 up to x = 0, is 1 + x² up to 4, and then is 17 − 3(x − 4).
fn three_pieces(language: Language) -> Text {
  points = List.filled_by(13, i => {
    x = F64(i - 4)
    Point { x, y: if x < 0.0 { 1.0 - 2.0 * x } else { min(1.0 + x * x, 29.0 - 3.0 * x) } }
  })

  knots: List<Knot> = [Knot { id: 0, x: 0.0 }, Knot { id: 1, x: 4.0 }]
  formula_for(points, Model { shape: :quadratic, knots }, language).write()
}

test "a line of three pieces is written out in each language" {
  expect three_pieces(:math).lines() == [
    "y = 9 − 2(x + 4)   for x < 0",
    "y = 1 + 1x²   for 0 ≤ x < 4",
    "y = 17 − 3(x − 4)   for x ≥ 4",
  ]
  expect three_pieces(:spreadsheet)
    == "=IF(A2 < 0, 9 - 2*(A2 + 4), IF(A2 < 4, 1 + 1*A2^2, 17 - 3*(A2 - 4)))"
  expect three_pieces(:python).lines() == [
    "def trend(x):",
    "    if x < 0:",
    "        return 9 - 2*(x + 4)",
    "    if x < 4:",
    "        return 1 + 1*x**2",
    "    return 17 - 3*(x - 4)",
  ]
  expect three_pieces(:r).lines() == [
    "trend <- function(x)",
    "  ifelse(x < 0, 9 - 2*(x + 4),",
    "  ifelse(x < 4, 1 + 1*x^2,",
    "  17 - 3*(x - 4)))",
  ]
}

test "a cubic has all three powers, in each language" {
  points =
    List.filled_by(6, t => Point { x: F64(t + 1), y: F64(5 - 4 * t + 3 * t * t - 2 * t.pow(3)) })
  model = Model { shape: :cubic }
  expect Language.all.map(language => formula_for(points, model, language).write()) == [
    "y = 5 − 4(x − 1) + 3(x − 1)² − 2(x − 1)³   for all x",
    "=5 - 4*(A2 - 1) + 3*(A2 - 1)^2 - 2*(A2 - 1)^3",
    "def trend(x):\n    return 5 - 4*(x - 1) + 3*(x - 1)**2 - 2*(x - 1)**3",
    "trend <- function(x)\n  5 - 4*(x - 1) + 3*(x - 1)^2 - 2*(x - 1)^3",
  ]
}

test "a flat line is just its height" {
  y = each(0.0, 1234.56789)
  flat = formula_for(List.filled_by(9, x => Point { x: F64(x), y }), Model { shape: :cubic }, :math)
  expect flat.write() == "y = {y}   for all x" and flat.is_close
}

test "each form of the formula gives the fitted line, at any scale" (
  seed: u16,
  shape: Shape,
  joint: Joint,
) {
  (middle, width, level) =
    each((0.0, 1.0, 0.0), (2010.0, 15.0, 1e6), (1.7e12, 1e9, -5.0), (0.0, 1e-7, 0.0))
  points = scatter(seed).map(point => Point { x: middle + point.x * width, y: level + point.y })
  var model = Model { shape }
  for id, place in [0.1, -0.45, 0.6][..each(0, 1, 3)] {
    model = model.placing(Knot { id, x: middle + place * width, joint })
  }

  curve = fit(points, model)
  xs = points.map(point => point.x) + model.knots.map(knot => knot.x)
  heights = xs.map(x => curve.at(x)).sorted()
  for language in Language.all {
    // Math is for reading, so each of its four terms is rounded to four digits of the line's range.
    tolerance = if language == :math { (heights[xs.size - 1] - heights[0]) * 4e-4 } else { 1e-7 }
    text = formula_for(points, model, language).write()
    for x in xs {
      expect calculate(text, language, x)?.is_near(curve.at(x), tolerance) == true
    }
  }
}

// Powers of xs that are 1 apart can be this much larger than the ys, and still have to cancel.
fn may_be_beyond_floats(points: [Point], shape: Shape, allowed: F64) -> Bool {
  (xs, ys) = (points.map(point => point.x).sorted(), points.map(point => point.y).sorted())
  last = points.size - 1
  (xs[last] - xs[0]).powi(shape.degree) * (ys[last] - ys[0]) * 1e-15 > allowed
}

test "however the xs are spread and however steep the trend, each form is close, or is inexact" (
  seed: u16,
  shape: Shape,
) {
  set_time_limit(120s)
  var rng = random.new(seed)
  (points, model) = draw_uneven(edit rng, 2 + rng.below(19), shape)
  curve = fit(points, model) catch :uneven { return }
  allowed = closeness(points, points.map(point => curve.at(point.x)))
  for language in Language.all {
    written = formula_for(points, model, language)
    if not written.is_close {
      expect may_be_beyond_floats(points, shape, allowed)
      continue
    }

    text = written.write()
    for point in points {
      expect calculate(text, language, point.x)?.is_near(curve.at(point.x), allowed) == true
    }
  }
}

test "a spreadsheet's formula needs no more digits than a spreadsheet keeps" {
  written = formula_for(with_missing_timestamp(60.0), Model { shape: :cubic }, :spreadsheet)
  numbers = written.write().replace("*", " ").words().list().filter_map(word => word.to_float())
  expect written.is_close and numbers.size == 3
  expect numbers.all(number => number == rounded(number, magnitude(number) - 14))
}

test "whatever scale can be pasted, the formula is finite" {
  (x_power, y_power) = (each(-300, -120, -59, 58), each(-320, 0, 58))
  text = List.filled_by(9, i => "{i + 1}e{x_power} {i * i % 5}e{y_power}").join("\n")
  points = read_pairs(text).dataset.points
  if points.is_empty() { return }
  code = formula_for(points, Model { shape: :cubic }, :python).write().lower_ascii()
  expect not code.contains("inf") and not code.contains("nan")
}

expect numeral(8.5e-16, :math) == "8.5×10⁻¹⁶" and numeral(8.5e-16, :r) == "8.5e-16"
