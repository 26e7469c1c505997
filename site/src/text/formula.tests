import random
import ../rules/curve { Point }
import ../rules/fit { fit }
import ../rules/model { Joint, Knot, Model, Shape }
import ../rules/reference { scatter }
import ../rules/uneven { closeness, draw_uneven }
import ./calculator { calculate }
import ./reading { read_pairs }

// This falls by 2 up to x = 0, is 1 + x² up to 4, and then is 17 − 3(x − 4).
fn three_pieces() -> Curve {
  points = List.filled_by(13, i => {
    x = F64(i - 4)
    Point { x, y: if x < 0.0 { 1.0 - 2.0 * x } else { min(1.0 + x * x, 29.0 - 3.0 * x) } }
  })

  fit(points, Model { shape: :quadratic, knots: [Knot { id: 0, x: 0.0 }, Knot { id: 1, x: 4.0 }] })
}

test "in each language" {
  curve = three_pieces()
  expect write(curve, :math).lines() == [
    "y = 9 − 2(x + 4)   for x < 0",
    "y = 1 + 1x²   for 0 ≤ x < 4",
    "y = 17 − 3(x − 4)   for x ≥ 4",
  ]
  expect write(curve, :spreadsheet)
    == "=IF(A2 < 0, 9 - 2*(A2 + 4), IF(A2 < 4, 1 + 1*A2^2, 17 - 3*(A2 - 4)))"
  expect write(curve, :python).lines() == [
    "def trend(x):",
    "    if x < 0:",
    "        return 9 - 2*(x + 4)",
    "    if x < 4:",
    "        return 1 + 1*x**2",
    "    return 17 - 3*(x - 4)",
  ]
  expect write(curve, :r).lines() == [
    "trend <- function(x)",
    "  ifelse(x < 0, 9 - 2*(x + 4),",
    "  ifelse(x < 4, 1 + 1*x^2,",
    "  17 - 3*(x - 4)))",
  ]
}

test "a cubic has all three powers, in each language" {
  points =
    List.filled_by(6, t => Point { x: F64(t + 1), y: F64(5 - 4 * t + 3 * t * t - 2 * t.pow(3)) })
  curve = fit(points, Model { shape: :cubic })
  expect Language.all.map(language => write(curve, language)) == [
    "y = 5 − 4(x − 1) + 3(x − 1)² − 2(x − 1)³   for all x",
    "=5 - 4*(A2 - 1) + 3*(A2 - 1)^2 - 2*(A2 - 1)^3",
    "def trend(x):\n    return 5 - 4*(x - 1) + 3*(x - 1)**2 - 2*(x - 1)**3",
    "trend <- function(x)\n  5 - 4*(x - 1) + 3*(x - 1)^2 - 2*(x - 1)^3",
  ]
}

test "a flat line is just its height" {
  y = each(0.0, 1234.56789)
  curve = fit(List.filled_by(9, x => Point { x: F64(x), y }), Model { shape: :cubic })
  expect write(curve, :math) == "y = {y}   for all x"
}

test "each form of the formula gives the fitted line, at any scale" (
  seed: u16,
  shape: Shape,
  joint: Joint,
) {
  (middle, width, level) =
    each((0.0, 1.0, 0.0), (2010.0, 15.0, 1e6), (1.7e12, 1e9, -5.0), (0.0, 1e-7, 0.0))
  points = scatter(seed).map(point => Point { x: middle + point.x * width, y: level + point.y })
  var model = Model { shape }
  for id, place in [0.1, -0.45, 0.6][..each(0, 1, 3)] {
    model = model.placing(Knot { id, x: middle + place * width, joint })
  }

  curve = fit(points, model)
  xs = points.map(point => point.x) + model.knots.map(knot => knot.x)
  heights = xs.map(x => curve.at(x)).sorted()
  for language in Language.all {
    // Math is for reading, so each of its four terms is rounded to four digits of the line's range.
    tolerance = if language == :math { (heights[xs.size - 1] - heights[0]) * 4e-4 } else { 1e-7 }
    text = write(curve, language)
    for x in xs {
      expect calculate(text, language, x)?.is_near(curve.at(x), tolerance) == true
    }
  }
}

// Powers of xs that are 1 apart can be this much larger than the ys, and still have to cancel.
fn may_be_beyond_floats(points: [Point], shape: Shape, allowed: F64) -> Bool {
  (xs, ys) = (points.map(point => point.x).sorted(), points.map(point => point.y).sorted())
  last = points.size - 1
  (xs[last] - xs[0]).powi(shape.degree) * (ys[last] - ys[0]) * 1e-15 > allowed
}

test "however the xs are spread and however steep the trend, each form is close at every row" (
  seed: u16,
  shape: Shape,
) {
  set_time_limit(120s)
  var rng = random.new(seed)
  (points, model) = draw_uneven(edit rng, 2 + rng.below(11), shape)
  curve = fit(points, model) catch :uneven { return }
  allowed = closeness(points, points.map(point => curve.at(point.x)))
  for language in Language.all {
    if may_be_beyond_floats(points, shape, allowed) { continue }
    text = write(curve, language)
    for point in points {
      expect calculate(text, language, point.x)?.is_near(curve.at(point.x), allowed) == true
    }
  }
}

test "whatever scale can be pasted, the formula is finite" {
  (x_power, y_power) = (each(-300, -120, -59, 58), each(-320, 0, 58))
  text = List.filled_by(9, i => "{i + 1}e{x_power} {i * i % 5}e{y_power}").join("\n")
  points = read_pairs(text).dataset.points
  if points.is_empty() { return }
  code = write(fit(points, Model { shape: :cubic }), :python).lower_ascii()
  expect not code.contains("inf") and not code.contains("nan")
}

expect numeral(8.5e-16, :math) == "8.5×10⁻¹⁶" and numeral(8.5e-16, :r) == "8.5e-16"
