import ../rules/curve { Point }
import ../rules/fit { fit }
import ../rules/model { Joint, Knot, Model, Shape }
import ../rules/reference { scatter }
import ./reading { read_pairs }

// This falls by 2 up to x = 0, is 1 + x² up to 4, and then is 17 − 3(x − 4).
fn three_pieces() -> Curve {
  points = List.filled_by(13, i => {
    x = F64(i - 4)
    Point { x, y: if x < 0.0 { 1.0 - 2.0 * x } else { min(1.0 + x * x, 29.0 - 3.0 * x) } }
  })

  fit(points, Model { shape: :quadratic, knots: [Knot { id: 0, x: 0.0 }, Knot { id: 1, x: 4.0 }] })
}

test "in each language" {
  curve = three_pieces()
  expect write(curve, :math).lines() == [
    "y = 9 − 2(x + 4)   for x < 0",
    "y = 1 + 1x²   for 0 ≤ x < 4",
    "y = 17 − 3(x − 4)   for x ≥ 4",
  ]
  expect write(curve, :spreadsheet)
    == "=IF(A2 < 0, 9 - 2*(A2 + 4), IF(A2 < 4, 1 + 1*A2^2, 17 - 3*(A2 - 4)))"
  expect write(curve, :python).lines() == [
    "def trend(x):",
    "    if x < 0:",
    "        return 9 - 2*(x + 4)",
    "    if x < 4:",
    "        return 1 + 1*x**2",
    "    return 17 - 3*(x - 4)",
  ]
  expect write(curve, :r).lines() == [
    "trend <- function(x)",
    "  ifelse(x < 0, 9 - 2*(x + 4),",
    "  ifelse(x < 4, 1 + 1*x^2,",
    "  17 - 3*(x - 4)))",
  ]
}

test "a flat line is just its height" {
  y = each(0.0, 1234.56789)
  curve = fit(List.filled_by(9, x => Point { x: F64(x), y }), Model { shape: :cubic })
  expect write(curve, :math) == "y = {y}   for all x"
}

// Works out an expression such as "1 - 2*(x - 3)**2", as Python would.
fn evaluate(code: Str, x: F64) -> F64? {
  terms =
    code.replace("(x - ", "(-").replace("(x + ", "(").replace(" - ", " + -").replace("**", "*")
  var total = 0.0
  for term in terms.split_text(" + ") {
    parts = term.replace("(", "").replace(")", "").split('*').list().map(part => Text(part))
    base = if parts.size > 1 { x + (try parts[1].to_float()) } else { 1.0 }
    power = if parts.size > 2 { try parts[2].to_int() } else { 1 }
    total += (try parts[0].to_float()) * base.powi(power)
  }

  total
}

test "the written code gives the fitted line, at any scale" (
  seed: u16,
  shape: Shape,
  joint: Joint,
) {
  (middle, width, level) =
    each((0.0, 1.0, 0.0), (2010.0, 15.0, 1e6), (1.7e12, 1e9, -5.0), (0.0, 1e-7, 0.0))
  points = scatter(seed).map(point => Point { x: middle + point.x * width, y: level + point.y })
  curve = fit(points, Model { shape, knots: [Knot { id: 0, x: middle + 0.1 * width, joint }] })
  code = expressions(curve, :python)
  for point in points {
    y = evaluate(code[if point.x < middle + 0.1 * width { 0 } else { 1 }], point.x)
    expect y?.is_near(curve.at(point.x), 1e-7) == true
  }
}

test "whatever scale can be pasted, the formula is finite" {
  (x_power, y_power) = (each(-300, -120, -59, 58), each(-320, 0, 58))
  text = List.filled_by(9, i => "{i + 1}e{x_power} {i * i % 5}e{y_power}").join("\n")
  points = read_pairs(text).dataset.points
  if points.is_empty() { return }
  code = write(fit(points, Model { shape: :cubic }), :python).lower_ascii()
  expect not code.contains("inf") and not code.contains("nan")
}

expect numeral(8.5e-16, :math) == "8.5×10⁻¹⁶" and numeral(8.5e-16, :r) == "8.5e-16"
