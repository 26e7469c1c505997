// Writes out a fitted line, to be read or to be run.
import ../rules/curve { Curve, Piece }
import ./numbers { magnitude, rounded }

// Each term is rounded by less than 10^-digits of the line's rise and fall. Rounding by effect, and
// not to a count of digits, keeps the formula right when y is large or the terms nearly cancel.
pub table Language | label: Str    | variable: Str | digits: Int {
  math             | "Math"        | "x"           | 4
  spreadsheet      | "Spreadsheet" | "A2"          | 9
  python           | "Python"      | "x"           | 9
  r                | "R"           | "x"           | 9
}

// One piece's expression, and the xs that it's for.
pub data Case { expression: Text, condition: Text }

pub fn cases(curve: Curve) -> List<Case> {
  written = expressions(curve, :math)
  List.filled_by(written.size, i => Case {
    expression: written[i].replace("-", "−"),
    condition: condition(curve, i).replace("-", "−"),
  })
}

pub fn write(curve: Curve, language: Language) -> Text {
  match language {
    :math => cases(curve).map(case => "y = {case.expression}   for {case.condition}").join("\n")
    :spreadsheet => "=" + nested_choices(curve, language, "IF", " ")
    :python => python_function(curve)
    :r => "trend <- function(x)\n  " + nested_choices(curve, language, "ifelse", "\n  ")
  }
}

fn condition(curve: Curve, index: Int) -> Text {
  piece = curve.pieces[index]
  (start, end) = (numeral(piece.start, :math), numeral(piece.end, :math))
  match (index == 0, index == curve.pieces.size - 1) {
    (true, true) => "all x"
    (true, false) => "x < {end}"
    (false, true) => "x ≥ {start}"
    (false, false) => "{start} ≤ x < {end}"
  }
}

fn nested_choices(curve: Curve, language: Language, choose: Str, gap: Str) -> Text {
  written = expressions(curve, language)
  var text = copy written[written.size - 1]
  for i in reverse 0..written.size - 1 {
    text = "{choose}({language.variable} < {curve.pieces[i].end}, {written[i]},{gap}{text})"
  }

  text
}

fn python_function(curve: Curve) -> Text {
  var text = "def trend(x):"
  for i, written in expressions(curve, :python) {
    if i < curve.pieces.size - 1 {
      text.add("\n    if x < {curve.pieces[i].end}:\n        return {written}")
    } else {
      text.add("\n    return {written}")
    }
  }

  text
}

fn expressions(curve: Curve, language: Language) -> List<Text> {
  tolerance = rise_and_fall(curve) * F64.from_decimal(1, -language.digits)
  curve.pieces.map(piece => expression(piece, language, tolerance))
}

// A flat line is given a tiny one, so that its height is written in full.
fn rise_and_fall(curve: Curve) -> F64 {
  heights = curve.pieces
    .flat_map(piece => {
      [0.0, 0.3, 0.7, 1.0].map(share => piece.at(piece.start + share * (piece.end - piece.start)))
    })
    .sorted()
  (low, high) = (heights[0], heights[heights.size - 1])
  if high > low { high - low } else { high.abs() * 1e-10 }
}

fn expression(piece: Piece, language: Language, tolerance: F64) -> Text {
  var text = ""
  for power, in_full in piece.polynomial.around(piece.start) {
    reach = (piece.end - piece.start).powi(power)
    coefficient = rounded(in_full, magnitude(tolerance / reach))
    if coefficient == 0.0 { continue }
    sign = if coefficient < 0.0 { "-" } else { "+" }
    if not text.is_empty() { text.add(" {sign} ") } else if coefficient < 0.0 { text.add(sign) }
    text.add(numeral(coefficient.abs(), language))
    if power > 0 { text.add(times_power(piece.start, power, language)) }
  }

  if text.is_empty() { "0" } else { text }
}

// In math, 8e−16 would read as a subtraction.
fn numeral(number: F64, language: Language) -> Text {
  text = "{number}"
  if language != :math { return text }
  (digits, some(_)) = text.cut('e') else return text
  "{digits}×10{raised(magnitude(number))}"
}

fn raised(power: Int) -> Text {
  if power < 0 { return "⁻{raised(-power)}" }
  digit = ["⁰", "¹", "²", "³", "⁴", "⁵", "⁶", "⁷", "⁸", "⁹"][power % 10]
  if power < 10 { digit } else { "{raised(power / 10)}{digit}" }
}

fn times_power(origin: F64, power: Int, language: Language) -> Text {
  sign = if origin < 0.0 { "+" } else { "-" }
  base = if origin == 0.0 {
    "{language.variable}"
  } else {
    "({language.variable} {sign} {numeral(origin.abs(), language)})"
  }

  match language {
    :math => if power == 1 { base } else { base + raised(power) }
    _ if power == 1 => "*{base}"
    :python => "*{base}**{power}"
    :spreadsheet | :r => "*{base}^{power}"
  }
}
