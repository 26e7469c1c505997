// Writes out a fitted line, to be read or to be run.
import ../rules/curve { Curve }
import ../rules/split { Row }
import ./numbers { magnitude }
import ./powers { Powers, Precision, in_powers }

// Each term is rounded by less than 10^-digits of the line's rise and fall, and by less still if
// that's what it takes to be close at every row. A spreadsheet drops a number's sixteenth digit.
pub table Language | label: Str    | variable: Str | digits: Int | most_digits: Int {
  math             | "Math"        | "x"           | 4           | 17
  spreadsheet      | "Spreadsheet" | "A2"          | 9           | 15
  python           | "Python"      | "x"           | 9           | 17
  r                | "R"           | "x"           | 9           | 17
}

pub type Formula {
  curve: Curve,
  language: Language,
  // One for each piece.
  expressions: List<Text>,
  // Whether it's close to the line at every row.
  pub readonly is_close: Bool,
}

// At each row, the formula should be within `allowance` of the curve.
pub fn Formula.new(take curve: Curve, rows: [Row], allowance: F64, language: Language) -> Formula {
  precision = Precision {
    coarsest: rise_and_fall(curve) * F64.from_decimal(1, -language.digits),
    allowance,
    most_digits: language.most_digits,
  }

  var xs = List.filled(curve.pieces.size, List<F64>())
  for row in rows { xs[curve.piece_index(row.point.x)].push(row.point.x) }

  pieces = List.filled_by(xs.size, i => in_powers(curve.pieces[i], xs[i], precision))
  expressions = pieces.map(piece => expression(piece, language))
  Formula { curve, language, expressions, is_close: pieces.all(piece => piece.is_close) }
}

// One piece's expression, and the xs that it's for.
pub data Case { expression: Text, condition: Text }

pub fn Formula.cases(self) -> List<Case> {
  List.filled_by(@expressions.size, i => Case {
    expression: @expressions[i].replace("-", "−"),
    condition: condition(@curve, i).replace("-", "−"),
  })
}

pub fn Formula.write(self) -> Text {
  match @language {
    :math => @cases().map(case => "y = {case.expression}   for {case.condition}").join("\n")
    :spreadsheet => "=" + @nested_choices("IF", " ")
    :python => @python_function()
    :r => "trend <- function(x)\n  " + @nested_choices("ifelse", "\n  ")
  }
}

fn condition(curve: Curve, index: Int) -> Text {
  piece = curve.pieces[index]
  (start, end) = (numeral(piece.start, :math), numeral(piece.end, :math))
  match (index == 0, index == curve.pieces.size - 1) {
    (true, true) => "all x"
    (true, false) => "x < {end}"
    (false, true) => "x ≥ {start}"
    (false, false) => "{start} ≤ x < {end}"
  }
}

fn Formula.nested_choices(self, choose: Str, gap: Str) -> Text {
  var text = copy @expressions[@expressions.size - 1]
  for i in reverse 0..@expressions.size - 1 {
    is_before = "{@language.variable} < {@curve.pieces[i].end}"
    text = "{choose}({is_before}, {@expressions[i]},{gap}{text})"
  }

  text
}

fn Formula.python_function(self) -> Text {
  var text = "def trend(x):"
  for i, written in @expressions {
    if i < @curve.pieces.size - 1 {
      text.add("\n    if x < {@curve.pieces[i].end}:\n        return {written}")
    } else {
      text.add("\n    return {written}")
    }
  }

  text
}

// Where a piece's height is taken, as shares of its width. A cubic that's level at four places is
// flat, so these catch a piece that bulges between level ends. The inner two could be anywhere near
// the thirds, since the rise and fall only sets how many digits are tried first.
const sample_shares = [0.0, 0.3, 0.7, 1.0]

// A flat line is taken to rise by this share of its height, so that the height is written in full.
const flat_rise = 1e-10

// Roughly how far the line's highest point is above its lowest.
fn rise_and_fall(curve: Curve) -> F64 {
  heights = curve.pieces
    .flat_map(piece => {
      sample_shares.map(share => piece.at(piece.start + share * (piece.end - piece.start)))
    })
    .sorted()
  (low, high) = (heights[0], heights[heights.size - 1])
  if high > low { high - low } else { high.abs() * flat_rise }
}

fn expression(piece: Powers, language: Language) -> Text {
  var text = ""
  for power, coefficient in piece.coefficients {
    if coefficient == 0.0 { continue }
    sign = if coefficient < 0.0 { "-" } else { "+" }
    if not text.is_empty() { text.add(" {sign} ") } else if coefficient < 0.0 { text.add(sign) }
    text.add(numeral(coefficient.abs(), language))
    if power > 0 { text.add(times_power(piece.origin, power, language)) }
  }

  if text.is_empty() { "0" } else { text }
}

// In math, 8e−16 would read as a subtraction.
fn numeral(number: F64, language: Language) -> Text {
  text = "{number}"
  if language != :math { return text }
  (digits, some(_)) = text.cut('e') else return text
  "{digits}×10{raised(magnitude(number))}"
}

fn raised(power: Int) -> Text {
  if power < 0 { return "⁻{raised(-power)}" }
  digit = ["⁰", "¹", "²", "³", "⁴", "⁵", "⁶", "⁷", "⁸", "⁹"][power % 10]
  if power < 10 { digit } else { "{raised(power / 10)}{digit}" }
}

fn times_power(origin: F64, power: Int, language: Language) -> Text {
  sign = if origin < 0.0 { "+" } else { "-" }
  base = if origin == 0.0 {
    "{language.variable}"
  } else {
    "({language.variable} {sign} {numeral(origin.abs(), language)})"
  }

  match language {
    :math => if power == 1 { base } else { base + raised(power) }
    _ if power == 1 => "*{base}"
    :python => "*{base}**{power}"
    :spreadsheet | :r => "*{base}^{power}"
  }
}
