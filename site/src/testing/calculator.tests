// Works out a written formula from its text alone, as the program or the person that it's for
// would. It shares no code with the writer, and takes only what's valid in the language at hand.
import ../text/formula { Language }

// In math, a product has no sign, and a power's raised digits are first put after a ↑.
table Dialect | variable: Str | times: Str | raise: Str | choose: Str? {
  math        | "x"           | ""         | "↑"        | none
  spreadsheet | "A2"          | "*"        | "^"        | "IF("
  python      | "x"           | "*"        | "**"       | none
  r           | "x"           | "*"        | "^"        | "ifelse("
}

// Returns none if the text isn't a formula in that language.
pub fn calculate(text: Str, language: Language, x: F64) -> F64? {
  match language {
    :math => by_cases(text, x)
    :spreadsheet => value_of(try text.strip_prefix("="), :spreadsheet, x)
    :python => by_statements(try text.strip_prefix("def trend(x):\n"), x)
    :r => value_of(try text.strip_prefix("trend <- function(x)"), :r, x)
  }
}

fn by_statements(body: Str, x: F64) -> F64? {
  var is_taken = false
  for line in body.lines() {
    if line.strip_prefix("    if ") is some(condition) {
      is_taken = try is_true(try condition.strip_suffix(":"), :python, x)
    } else if line.strip_prefix("        return ") is some(answer) {
      if is_taken { return value_of(answer, :python, x) }
    } else {
      return value_of(try line.strip_prefix("    return "), :python, x)
    }
  }

  none
}

// Exactly one of the cases has to apply.
fn by_cases(text: Str, x: F64) -> F64? {
  var values = List<F64>()
  for line in lowered(text).lines() {
    (answer, some(condition)) = line.cut_text("   for ") else return none
    if condition == "all x" or (try is_true(condition, :math, x)) {
      values.push(try value_of(try answer.strip_prefix("y = "), :math, x))
    }
  }

  if values is [value] { value } else { none }
}

// Turns "−2×10⁻¹²x³" into "-2e-12x↑3".
fn lowered(math: Str) -> Text {
  var text = math.replace("−", "-").replace("⁻", "↑-↓")
  for digit, raised in ["⁰", "¹", "²", "³", "⁴", "⁵", "⁶", "⁷", "⁸", "⁹"] {
    text = text.replace(raised, "↑{digit}↓")
  }

  text.replace("↓↑", "").replace("↓", "").replace("×10↑", "e")
}

type Reader { rest: Text, dialect: Dialect, x: F64 }

fn value_of(text: Str, dialect: Dialect, x: F64) -> F64? {
  var reader = Reader { rest: text.trim(), dialect, x }
  value = reader.sum()
  if reader.rest.is_empty() { value } else { none }
}

fn is_true(text: Str, dialect: Dialect, x: F64) -> Bool? {
  var reader = Reader { rest: text, dialect, x }
  holds = reader.comparison()
  if reader.rest.is_empty() { holds } else { none }
}

fn Reader.skips(edit self, sign: Str) -> Bool {
  after = Text((@rest.strip_prefix(sign) else return false).trim())
  @rest = after
  true
}

fn Reader.comparison(edit self) -> Bool? {
  left = try @sum()
  if @skips("<") { return left < (try @sum()) }
  if @dialect != :math { return none }
  if @skips("≥") { return left >= (try @sum()) }
  if not @skips("≤") { return none }
  middle = try @sum()
  if not @skips("<") { return none }
  right = try @sum()
  left <= middle < right
}

fn Reader.sum(edit self) -> F64? {
  var total = if @skips("-") { -(try @term()) } else { try @term() }
  loop {
    if @skips("+") {
      total += try @term()
    } else if @skips("-") {
      total -= try @term()
    } else {
      return total
    }
  }
}

fn Reader.term(edit self) -> F64? {
  factor = try @atom()
  (times, variable) = (@dialect.times, @dialect.variable)
  if not @rest.starts_with("{times}(") and not @rest.starts_with("{times}{variable}") {
    return factor
  }

  _ = @skips(times)
  base = try @atom()
  factor * if @skips(@dialect.raise) { base.pow(try @number()) } else { base }
}

fn Reader.atom(edit self) -> F64? {
  if @skips(@dialect.variable) { return @x }
  value = if @dialect.choose is some(word) and @skips(word) {
    @choice()
  } else if @skips("(") {
    @sum()
  } else {
    return @number()
  }

  if @skips(")") { value } else { none }
}

fn Reader.choice(edit self) -> F64? {
  holds = try @comparison()
  var answers = List<F64>()
  while @skips(",") { answers.push(try @sum()) }
  [if_so, if_not] = answers else return none
  if holds { if_so } else { if_not }
}

fn Reader.number(edit self) -> F64? {
  var size = 0
  for at, byte in @rest.bytes {
    is_exponent_sign = at > 0 and @rest[at - 1] == 'e' and byte is '+' | '-'
    if not (byte is '0'..='9' | '.' | 'e' or is_exponent_sign) { break }
    size += 1
  }

  digits = Text(@rest.first_bytes(size))
  _ = @skips(digits)
  digits.to_float()
}

test "the calculator works out each language" {
  sheet = "=IF(A2 < -1, 7, -1 + 2*(A2 - 1)^3)"
  expect calculate(sheet, :spreadsheet, 3.0) == 15.0 and calculate(sheet, :spreadsheet, -2.0) == 7.0
  expect calculate("trend <- function(x)\n  ifelse(x < 3, 0,\n  5e-1*x^2)", :r, 3.0) == 4.5
  expect calculate("def trend(x):\n    return 2*x**3", :python, 3.0) == 54.0
  expect calculate("y = 1 − 5×10⁻¹(x + 1)³   for all x", :math, 1.0) == -3.0
}

test "the calculator turns down another language's notation, and cases that overlap" {
  expect calculate("=2*x", :spreadsheet, 3.0) is none
  expect calculate("def trend(x):\n    return 2*x^3", :python, 3.0) is none
  expect calculate("y = 1   for x < 2\ny = 2   for x ≥ 1", :math, 1.5) is none
}
