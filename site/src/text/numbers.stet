// Rounds numbers, and writes them for people.

// The power of ten of a number's first digit.
pub fn magnitude(number: F64) -> Int {
  (digits, exponent) = number.abs().decimal_digits() else return 0
  "{digits}".size - 1 + exponent
}

// The nearest multiple of ten to the given power.
pub fn rounded(number: F64, power: Int) -> F64 {
  // If that's finer than a float can hold, there's nothing to round away.
  most = 1_000_000_000_000_000
  digits = (number / F64.from_decimal(1, power)).round().to_int(-most, most) else return number
  F64.from_decimal(digits, power)
}

// The multiples of 1, 2 or 5 times a power of ten that cut a range into `most` steps or fewer.
pub fn round_values(low: F64, high: F64, most: F64) -> List<F64> {
  least_step = (high - low) / most
  power = magnitude(least_step)
  steps = [1, 2, 5, 10].map(digit => F64.from_decimal(digit, power))
  step = steps.first_where(size => size >= least_step) else return []
  first = (low / step).ceil()
  values =
    List.filled_by(most.to_int_clamped(0, 1000) + 1, i => rounded((first + F64(i)) * step, power))
  values.filter(value => value <= high)
}

// Writes every digit. Commas start at five digits, so that a year has none.
pub fn exact(number: F64) -> Text {
  if number < 0.0 { return "−{exact(-number)}" }
  text = "{number.abs()}"
  (whole, _) = text.cut('.')
  if whole.to_int() is some(units) and units >= 10_000 {
    return units.with_commas() + text[whole.size..]
  }

  text
}

// Rounds to a power of ten, and keeps the zeros at the end, so that a column lines up.
pub fn padded(number: F64, power: Int) -> Text {
  text = exact(rounded(number, power))
  if not (-12 <= power < 0) or text.has('e') { return text }
  (whole, fraction) = text.cut('.')
  decimals = fraction else ""
  "{whole}.{decimals}{"0".repeat(max(-power - decimals.size, 0))}"
}

// Writes this many significant digits.
pub fn figure(number: F64, digits: Int = 4) -> Text {
  exact(rounded(number, magnitude(number) + 1 - digits))
}

// Says how far `error` is from `base`, without saying which way.
pub fn percent_apart(error: F64, base: F64) -> Text {
  percent = (error - base).abs() / base * 100.0
  if percent < 0.1 { return "under 0.1%" }
  if percent > 999.0 { "over 999%" } else { "{percent.to_fixed(1)}%" }
}

expect [0.0, 0.05, -1.0, 999.0, 1000.0].map(magnitude) == [0, -2, 0, 2, 3]
expect [-2, 0, 2].map(power => rounded(1234.567, power)) == [1234.57, 1235.0, 1200.0]
expect rounded(1e30, -5) == 1e30
expect [2024.0, -12345.5, -0.0].map(exact) == ["2024", "−12,345.5", "0"]
expect [0.0123456, 98765.0, 0.1 + 0.2].map(figure) == ["0.01235", "98,770", "0.3"]
expect [3.0, 5.0, 4.001].map(error => percent_apart(error, 4.0)) == ["25.0%", "25.0%", "under 0.1%"]
expect [43.0, -0.196, -0.001].map(number => padded(number, -2)) == ["43.00", "−0.20", "0.00"]
