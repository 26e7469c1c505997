import random
import ../testing/numerals { number }

test "a figure has the usual digits, unless its row needs more" {
  cells = Cells { withheld_error: 3.4, allowance: 0.03, rounding: 4e-8 }
  expect [40.0, 0.5, 0.05, 0.0].map(y => cells.fitted(1.0 / 3.0, y))
    == ["0.33", "0.33", "0.3333", "0.33333333"]
  expect cells.fitted(-1.0, 0.0) == "−1.00" and cells.fitting(3e-8, 0.0) == "0.00"
  expect cells.withheld(100.0 / 3.0, 0.0) == "33.33"
}

test "at any scale, a figure is as close as its row needs, and rounding shows as 0" (seed: u16) {
  var rng = random.new(seed)
  sizes = List.filled_by(5, _ => rng.normal() * F64.from_decimal(1, rng.below(12)))
  unit = F64.from_decimal(1, rng.below(60) - 30)
  [withheld_error, close, y, value, slight] = sizes.map(size => size * unit) else return
  rounding = min(slight.abs(), close.abs())
  cells = Cells { withheld_error: withheld_error.abs(), allowance: close.abs(), rounding }

  shown = [cells.fitted(value, y), cells.fitting(value, y), cells.withheld(value, y)].map(number)
  for column, figure in shown {
    miss = (figure - value).abs()
    if column == 2 and miss <= value.abs() * 5e-4 { continue }
    expect miss <= close.abs() and miss <= max(y.abs() / 100.0, rounding)
  }

  if value.abs() <= rounding { expect shown[1..] == [0.0, 0.0] }
}
