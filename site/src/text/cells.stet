// Rounds the table's fitted values and errors.
import ./display { shown_error }
import ./numbers { magnitude, padded, rounded }

pub data Cells {
  withheld_error: F64,
  // How far a figure may be from the true one, and how much of that is only rounding.
  allowance: F64,
  rounding: F64,
}

// Digits far below the line's own error would mostly mean nothing.
fn Cells.usual_power(self) -> Int { magnitude(max(@withheld_error, @rounding * 1000.0)) - 2 }

// One far-off row can make the withheld error huge, and a row's y can be tiny beside the others.
fn Cells.power_for(self, value: F64, y: F64) -> Int {
  allowed = min(@allowance, max(y.abs() / 100.0, @rounding))
  usual = @usual_power()
  is_enough =
    F64.from_decimal(5, usual - 1) <= allowed or rounded(value, usual).is_near(value, @rounding)
  if is_enough { usual } else { magnitude(allowed) }
}

pub fn Cells.fitted(self, value: F64, y: F64) -> Text { padded(value, @power_for(value, y)) }

pub fn Cells.fitting(self, error: F64, y: F64) -> Text { @fitted(shown_error(error, @rounding), y) }

pub fn Cells.withheld(self, error: F64, y: F64) -> Text {
  value = shown_error(error, @rounding)
  four_digits = min(magnitude(value) - 3, @usual_power())
  padded(value, max(@power_for(value, y), four_digits))
}
