// Turns a piece into rounded multiples of the powers of x − origin, for a formula.
import ../rules/curve { Piece }
import ../rules/polynomial { Polynomial }
import ./numbers { magnitude, rounded }

// Rounding goes at most this many digits past the allowance's first. One makes up for comparing
// only powers of ten, and one for the four terms of a cubic, whose roundings can add up. By then
// they come to under a fifth of the allowance, so more digits wouldn't help.
const spare_digits = 2

pub data Precision {
  // No term is rounded by more than this, anywhere on its piece.
  coarsest: F64,
  // How far the whole may be from the piece at one of its rows.
  allowance: F64,
  // The most digits of a number that its reader will keep.
  most_digits: Int,
}

// The coefficients run from the constant up. It's close if it's within the allowance at every row.
pub data Powers { origin: F64, coefficients: List<F64>, is_close: Bool }

// `xs` are the piece's rows.
pub fn in_powers(piece: Piece, xs: [F64], precision: Precision) -> Powers {
  // This is the easiest to read, since it begins with the height and the slope at the left end.
  in_full = piece.polynomial.around(piece.start)
  from_start = shortest(piece, xs, piece.start, precision, digits => {
    List.filled_by(in_full.size, power => digits.round(in_full[power], power))
  })

  if from_start.is_close { return from_start }

  // Far from the origin the terms are huge and have to cancel, so it moves in among the rows.
  middle = xs.sorted()[xs.size / 2]
  shortest(piece, xs, middle, precision, digits => {
    rounded_to_cancel(piece.polynomial, middle, digits)
  })
}

// Adds a digit at a time until the coefficients are close, or until more wouldn't help.
fn shortest(
  piece: Piece,
  xs: [F64],
  origin: F64,
  precision: Precision,
  coefficients_with: fn(Digits) -> List<F64>,
) -> Powers {
  most_extra = magnitude(precision.coarsest) - magnitude(precision.allowance) + spare_digits
  var coefficients = List<F64>()
  for extra in 0..=max(most_extra, 0) {
    coefficients = coefficients_with(Digits { precision, width: piece.end - piece.start, extra })
    if xs.all(x => miss(coefficients, x - origin, piece.at(x)) <= precision.allowance) {
      return Powers { origin, coefficients, is_close: true }
    }
  }

  Powers { origin, coefficients, is_close: false }
}

// How finely one try rounds a piece of this width, which is `extra` digits past the coarsest.
type Digits { precision: Precision, width: F64, extra: Int }

fn Digits.round(self, coefficient: F64, power: Int) -> F64 {
  place = magnitude(@precision.coarsest / @width.powi(power)) - @extra

  // A digit that a reader drops from any other coefficient is magnified by a power of x, so those
  // have to be tried as the reader will have them. Nothing magnifies the constant, so one that's
  // dropped from it is no worse than a y's own rounding, and it can be written in full.
  if power == 0 { return rounded(coefficient, place) }
  rounded(coefficient, max(place, magnitude(coefficient) + 1 - @precision.most_digits))
}

// Rounds from the highest power down, and has the lower powers make up for each rounding. Each is
// put back into the polynomial's own term for that power, which is 0 at the earlier terms' centers.
// Those are rows, far-off ones among them, so the huge terms still cancel there.
fn rounded_to_cancel(take polynomial: Polynomial, origin: F64, digits: Digits) -> List<F64> {
  var coefficients = List.filled(polynomial.terms.size, 0.0)
  for power in reverse 0..coefficients.size {
    in_full = polynomial.around(origin)[power]
    coefficients[power] = digits.round(in_full, power)
    polynomial.terms[power].coefficient += coefficients[power] - in_full
  }

  coefficients
}

// How far the terms may be from adding up to y, since each program rounds them in its own way.
fn miss(coefficients: [F64], distance: F64, y: F64) -> F64 {
  var total = 0.0, bulk = 0.0
  for power, coefficient in coefficients {
    term = coefficient * distance.powi(power)
    total += term
    bulk += term.abs()
  }

  (total - y).abs() + bulk * F64.epsilon()
}
