// Turns a piece into rounded multiples of the powers of x − origin, for a formula.
import ../rules/curve { Piece }
import ../rules/polynomial { Polynomial, Term }
import ./numbers { magnitude, rounded }

pub data Precision {
  // No term is rounded by more than this, anywhere on its piece.
  coarsest: F64,
  // How far the whole may be from the piece at one of its rows.
  allowance: F64,
  // The most digits of a number that its reader will keep.
  most_digits: Int,
}

// The coefficients run from the constant up. It's exact if it's within the allowance at every row.
pub data Powers { origin: F64, coefficients: List<F64>, is_exact: Bool }

// `xs` are the piece's rows.
pub fn in_powers(piece: Piece, xs: [F64], precision: Precision) -> Powers {
  terms = piece.polynomial.around(piece.start)
    .map(coefficient => Term { coefficient, center: piece.start })
  from_start = shortest(Polynomial { terms }, piece.start, piece, xs, precision)
  if from_start.is_exact { return from_start }

  // Far from the origin the terms are huge and have to cancel, so it moves in among the rows.
  shortest(piece.polynomial, xs.sorted()[xs.size / 2], piece, xs, precision)
}

// Adds a digit at a time until it's exact, or until rounding is no longer what's in the way.
fn shortest(
  polynomial: Polynomial,
  origin: F64,
  piece: Piece,
  xs: [F64],
  precision: Precision,
) -> Powers {
  width = piece.end - piece.start
  most_extra = max(magnitude(precision.coarsest) - magnitude(precision.allowance) + 2, 0)
  var coefficients = List<F64>()
  for extra in 0..=most_extra {
    coefficients = rounded_around(polynomial, origin, (power, coefficient) => {
      place = magnitude(precision.coarsest / width.powi(power)) - extra
      if power == 0 {
        place
      } else {
        max(place, magnitude(coefficient) + 1 - precision.most_digits)
      }
    })

    if xs.all(x => miss(coefficients, x - origin, piece.at(x)) <= precision.allowance) {
      return Powers { origin, coefficients, is_exact: true }
    }
  }

  Powers { origin, coefficients, is_exact: false }
}

// Rounds from the highest power down, each to the power of ten that `place` gives it. The lower
// powers make up for each rounding at the polynomial's centers, unless those are the origin.
fn rounded_around(
  take polynomial: Polynomial,
  origin: F64,
  place: fn(Int, F64) -> Int,
) -> List<F64> {
  var coefficients = List.filled(polynomial.terms.size, 0.0)
  for power in reverse 0..coefficients.size {
    in_full = polynomial.around(origin)[power]
    coefficients[power] = rounded(in_full, place(power, in_full))
    polynomial.terms[power].coefficient += coefficients[power] - in_full
  }

  coefficients
}

// How far the terms may be from adding up to y, since each program rounds them in its own way.
fn miss(coefficients: [F64], distance: F64, y: F64) -> F64 {
  var total = 0.0, bulk = 0.0
  for power, coefficient in coefficients {
    term = coefficient * distance.powi(power)
    total += term
    bulk += term.abs()
  }

  (total - y).abs() + bulk * F64.epsilon()
}
