// A polynomial in Newton's form. With coefficients a, b and c, and centers p and q, that's
// a + b(x − p) + c(x − p)(x − q). Centers that are among the rows keep it accurate at all of them,
// where plain powers would have to cancel.
pub data Polynomial { terms: List<Term> }

// Each later term has x − center as a factor.
pub data Term { coefficient: F64, center: F64 }

pub spec fn value_of(terms: [Term], x: F64) -> F64 {
  if terms.size == 0 {
    0.0
  } else {
    value_of(terms[1..], x) * (x - terms[0].center) + terms[0].coefficient
  }
}

pub fn Polynomial.at(self, x: F64) -> F64 {
  claim identical(result, value_of(@terms, x))

  var total = 0.0
  for term in reverse @terms { total = total * (x - term.center) + term.coefficient }
  total
}

// The coefficients of the powers of x − origin, from the constant up. So the first is the value at
// the origin, and the second is the slope there.
pub fn Polynomial.around(self, origin: F64) -> List<F64> {
  var powers = List.filled(@terms.size, 0.0)
  for term in reverse @terms {
    for power in reverse 0..powers.size {
      lower = if power == 0 { term.coefficient } else { powers[power - 1] }
      powers[power] = powers[power] * (origin - term.center) + lower
    }
  }

  powers
}

test "1 + 2(x − 1) + 3(x − 1)(x − 4) is −3 − (x − 2) + 3(x − 2)²" {
  terms = [(1.0, 1.0), (2.0, 4.0), (3.0, 0.0)].map(((coefficient, center)) => Term {
    coefficient,
    center,
  })

  polynomial = Polynomial { terms }
  expect polynomial.at(5.0) == 21.0
  expect polynomial.around(2.0) == [-3.0, -1.0, 3.0]
}
