// The coefficients run from the constant up to the highest power.
pub data Polynomial { coefficients: List<F64> = [] }

// a + bt + ct² is a + (b + ct)t, and so on.
pub spec fn value_of(coefficients: [F64], t: F64) -> F64 {
  if coefficients.size == 0 { 0.0 } else { value_of(coefficients[1..], t) * t + coefficients[0] }
}

pub fn Polynomial.at(self, t: F64) -> F64 {
  claim identical(result, value_of(@coefficients, t))

  var total = 0.0
  for coefficient in reverse @coefficients { total = total * t + coefficient }
  total
}

pub fn Polynomial.slope_at(self, t: F64) -> F64 {
  var total = 0.0
  for power in reverse 1..@coefficients.size {
    total = total * t + F64(power) * @coefficients[power]
  }

  total
}

// Adds `other` × `factor` × t to the power of `raise`.
pub fn Polynomial.add(edit self, other: Polynomial, factor: F64, raise: Size = 0) {
  while @coefficients.size < other.coefficients.size + raise { @coefficients.push(0.0) }
  for power, coefficient in other.coefficients {
    @coefficients[power + raise] += coefficient * factor
  }
}

test "adding a multiple of another, raised by a power" {
  var sum = Polynomial { coefficients: [1.0] }
  sum.add(Polynomial { coefficients: [2.0, -1.0] }, 3.0, raise: 1)
  expect sum.coefficients == [1.0, 6.0, -3.0]
  expect sum.at(3.0) == -8.0
  expect sum.slope_at(3.0) == -12.0
}
