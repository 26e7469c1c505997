// The terms that one piece is a weighted sum of. They're chosen to suit that piece's own rows.
import ./curve { Point }
import ./polynomial { Polynomial, Term }

pub type Basis { terms: List<BasisTerm> }

// A term is its scale, times x − center for the center of each term before it.
type BasisTerm { scale: F64, center: F64 }

// Each term is scaled to be 1 or −1 at the row where it's largest, and the later ones are 0 at that
// row (Leja's order). So no two are nearly alike on the rows, however those are clumped. The points
// have to have more different xs than the degree.
pub fn Basis.new(points: [Point], degree: Size) -> Basis {
  var terms: List<BasisTerm> = [BasisTerm { scale: 1.0, center: points[0].x }]
  for _ in 0..degree {
    var largest = 0.0, center = 0.0
    for point in points {
      var product = 1.0
      for term in terms { product *= point.x - term.center }
      if product.abs() > largest { (largest, center) = (product.abs(), point.x) }
    }

    terms.push(BasisTerm { scale: 1.0 / largest, center })
  }

  Basis { terms }
}

// Puts each term's value at x in `values`, so that one list can serve for every row.
pub fn Basis.values_at(self, x: F64, edit values: List<F64>) {
  var product = 1.0
  for i, term in @terms {
    values[i] = term.scale * product
    product *= x - term.center
  }
}

// The polynomial that gives each term its weight. Any further weights are left out.
pub fn Basis.sum(self, weights: [F64]) -> Polynomial {
  Polynomial {
    terms: List.filled_by(@terms.size, i => Term {
      coefficient: @terms[i].scale * weights[i],
      center: @terms[i].center,
    }),
  }
}

// A basis's terms, each multiplied out into powers of x − origin. A page is slow to make lists of
// numbers, so they share one, with `size` powers to a term.
pub type Expansion { size: Size, coefficients: List<F64> }

pub fn Expansion.coefficient(self, term: Int, power: Int) -> F64 {
  @coefficients[term * @size + power]
}

// Each term is the one before it, rescaled, times (x − origin) + (origin − that one's center).
pub fn Basis.around(self, origin: F64) -> Expansion {
  size = @terms.size
  var coefficients = List.filled(size * size, 0.0)
  coefficients[0] = 1.0
  for i in 1..size {
    (before, term) = (@terms[i - 1], @terms[i])
    for power in 0..i {
      rescaled = coefficients[(i - 1) * size + power] * (term.scale / before.scale)
      coefficients[i * size + power] += rescaled * (origin - before.center)
      coefficients[i * size + power + 1] = rescaled
    }
  }

  Expansion { size, coefficients }
}

test "on the xs 0, 1 and 2, the terms are 1, x / 2 and x(x − 2)" {
  basis = Basis([0.0, 1.0, 2.0].map(x => Point { x, y: 0.0 }), 2)
  var values = List.filled(3, 0.0)
  basis.values_at(4.0, edit values)
  expect values == [1.0, 2.0, 8.0]

  // That last one is 3 + 4(x − 3) + (x − 3)².
  expect [0, 1, 2].map(power => basis.around(3.0).coefficient(2, power)) == [3.0, 4.0, 1.0]
}
