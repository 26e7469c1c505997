// The terms that one piece is a weighted sum of. They're chosen to suit that piece's own rows.
import ./curve { Point }
import ./polynomial { Polynomial, Term }

pub type Basis { terms: List<Term> }

// Each term is scaled to be 1 or −1 at the row where it's largest, and the later ones are 0 at that
// row (Leja's order). So no two are nearly alike on the rows, however those are clumped. The points
// have to have more different xs than the degree.
pub fn Basis.new(points: [Point], degree: Size) -> Basis {
  var terms: List<Term> = [Term { coefficient: 1.0, center: points[0].x }]
  for _ in 0..degree {
    var largest = 0.0, center = 0.0
    for point in points {
      var product = 1.0
      for term in terms { product *= point.x - term.center }
      if product.abs() > largest { (largest, center) = (product.abs(), point.x) }
    }

    terms.push(Term { coefficient: 1.0 / largest, center })
  }

  Basis { terms }
}

// Puts each term's value at x in `values`.
pub fn Basis.values_at(self, x: F64, edit values: List<F64>) {
  var product = 1.0
  for i, term in @terms {
    values[i] = term.coefficient * product
    product *= x - term.center
  }
}

// Each term in turn, as its coefficients for the powers of x − origin, from the constant up.
pub fn Basis.around(self, origin: F64) -> List<F64> {
  size = @terms.size
  var found = List.filled(size * size, 0.0)
  found[0] = 1.0
  for i in 1..size {
    (before, term) = (@terms[i - 1], @terms[i])
    for power in 0..i {
      share = found[(i - 1) * size + power] * (term.coefficient / before.coefficient)
      found[i * size + power] += share * (origin - before.center)
      found[i * size + power + 1] = share
    }
  }

  found
}

pub fn Basis.sum(self, weights: [F64]) -> Polynomial {
  Polynomial {
    terms: List.filled_by(@terms.size, i => Term {
      coefficient: @terms[i].coefficient * weights[i],
      center: @terms[i].center,
    }),
  }
}
