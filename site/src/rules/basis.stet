// The lines that a model allows are exactly the weighted sums of its B-splines. Each of those is a
// bump over a few pieces, which already joins up as the knots ask, so fitting needs no constraints.
import ./model { Model }
import ./polynomial { Polynomial }

// The B-splines that aren't zero on one piece, from the one numbered `first`. Each is a polynomial
// in t, which runs from 0 at `start` to 1 at `end`.
pub data PieceBasis { start: F64, end: F64, first: Size, splines: List<Polynomial> }

// `low` and `high` are the ends of the data, and every knot has to be strictly between them.
pub fn for_pieces(model: Model, low: F64, high: F64) -> List<PieceBasis> {
  claim result.size == model.knots.size + 1
  claim every i, knot in model.knots {
    identical(result[i].end, knot.x) and identical(result[i + 1].start, knot.x)
  }

  degree = model.shape.degree
  var sequence = List.filled(degree + 1, low)
  var spans: List<Int> = [degree]
  for done, knot in model.knots {
    invariant spans.size == done + 1 and spans[done] == sequence.size - 1
    invariant every i in 0..done {
      0 <= spans[i] < spans[i + 1] < sequence.size
        and identical(sequence[spans[i] + 1], model.knots[i].x)
        and identical(sequence[spans[i + 1]], model.knots[i].x)
    }

    // Each repeat of a knot frees one more derivative to jump there.
    sequence.grow_by(if knot.joint == :smooth { 1 } else { degree }, knot.x)
    spans.push(sequence.size - 1)
  }

  sequence.grow_by(degree + 1, high)

  spans.map(span => on_span(sequence, span, degree))
}

// This is the Cox–de Boor recursion, done on polynomials and not on numbers.
fn on_span(sequence: [F64], span: Int, degree: Size) -> PieceBasis {
  require 0 <= span < sequence.size - 1
  claim identical(result.start, sequence[span]) and identical(result.end, sequence[span + 1])

  (start, end) = (sequence[span], sequence[span + 1])
  var splines: List<Polynomial> = [Polynomial { coefficients: [1.0] }]
  for level in 1..=degree {
    var raised = List.filled(level + 1, Polynomial {})
    for i, spline in splines {
      // A ramp, offset + slope × t, shares each spline between two of the next degree.
      (left, right) = (sequence[span + 1 + i - level], sequence[span + 1 + i])
      offset = (start - left) / (right - left)
      slope = (end - start) / (right - left)
      raised[i].add(spline, 1.0 - offset)
      raised[i].add(spline, -slope, raise: 1)
      raised[i + 1].add(spline, offset)
      raised[i + 1].add(spline, slope, raise: 1)
    }

    splines = raised
  }

  PieceBasis { start, end, first: span - degree, splines }
}
