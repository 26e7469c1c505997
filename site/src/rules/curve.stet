import ./model { Model }
import ./polynomial { Polynomial, value_of }

pub data Point { x: F64, y: F64 }

pub data Piece { start: F64, end: F64, polynomial: Polynomial }

pub fn Piece.at(self, x: F64) -> F64 { @polynomial.at(x) }

// A fitted line. Its first and last pieces carry on beyond the data.
pub data Curve { pieces: List<Piece> } where pieces.size > 0

// Each piece hands over to the next exactly at a knot.
pub spec fn Curve.follows(self, model: Model) -> Bool {
  model.is_in_order() and @pieces.size == model.knots.size + 1 and every i, knot in model.knots {
    identical(@pieces[i].end, knot.x) and identical(@pieces[i + 1].start, knot.x)
  }
}

spec fn height(piece: Piece, x: F64) -> F64 { value_of(piece.polynomial.terms, x) }

pub fn Curve.at(self, x: F64) -> F64 {
  // An x is predicted by the same piece that it's counted in.
  claim every model: Model {
    every i, piece in @pieces {
      if @follows(model) and model.has_in_piece(x, i) { identical(result, height(piece, x)) }
    }
  }

  @pieces[@piece_index(x)].at(x)
}

// The piece that an x is in, for the line and for its formula. The claim of `at` ties this to the
// model's own rule, which the fit and the count of points go by.
pub fn Curve.piece_index(self, x: F64) -> Int {
  for i, piece in @pieces {
    if x < piece.end { return i }
  }

  @pieces.size - 1
}
