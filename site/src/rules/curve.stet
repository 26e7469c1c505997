import ./polynomial { Polynomial }

pub data Point { x: F64, y: F64 }

// The polynomial is in t, which runs from 0 at `start` to 1 at `end`. That keeps it accurate when x
// is a year or a timestamp.
pub data Piece { start: F64, end: F64, polynomial: Polynomial }

pub fn Piece.at(self, x: F64) -> F64 { @polynomial.at((x - @start) / (@end - @start)) }

// A slope that would add up to no more than `noise` over the whole piece counts as flat.
pub fn Piece.slope_at(self, x: F64, noise: F64) -> F64 {
  rise = @polynomial.slope_at((x - @start) / (@end - @start))
  if rise.abs() > noise { rise / (@end - @start) } else { 0.0 }
}

// A fitted line. Its first and last pieces carry on beyond the data.
pub data Curve { pieces: List<Piece> } where pieces.size > 0

pub fn Curve.at(self, x: F64) -> F64 {
  for piece in @pieces {
    if x < piece.end { return piece.at(x) }
  }

  @pieces[@pieces.size - 1].at(x)
}
