// Says how the line's slope changes at a knot.
import ../rules/curve { Piece }
import ../rules/rounding { is_rounding }
import ../rules/score { Score }
import ../rules/study { Study }
import ./numbers { figure }

// Any two floats differ within this many digits.
const most_digits = 17

pub fn describe(study: Study, score: Score, rounding: F64) -> Text {
  x = score.knot.x
  [left, right] =
    study.curve.pieces.filter(piece => piece.end == x or piece.start == x) else return ""
  (before, after) = (shown_slope(left, x, rounding), shown_slope(right, x, rounding))

  // Straightening the turn out would move the shorter piece by this much.
  bend = (after - before).abs() * min(left.end - left.start, right.end - right.start)
  turns = study.model.joint_at(score.knot) == :sharp and bend > rounding and not score.is_needless
  for digits in 4..=if turns { most_digits } else { 4 } {
    (from, to) = (figure(before, digits: digits), figure(after, digits: digits))
    if from != to { return "The slope turns from {from} to {to}." }
  }

  "The slope here is {figure(before)}."
}

// A slope that would add up to only rounding over the whole piece counts as flat.
fn shown_slope(piece: Piece, x: F64, rounding: F64) -> F64 {
  slope = piece.polynomial.around(x)[1]
  if is_rounding(slope * (piece.end - piece.start), rounding) { 0.0 } else { slope }
}
