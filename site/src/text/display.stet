// What the page makes of rounding as it shows figures. No verdict depends on any of this.
//
// An error that's only rounding shows as 0, and there are two ways to tell. It may be tiny, which
// `shown_error` finds. Or it may be a withheld error of a line that the rows lie on, which a
// far-off x can magnify to any size, and which `round_as_shown` finds. Each error that's written
// out, or drawn as a bar, goes through `shown_error` last. The download and the map's curve skip
// that step, so they keep an error that's merely tiny.
import ../rules/round { Round }
import ../rules/rounding { is_rounding, lie_on_line }
import ../rules/score { Score }
import ../rules/split { Row }

pub fn shown_error(error: F64, rounding: F64) -> F64 {
  if is_rounding(error, rounding) { 0.0 } else { error }
}

// The same round, with all its errors made 0 if the rows lie on its line.
pub fn round_as_shown(rows: [Row], take round: Round) -> Round {
  if lie_on_line(rows, round) { round.errors.fill(0.0) }
  round
}

// The withheld errors with a knot and without it, given the study's round from `round_as_shown`.
// Rows that lie on the line without a knot lie on the line with it too, even if that one's fits are
// too shaky to find it.
pub fn shown_comparison(score: Score, shown_round: Round, rounding: F64) -> (F64, F64) {
  if score.is_needless { return (0.0, 0.0) }
  (shown_error(shown_round.error(), rounding), shown_error(score.error_without, rounding))
}

// How far a figure in the table or a formula may be from the line's own, and still be close to it.
pub fn allowance_for(fitting_error: F64, rounding: F64) -> F64 {
  max(fitting_error / 100.0, rounding)
}
