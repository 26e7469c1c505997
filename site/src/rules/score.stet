// Judges a knot by comparing two rounds on the same split, one with it and one without.
import ./model { Knot }
import ./round { Round, root_mean_square }
import ./rounding { is_lower, lie_on_line, rounding_in }
import ./split { Row, fold_count }

// Scoring takes fourth powers of the errors, which would round to zero not far below this.
const smallest_y_range = 1e-60

pub table Verdict | label: Str {
  useful          | "Useful"
  unclear         | "Too close to call"
  useless         | "Not earned"
}

pub data Score {
  knot: Knot,
  error_with: F64,
  error_without: F64,
  // The rows lie on the line without this knot, so both of those errors are only rounding.
  is_needless: Bool,
  verdict: Verdict,
  raises_error: Bool,
  // For each fold, whether the knot lowered the error on that fold's rows.
  helps_fold: List<Bool>,
}

// Whatever a knot's card says is true of these two rounds.
pub spec fn reports(score: Score, rows: [Row], with_knot: Round, without: Round) -> Bool {
  identical(score.error_with, with_knot.error())
    and identical(score.error_without, without.error())
    and score.is_needless == lie_on_line(rows, without)
    and (if score.is_needless {
      changes_nothing(score)
    } else {
      agrees_with_figures(score, rounding_in(rows))
    })
    and score.helps_fold.size == fold_count
    and every fold, helps in score.helps_fold {
      if helps {
        fold_error(rows, with_knot, fold) < fold_error(rows, without, fold)
      }
    }
}

pub spec fn changes_nothing(score: Score) -> Bool {
  score.verdict == :useless
    and not score.raises_error
    and every helps in score.helps_fold { not helps }
}

// A card says that its knot lowers the error, raises it, or doesn't change it.
pub spec fn agrees_with_figures(score: Score, rounding: F64) -> Bool {
  (with_it, without_it) = (score.error_with, score.error_without)
  match score.verdict {
    :useful | :unclear => with_it < without_it
    :useless if score.raises_error => with_it > without_it
    :useless if with_it < without_it => not (without_it - with_it > rounding)
    :useless if with_it > without_it => not (with_it - without_it > rounding)
    :useless => true
  }
}

pub fn can_score(rows: [Row]) -> Bool {
  ys = rows.map(row => row.point.y)
  (low, high) = (ys.min() else 0.0, ys.max() else 0.0)
  high == low or high - low >= smallest_y_range
}

pub fn judge(knot: Knot, rows: [Row], with_knot: Round, without: Round) -> Score {
  claim identical(result.knot, knot)
  claim reports(result, rows, with_knot, without)
  claim if result.verdict != :useless { with_knot.error() < without.error() }

  is_needless = lie_on_line(rows, without)
  rounding = if is_needless { F64.infinity() } else { rounding_in(rows) }
  (error_with, error_without) = (with_knot.error(), without.error())
  verdict =
    verdict_for(is_lower(error_with, error_without, rounding), beats_chance(with_knot, without))
  raises_error = is_lower(error_without, error_with, rounding)
  helps_fold = List.filled_by(fold_count, fold => {
    is_lower(fold_error(rows, with_knot, fold), fold_error(rows, without, fold), rounding)
  })

  Score { knot, error_with, error_without, is_needless, verdict, raises_error, helps_fold }
}

table verdict_for(lowers_error: Bool, is_beyond_chance: Bool) -> Verdict {
  true  | true  => :useful
  true  | false => :unclear
  false | _     => :useless
}

// Whether the mean gain in squared error, row by row, is more than its own standard error.
fn beats_chance(with_knot: Round, without: Round) -> Bool {
  gains = List.filled_by(without.errors.size, i => {
    without.errors[i].powi(2) - with_knot.errors[i].powi(2)
  })

  count = F64(gains.size)
  mean = gains.sum() / count
  mean > root_mean_square(gains.map(gain => gain - mean)) / (count - 1.0).sqrt()
}

// The errors of those of the first `count` rows that are in the fold.
spec fn misses_in(rows: [Row], round: Round, fold: Int, count: Int) -> [F64] {
  require count <= rows.size and count <= round.errors.size

  range_list(0, count).filter(i => rows[i].fold == fold).map(i => round.errors[i])
}

// The withheld error on one fold's rows.
pub fn fold_error(rows: [Row], round: Round, fold: Int) -> F64 {
  require round.errors.size == rows.size
  spec misses = misses_in(rows, round, fold, rows.size)
  claim identical(result, (misses.sum(miss => miss * miss) / F64(misses.size)).sqrt())

  var errors = List<F64>()
  for i, row in rows {
    invariant identical(errors, misses_in(rows, round, fold, i))

    if row.fold == fold { errors.push(round.errors[i]) }
  }

  root_mean_square(errors)
}
