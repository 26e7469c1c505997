// One round of scoring, which is five-fold cross-validation.
import ./curve { Curve }
import ./fit { Refusal, fit }
import ./model { Model }
import ./split { Row, fold_count, kept }
import ./support { determines, is_short }

pub data Round {
  // For each fold, the line that was fitted without it.
  curves: List<Curve>,
  // For each row, how far it is above the line that was fitted without it.
  errors: List<F64>,
}

// Each row has exactly one error, which comes from the one fit that its fold was withheld from.
pub spec fn is_fair(round: Round, rows: [Row], model: Model) -> Bool {
  round.curves.size == fold_count
    and round.errors.size == rows.size
    and every fold in 0..fold_count {
      fit(kept(rows, fold), model) returns curve and identical(round.curves[fold], curve)
    }
    and every i, row in rows {
      identical(round.errors[i], row.point.y - round.curves[row.fold].at(row.point.x))
    }
}

pub fn cross_validate(rows: [Row], model: Model) -> Round fails Refusal {
  claim if succeeds { is_fair(result, rows, model) }
  claim if succeeds {
    every curve in result.curves { curve.follows(model) }
  }

  claim if succeeds {
    every fold in 0..fold_count { determines(kept(rows, fold), model) }
  }

  claim if fails :too_few_points(stretch, _) {
    any fold in 0..fold_count { is_short(stretch, kept(rows, fold), model) }
  }

  var curves = List<Curve>()
  for fold in 0..fold_count { curves.push(fit(kept(rows, fold), model)) }
  errors = rows.map(row => row.point.y - curves[row.fold].at(row.point.x))
  if not root_mean_square(errors).is_finite() { fail :overflow }
  Round { curves, errors }
}

pub fn root_mean_square(errors: [F64]) -> F64 {
  (errors.sum(error => error * error) / F64(errors.size)).sqrt()
}

// The withheld error, in the units of y.
pub fn Round.error(self) -> F64 {
  // Every row counts, and counts once.
  claim identical(result, (@errors.sum(miss => miss * miss) / F64(@errors.size)).sqrt())

  root_mean_square(@errors)
}
