import ./curve { Curve }
import ./fit { Refusal, fit }
import ./model { Model, lies_in_one_piece, takes_away_one_knot }
import ./round { Round, cross_validate, is_fair }
import ./score { Score, can_score, judge, reports }
import ./split { Row, fold_count, kept }
import ./support { determines }

// A model that has been fitted to some rows and scored on them. Everything that the page shows
// comes from one of these, and only this file can make or change one.
pub type Study {
  pub readonly rows: List<Row>,
  pub readonly model: Model,
  // The line that's fitted to all the rows.
  pub readonly curve: Curve,
  pub readonly round: Round,
  // One for each knot, from left to right.
  pub readonly scores: List<Score>,
}
  // The line that's drawn, and written as a formula, is this model's fit to these rows.
  claim fit(@rows.map(row => row.point), @model) returns curve and identical(@curve, curve)
  // Every row is withheld exactly once.
  claim is_fair(@round, @rows, @model)
  // The knots run from left to right, and each row is in exactly one piece.
  claim @model.is_in_order()
  claim every row in @rows { @model.has_in_one_piece(row.point.x) }
  // That piece is the one that predicts it, since every line changes pieces at those knots.
  claim @curve.follows(@model) and every line in @round.curves { line.follows(@model) }
  // Every piece has enough points, whichever fold is withheld.
  claim every fold in 0..fold_count { determines(kept(@rows, fold), @model) }
  // A knot's card has this study's withheld errors with it and without it. It's called useful, or
  // too close to call, only if taking it away would raise that error.
  claim @scores.size == @model.knots.size
  claim every i, score in @scores {
    identical(score.knot, @model.knots[i]) and is_honest(score, @rows, @model, @round)
  }
  // "Without it" is without that knot alone, so it gets no credit for another's bend.
  claim every i, knot in @model.knots {
    identical(@model.without(knot.id).knots, @model.knots.without(i))
  }

spec fn is_honest(score: Score, rows: [Row], model: Model, round: Round) -> Bool {
  cross_validate(rows, model.without(score.knot.id)) returns without
    and reports(score, rows, round, without)
    and (score.verdict == :useless or round.error() < without.error())
}

pub fn Study.new(take rows: List<Row>, take model: Model) -> Study fails Refusal {
  claim if succeeds {
    identical(result.rows, rows) and identical(result.model, model)
  }

  // Only a damaged save can bring this.
  if not model.has_distinct_ids() { fail :shared_letter }
  prove every i, knot in model.knots {
    identical(model.without(knot.id).knots, model.knots.without(i))
  } by {
    takes_away_one_knot(model, i)
  }

  curve = fit(rows.map(row => row.point), model)
  prove every i, row in rows { model.has_in_one_piece(row.point.x) } by {
    prove identical(rows.map(it => it.point)[i], row.point)
    lies_in_one_piece(row.point.x, model)
  }

  if not can_score(rows) { fail :overflow }
  round = cross_validate(rows, model)
  var scores = List<Score>()
  for knot in model.knots {
    scores.push(judge(knot, rows, round, cross_validate(rows, model.without(knot.id))))
  }

  Study { rows, model, curve, round, scores }
}

pub fn Study.refit(edit self, model: Model) fails Refusal {
  // The split stays fixed, whatever is done to the knots.
  claim identical(@rows, old @rows)
  claim if succeeds { identical(@model, model) } else { identical(self, old self) }

  self = Study(copy @rows, model)
}

// How far each row is above the line that's fitted to them all.
pub fn Study.residuals(self) -> List<F64> { @rows.map(row => row.point.y - @curve.at(row.point.x)) }
