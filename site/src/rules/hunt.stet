// Hunts through series that lack a knot's bend, to see how much that knot can gain by luck.
import ./fit { Refusal }
import ./probe { Probe, probe_for }
import ./recipe { Recipe }
import ./round { cross_validate }
import ./rounding { lie_on_line }
import ./split { Row }
import ./study { Study }

pub const series_count = 99

// All that a hunt depends on, which leaves out where its knot stands.
pub data Question { rows: List<Row>, shuffle: Int, probe: Probe }

// The data and the split are the study's, and so are the shape, the joint and every other knot.
pub spec fn Question.matches(self, study: Study, shuffle: Int) -> Bool {
  @rows == study.rows
    and @shuffle == shuffle
    and @probe.others.shape == study.model.shape
    and @probe.others.knots == study.model.knots.filter(knot => knot.id != @probe.id)
    and study.model.knot(@probe.id) is some(knot)
    and knot.joint == @probe.joint
}

pub fn Question.is_about(self, study: Study, shuffle: Int) -> Bool {
  claim result == @matches(study, shuffle)

  knot = study.model.knot(@probe.id) else return false
  @shuffle == shuffle and @probe == probe_for(knot, study.model) and @rows == study.rows
}

// The share by which a knot lowers the withheld error.
pub fn gain(error_with: F64, error_without: F64) -> F64 {
  if error_without > 0.0 { 1.0 - error_with / error_without } else { 0.0 }
}

fn best_gain(series: [Row], probe: Probe, places: [F64]) -> F64 fails Refusal {
  without = cross_validate(series, probe.others)
  if lie_on_line(series, without) { return 0.0 }

  var errors = List<F64>()
  for x in places {
    round = cross_validate(series, probe.model_at(x)) catch _ { continue }
    errors.push(round.error())
  }

  gain(errors.min() else fail :overflow, without.error())
}

// The gains are those of the question's own series, in order from the first.
spec fn come_from(gains: [F64], recipe: Recipe, question: Question) -> Bool {
  every number, found in gains {
    best_gain(
      recipe.series(question.shuffle, number),
      question.probe,
      question.probe.places(question.rows),
    ) returns best and identical(found, best)
  }
}

// A hunt goes a series at a time, so that it can show its progress.
pub type Hunt { question: Question, recipe: Recipe, places: List<F64>, gains: List<F64> }
  claim Recipe(@question.rows, @question.probe.others) returns recipe and identical(@recipe, recipe)
  claim identical(@places, @question.probe.places(@question.rows))
  claim come_from(@gains, @recipe, @question)

pub fn Hunt.new(take question: Question) -> Hunt fails Refusal {
  claim if succeeds { identical(result.question, question) }

  recipe = Recipe(question.rows, question.probe.others)
  places = question.probe.places(question.rows)
  Hunt { question, recipe, places, gains: [] }
}

pub fn Hunt.try_next(edit self) fails Refusal {
  @gains.push(best_gain(@recipe.series(@question.shuffle, @gains.size), @question.probe, @places))
}

// What a finished hunt found. Only this file can make one.
pub type Luck {
  pub readonly question: Question,
  pub readonly streak: F64,
  // The best gain in each series.
  pub readonly gains: List<F64>,
}
  // It comes from all 99 series, which were made for its question from the line without the knot.
  claim @gains.size == 99
  claim Recipe(@question.rows, @question.probe.others) returns recipe
    and identical(@streak, recipe.streak)
    and come_from(@gains, recipe, @question)

pub fn Hunt.result(self) -> Luck? {
  claim (result is none) == (@gains.size != 99)

  if @gains.size != series_count { return none }
  Luck { question: @question, streak: @recipe.streak, gains: @gains }
}
