import json { Json }
import ../rules/fit { Refusal }
import ../rules/model { Model }
import ../rules/split { Row, deal, in_use, split_ignores_ys }
import ../rules/study { Study }
import ../text/reading { Dataset }

// All that's needed to work a study out again.
pub data Setup {
  dataset: Frozen<Dataset>,
  model: Model,
  // This seeds the split.
  shuffle: Int = 1,
  // For an example, this says how its data was made.
  story: Text = "",
  // The positions of the ignored rows among the dataset's points.
  ignored: Set<Int> = Set(),
}

pub Setup is Json

pub fn Setup.is_example(self) -> Bool { not @story.is_empty() }

// The part of a setup that the folds depend on.
pub data Split { dataset: Frozen<Dataset>, shuffle: Int }

pub fn Setup.split(self) -> Split { Split { dataset: @dataset, shuffle: @shuffle } }

// The ignored rows are dealt too, so that ignoring one moves no other to a new fold.
pub fn Split.rows(self) -> List<Row> { deal(@dataset.points, @shuffle) }

pub fn Setup.rows(self) -> List<Row> { @split().rows() }

pub fn Setup.study(self) -> Study fails Refusal { Study(in_use(@rows(), @ignored), @model) }

// Whatever ys the ignored rows have, the study is the same: its rows, lines, errors and verdicts.
pub proof fn ignored_ys_have_no_effect(setup: Setup, other: Setup) {
  spec (points, others) = (setup.dataset.points, other.dataset.points)

  require identical(other, Setup { ..setup, dataset: other.dataset })
  require identical(points.map(point => point.x), others.map(point => point.x))
  require every i, point in points { setup.ignored.has(i) or identical(point, others[i]) }

  claim identical(in_use(setup.rows(), setup.ignored), in_use(other.rows(), other.ignored))
  claim if setup.study() returns study and other.study() returns same { identical(same, study) }

  proof split_ignores_ys(points, others, setup.shuffle)
  prove every i in 0..points.size {
    setup.ignored.has(i) or identical(setup.rows()[i], other.rows()[i])
  }
}

pub data Reopened { setup: Setup, is_simplified: Bool }

// An earlier version may have saved a line that's now too extreme to fit. Its rows then open with
// straight pieces, and if need be without the knots.
pub fn Setup.reopened(self) -> Reopened? {
  claim if result is some(opened) {
    identical(opened.setup, Setup { ..self, model: opened.setup.model })
  }

  refused = @refusal() else return Reopened { setup: self, is_simplified: false }
  if refused is not (:overflow | :uneven) { return none }
  for model in [Model { ..@model, shape: :straight }, Model { shape: :straight }] {
    simpler = Setup { ..self, model }
    if simpler.refusal() is none { return Reopened { setup: simpler, is_simplified: true } }
  }

  none
}

pub fn Setup.refusal(self) -> Refusal? {
  _ = @study() catch refused { return refused }
  none
}
