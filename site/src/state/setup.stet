import json { Json }
import ../rules/fit { Refusal }
import ../rules/model { Model }
import ../rules/split { Row, deal, in_use }
import ../rules/study { Study }
import ../text/reading { Dataset }

// All that's needed to work a study out again.
pub data Setup {
  dataset: Frozen<Dataset>,
  model: Model,
  // This seeds the split.
  shuffle: Int = 1,
  // For an example, this says how its data was made.
  story: Text = "",
  // The positions of the ignored rows among the dataset's points.
  ignored: Set<Int> = Set(),
}

pub Setup is Json

pub fn Setup.is_example(self) -> Bool { not @story.is_empty() }

// The ignored rows are dealt too, so that ignoring one moves no other to a new fold.
pub fn Setup.rows(self) -> List<Row> { deal(@dataset.points, @shuffle) }

pub fn Setup.study(self) -> Study fails Refusal { Study(in_use(@rows(), @ignored), @model) }

pub fn Setup.refusal(self) -> Refusal? {
  _ = @study() catch refused { return refused }
  none
}
