import json { Json }
import ../rules/fit { Refusal }
import ../rules/model { Model }
import ../rules/split { deal }
import ../rules/study { Study }
import ../text/reading { Dataset }

// All that's needed to work a study out again.
pub data Setup {
  dataset: Frozen<Dataset>,
  model: Model,
  // This seeds the split.
  shuffle: Int = 1,
  // For an example, this says how its data was made.
  story: Text = "",
}

pub Setup is Json

pub fn Setup.is_example(self) -> Bool { not @story.is_empty() }

pub fn Setup.study(self) -> Study fails Refusal { Study(deal(@dataset.points, @shuffle), @model) }

pub fn Setup.refusal(self) -> Refusal? {
  _ = @study() catch refused { return refused }
  none
}
