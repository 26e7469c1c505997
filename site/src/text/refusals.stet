import ../rules/fit { Refusal }
import ../rules/model { Stretch }
import ../rules/support { points_needed }
import ./numbers { exact }

pub fn explain(refusal: Refusal) -> Text {
  match refusal {
    :too_few_points(stretch, shape) =>
      "Too few points{place(stretch)}. A {shape.name} piece needs {points_needed(shape)} "
        + "with different x, even while a fold is withheld."
    :overflow => "These numbers are too extreme to fit. Try other units."
    :uneven =>
      "These numbers are too extreme to fit. The xs are too unevenly spread for such knots, so "
        + "try sharp ones, or straight pieces."
    :shared_letter => "Two knots have the same letter."
  }
}

fn place(stretch: Stretch) -> Text {
  match (stretch.from, stretch.to) {
    (some(from), some(to)) => " between {exact(from)} and {exact(to)}"
    (some(from), none) => " from {exact(from)} on"
    (none, some(to)) => " before {exact(to)}"
    (none, none) => ""
  }
}
