import random
import ../rules/curve { Point }
import ../rules/model { Joint, Knot, Model, Shape }
import ../rules/rounding { rounding_in }
import ../rules/split { deal }

fn said_of(points: [Point], shape: Shape, knot: Knot) -> Text {
  study = Study(deal(points, 1), Model { shape, knots: [knot] })
  describe(study, study.scores[0], rounding_in(study.rows))
}

test "a sharp knot gets as few digits as will show its turn" (shape: Shape) {
  (turn, after) = each((0.001, "1.001"), (0.00012, "1.0001"), (-3e-7, "0.9999997"))
  points = List.filled_by(41, x => Point { x: F64(x), y: F64(x) + turn * F64(max(x - 20, 0)) })
  expect said_of(points, shape, Knot { id: 0, x: 20.0 }) == "The slope turns from 1 to {after}."
}

test "rounding is no turn, on an exact line or where the noise leaves the slope alone" (
  seed: u16,
  shape: Shape,
  joint: Joint,
  has_noise: Bool,
) {
  var rng = random.new(seed)
  (start, level) = ([0.0, 1980.0, 1.7e9][rng.below(3)], [0.0, 1e6][rng.below(2)])
  xs = List.filled_by(41, i => start + F64(i)) + if has_noise { [] } else { [start + 1e5] }

  // Each x has a row as far above the line as another is below it.
  points = xs.flat_map(x => {
    miss = if has_noise { rng.normal() } else { 0.0 }
    [miss, -miss].map(error => Point { x, y: level + (x - start) / 3.0 + error })
  })

  expect said_of(points, shape, Knot { id: 0, x: start + 20.5, joint })
    == "The slope here is 0.3333."
}
