import json
import random
import ../rules/curve { Point }
import ../rules/model { Shape }
import ../testing/samples { corners_at, dealt, scatter, with_stray }
import ../testing/textbook { predict, typical, withheld_errors }

fn setup_of(points: [Point], model: Model, shuffle: Int, ignored: [Int]) -> Setup {
  Setup { dataset: Frozen.of(Dataset { points }), model, shuffle, ignored: Set.of(ignored) }
}

// Up to eight of sixty positions, in no order.
fn some_positions(seed: Int) -> List<Int> {
  var rng = random.new(seed)
  List.filled_by(8, _ => rng.below(60))
}

test "the other rows keep their folds, and have the textbook's errors" (seed: u16, shape: Shape) {
  (points, ignored) = (scatter(seed), some_positions(seed))
  model = Model { ..corners_at([0.1]), shape }
  rows = dealt(points, shuffle: seed, ignored: ignored)
  study = setup_of(points, model, seed, ignored).study()
  expect study.rows == rows
  expect study.curve.at(0.5).is_near(predict(rows.map(row => row.point), model, 0.5), 1e-6)
  expect study.round.error().is_near(typical(withheld_errors(rows, model)), 1e-6)
}

test "an ignored row's y makes no difference to the study" (seed: u16) {
  y = each(0.0, 1e-300, -1e60)
  (points, ignored) = (scatter(seed), some_positions(seed))
  var changed = copy points
  for i in ignored { changed[i] = Point { x: points[i].x, y } }
  expect setup_of(changed, corners_at([0.1]), seed, ignored).study()
    == setup_of(points, corners_at([0.1]), seed, ignored).study()
}

test "an ignored row doesn't count toward the points that a piece needs" {
  expect setup_of(with_stray(), corners_at([37.0]), 1, []).refusal() is none
  expect setup_of(with_stray(), corners_at([37.0]), 1, [38, 39]).refusal()
    is some(:too_few_points(_, _))
}

test "a save keeps the ignored rows, and one from before there were any has none" {
  saved = `{"dataset":{"x_name":"x","y_name":"y","points":[{"x":0,"y":1},{"x":1,"y":3}]},`
    + `"model":{"shape":"straight","knots":[]},"shuffle":2,"story":""}`
  points: List<Point> = [Point { x: 0.0, y: 1.0 }, Point { x: 1.0, y: 3.0 }]
  expect json.decode<Setup>(saved) == setup_of(points, Model { shape: :straight }, 2, [])

  ticked = setup_of(with_stray(), corners_at([20.0]), 1, [30, 22])
  expect json.decode<Setup>(json.encode(ticked)) == ticked
}

test "a save that overflows even with straight pieces reopens without its knots" {
  points = List.filled_by(20, i => Point {
    x: if i < 10 { F64(i + 1) * 1e-60 } else { F64(i) * 1e58 },
    y: F64(i * i % 7) * 1e59,
  })

  saved = setup_of(points + [Point { x: -1e60, y: 0.0 }], corners_at([1e-58]), 1, [])
  expect saved.refusal() == :overflow
  simpler = Setup { ..saved, model: Model { shape: :straight } }
  expect saved.reopened() == Reopened { setup: simpler, is_simplified: true }
  expect simpler.reopened() == Reopened { setup: simpler, is_simplified: false }
}
