import random
import ../testing/samples { corners_at, points_of, scatter }
import ../testing/textbook { predict }
import ../testing/uneven { closeness, draw_uneven, true_fit }
import ./model { Joint, Knot }

test "the fit matches the textbook's" (seed: u16, shape: Shape, left: Joint, right: Joint?) {
  var model = Model { shape, knots: [Knot { id: 0, x: -0.3, joint: left }] }
  if right is some(joint) { model = model.placing(Knot { id: 1, x: 0.45, joint }) }
  points = scatter(seed)
  curve = fit(points, model)
  for x in [-1.1, -0.7, -0.3, 0.0, 0.44, 0.46, 0.9, 1.1] {
    expect curve.at(x).is_near(predict(points, model, x), 1e-6)
  }
}

test "timestamps and huge ys lose nothing that matters" (seed: u16, shape: Shape, joint: Joint) {
  points = scatter(seed)
  near = fit(points, Model { shape, knots: [Knot { id: 0, x: 0.0, joint }] })
  moved = points.map(point => Point { x: 1.7e12 + point.x * 1e6, y: 1e9 + point.y })
  far = fit(moved, Model { shape, knots: [Knot { id: 0, x: 1.7e12, joint }] })
  for i, point in points {
    expect (far.at(moved[i].x) - 1e9).is_near(near.at(point.x), 1e-5)
  }
}

test "two points on each side are just enough for straight pieces" {
  curve = fit(points_of([(0.0, 4.0), (1.0, 2.0), (2.0, 0.0), (3.0, 5.0)]), corners_at([2.0]))
  expect [0.5, 2.0, 4.0].map(x => curve.at(x).round_to(9)) == [3.0, 0.0, 10.0]
}

test "points that share an x count once" {
  points = points_of([(0.0, 4.0), (1.0, 2.0), (3.0, 0.0), (3.0, 5.0), (3.0, 6.0)])
  expect fit(points, corners_at([2.0])) fails :too_few_points(
    Stretch { from: some(_), to: none },
    _,
  )
}

test "no points, knots on top of each other and knots out of order are all refused" {
  expect fit([], Model { shape: :straight }) fails :too_few_points(_, _)
  expect fit(scatter(1), corners_at([0.2, each(0.2, -0.2, 7.0)])) fails :too_few_points(_, _)
}

test "a knot or an x that isn't a number is refused" {
  nowhere = F64.nan()
  model = corners_at([0.0])
  expect fit(scatter(1), model.placing(Knot { id: 0, x: nowhere })) fails :too_few_points(_, _)
  expect fit(scatter(1) + [Point { x: nowhere, y: 1.0 }], model) fails :overflow
}

// No two of the xs may be less than 1 apart.
fn expect_true_or_extreme(points: [Point], model: Model) {
  curve = fit(points, model) catch refusal {
    xs = points.map(point => point.x).sorted()
    expect refusal == :uneven and xs[xs.size - 1] - xs[0] > 1e6
    expect model.knots.any(knot => model.joint_at(knot) == :smooth)
    return
  }

  wanted = true_fit(points, model)
  for i, point in points {
    expect curve.at(point.x).is_near(wanted[i], closeness(points, wanted))
  }
}

// Each fold's line is proved to come from `fit` too.
test "however the xs are spread, a line is close to the true one, or is refused as extreme" (
  seed: u16,
  shape: Shape,
) {
  var rng = random.new(seed)
  for most in [3, 6, 9, 15, 30] {
    (points, model) = draw_uneven(edit rng, most, shape)
    expect_true_or_extreme(points, model)
  }
}

// This is where joining the pieces loses most.
test "a smooth knot between two bursts of rows is fitted closely, or refused" (
  seed: u16,
  joint: Joint,
) {
  far = each(999_000.0, 4e6, 1e8, 1e12)
  var rng = random.new(seed)
  xs = List.filled_by(4 + rng.below(2), i => F64(i)) + List.filled_by(10, i => far + F64(i))
  knots: List<Knot> = [
    Knot { id: 0, x: far / 2.0, joint: :smooth },
    Knot { id: 1, x: far + F64(4 + rng.below(3)), joint },
  ]

  points = xs.map(x => Point { x, y: rng.normal() })
  expect_true_or_extreme(points, Model { shape: :cubic, knots })
}

test "twelve smooth knots with just enough points are fitted closely" (seed: u16) {
  var rng = random.new(seed)
  points = List.filled_by(52, i => Point { x: F64(10 * i), y: rng.normal() })
  knots =
    List.filled_by(12, id => Knot { id, x: F64(40 * (id + 1) - rng.below(10)), joint: :smooth })
  expect_true_or_extreme(points, Model { shape: :cubic, knots })
}
