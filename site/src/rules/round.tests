import ../testing/samples { points_of, scatter }
import ../testing/textbook { withheld_errors }
import ./model { Joint, Knot, Shape }
import ./split { deal }

test "each error is from a textbook fit to the other folds" (
  seed: u16,
  shape: Shape,
  joint: Joint,
) {
  rows = deal(scatter(seed), seed)
  model = Model { shape, knots: [Knot { id: 0, x: 0.1, joint }] }
  round = cross_validate(rows, model)
  for i, error in withheld_errors(rows, model) { expect round.errors[i].is_near(error, 1e-6) }
}

test "a row's own y has no effect on its prediction" (seed: u16, shape: Shape, pick: u8) {
  var rows = deal(scatter(seed), seed)
  i = Int(pick) % rows.size
  before = cross_validate(rows, Model { shape })
  rows[i].point.y += 1000.0
  after = cross_validate(rows, Model { shape })
  expect (after.errors[i] - before.errors[i]).is_near(1000.0, 1e-9)

  // It does move the other four fits, so it's withheld from just one.
  for fold in 0..5 {
    expect (after.curves[fold] == before.curves[fold]) == (fold == rows[i].fold)
  }
}

test "with three points, each is predicted by the line through the other two" {
  rows = deal(points_of([(0.0, 0.0), (1.0, 1.0), (2.0, 4.0)]), 1)
  round = cross_validate(rows, Model { shape: :straight })
  expect round.errors.map(error => error.round_to(9)) == [2.0, -1.0, 2.0]
  expect round.error().is_near(F64(3).sqrt(), 1e-9)
}

test "a round is refused if withholding a fold leaves a piece too few points" {
  rows = deal(points_of([(0.0, 0.0), (1.0, 1.0), (2.0, 4.0)]), 1)
  expect cross_validate(rows, Model { shape: :quadratic }) fails :too_few_points(_, _)
}
