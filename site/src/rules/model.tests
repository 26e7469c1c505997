const two_knots = Model {
  shape: :cubic,
  knots: [Knot { id: 0, x: 2.0 }, Knot { id: 1, x: 5.0, joint: :smooth }],
}

test "a knot that passes another keeps its letter" {
  moved = two_knots.placing(Knot { id: 0, x: 7.0 })
  expect moved.knots.map(knot => "{knot.letter()} {knot.x.to_fixed(0)}") == ["B 5", "A 7"]
}

test "a removed knot's letter is used again, until all are taken" {
  expect two_knots.unused_id() == 2
  expect two_knots.without(0).unused_id() == 0

  var model = Model { shape: :straight }
  for id in 0..max_knots { model = model.placing(Knot { id, x: F64(id) }) }
  expect model.unused_id() is none
}

test "each x is in one piece, and one on a knot is in the piece to its right" {
  (x, piece) = each((-9.0, 0), (1.9, 0), (2.0, 1), (4.9, 1), (5.0, 2), (99.0, 2))
  for other in 0..3 { expect two_knots.stretch(other).holds(x) == (other == piece) }
}

test "straight pieces meet sharply, whatever the knot says" {
  smooth = two_knots.knots[1]
  expect two_knots.joint_at(smooth) == :smooth
  expect Model { ..two_knots, shape: :straight }.joint_at(smooth) == :sharp
}
