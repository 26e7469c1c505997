import ./curve { Point }

fn score_of(with_knot: List<F64>, without: List<F64>) -> Score {
  rows = List.filled_by(5, fold => Row { point: Point { x: F64(fold), y: F64(fold) }, fold })
  rounds = [with_knot, without].map(errors => Round { curves: [], errors })
  judge(Knot { id: 0, x: 2.0 }, rows, rounds[0], rounds[1])
}

const twos: List<F64> = [2.0, -2.0, 2.0, -2.0, 2.0]

test "a knot is useful once its gain is over one standard error" {
  // The gains are 3, 3, 3, 3 and −3.84, whose mean is 1.632 and whose standard error is 1.368.
  clear = score_of([1.0, 1.0, 1.0, 1.0, 2.8], twos)
  expect clear.verdict == :useful
  expect clear.helps_fold == [true, true, true, true, false]

  // Here the last is −4.84, so the mean is 1.432 and the standard error is 1.568.
  expect score_of([1.0, 1.0, 1.0, 1.0, F64(8.84).sqrt()], twos).verdict == :unclear
}

test "a tie, a rise and a gain that's only rounding earn nothing" {
  expect score_of([2.0, 2.0, 2.0, 2.0, each(2.0, 2.1)], twos).verdict == :useless
  expect score_of(List.filled(5, 1e-16), List.filled(5, 9e-16)).verdict == :useless
}

test "a change of a hundred-millionth of the ys' range isn't taken for rounding" {
  (lower, higher) = (List.filled(5, 1e-8), List.filled(5, 5e-8))
  expect score_of(lower, higher).verdict == :useful
  expect score_of(higher, lower).raises_error
}
