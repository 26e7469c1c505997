// Solves a least-squares problem. Equations are rotated one at a time into a triangle (a QR
// factorization by Givens rotations), which loses half as many digits as the normal equations
// would.
pub type Solver {
  // Row r of the triangle is the numbers from r × the count of unknowns. It's 0 before the
  // diagonal.
  triangle: List<F64>,
  pub readonly targets: List<F64>,
}

pub fn Solver.new(unknowns: Size) -> Solver {
  Solver { triangle: List.filled(unknowns * unknowns, 0.0), targets: List.filled(unknowns, 0.0) }
}

// Asks for the unknowns, multiplied by `weights`, to add up to `wanted`. This uses up the weights.
pub fn Solver.add(edit self, edit weights: List<F64>, wanted: F64) {
  size = @targets.size
  var target = wanted
  for row in 0..size {
    if weights[row] == 0.0 { continue }
    diagonal = @triangle[row * size + row]
    length = (diagonal * diagonal + weights[row] * weights[row]).sqrt()
    if length == 0.0 { continue }
    cosine = diagonal / length
    sine = weights[row] / length

    for column in row..size {
      at = row * size + column
      above = @triangle[at]
      @triangle[at] = cosine * above + sine * weights[column]
      weights[column] = cosine * weights[column] - sine * above
    }

    target_above = @targets[row]
    @targets[row] = cosine * target_above + sine * target
    target = cosine * target - sine * target_above
  }
}

// The triangle has an equation for each unknown, and together they stand in for all that were
// added.
pub fn Solver.weights(self, row: Size) -> [F64] {
  @triangle[row * @targets.size..][..@targets.size]
}

// Returns none if an unknown was in no equation, or if the arithmetic overflowed.
pub fn Solver.solve(self) -> List<F64>? {
  size = @targets.size
  var unknowns = copy @targets
  for row in reverse 0..size {
    for column in row + 1..size {
      unknowns[row] -= @triangle[row * size + column] * unknowns[column]
    }

    unknowns[row] /= @triangle[row * size + row]
  }

  if unknowns.all(unknown => unknown.is_finite()) { unknowns } else { none }
}

test "the best line through (0, 1), (1, 2) and (2, 6) is 0.5 + 2.5x" {
  var solver = Solver(2)
  for (x, y) in [(0.0, 1.0), (1.0, 2.0), (2.0, 6.0)] {
    var weights: List<F64> = [1.0, x]
    solver.add(edit weights, y)
  }

  expect solver.solve()?.map(unknown => unknown.round_to(9)) == [0.5, 2.5]
}

expect Solver(2).solve() is none
