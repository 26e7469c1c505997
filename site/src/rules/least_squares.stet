// Solves a least-squares problem. Equations are rotated one at a time into a triangle (a QR
// factorization by Givens rotations), which loses half as many digits as the normal equations
// would.
pub type Solver {
  // An equation for each unknown, whose multipliers are 0 before that unknown's. A page is slow to
  // make lists of numbers, so they're all in this one, an equation at a time.
  triangle: List<F64>,
  // What each of those equations should add up to.
  pub readonly targets: List<F64>,
}

pub fn Solver.new(unknowns: Size) -> Solver {
  Solver { triangle: List.filled(unknowns * unknowns, 0.0), targets: List.filled(unknowns, 0.0) }
}

// Asks for the unknowns, times these multipliers, to add up to `wanted`. This uses them up.
pub fn Solver.add(edit self, edit multipliers: List<F64>, wanted: F64) {
  size = @targets.size
  var target = wanted
  for equation in 0..size {
    if multipliers[equation] == 0.0 { continue }
    diagonal = @triangle[equation * size + equation]
    length = (diagonal * diagonal + multipliers[equation] * multipliers[equation]).sqrt()
    if length == 0.0 { continue }
    cosine = diagonal / length
    sine = multipliers[equation] / length

    for unknown in equation..size {
      at = equation * size + unknown
      above = @triangle[at]
      @triangle[at] = cosine * above + sine * multipliers[unknown]
      multipliers[unknown] = cosine * multipliers[unknown] - sine * above
    }

    target_above = @targets[equation]
    @targets[equation] = cosine * target_above + sine * target
    target = cosine * target - sine * target_above
  }
}

// One of the triangle's equations, which together stand in for all that were added.
pub fn Solver.multipliers(self, equation: Size) -> [F64] {
  @triangle[equation * @targets.size..][..@targets.size]
}

// Returns none if an unknown was in no equation, or if the arithmetic overflowed.
pub fn Solver.solve(self) -> List<F64>? {
  size = @targets.size
  var values = copy @targets
  for equation in reverse 0..size {
    for unknown in equation + 1..size {
      values[equation] -= @triangle[equation * size + unknown] * values[unknown]
    }

    values[equation] /= @triangle[equation * size + equation]
  }

  if values.all(value => value.is_finite()) { values } else { none }
}

test "the best line through (0, 1), (1, 2) and (2, 6) is 0.5 + 2.5x" {
  var solver = Solver(2)
  for (x, y) in [(0.0, 1.0), (1.0, 2.0), (2.0, 6.0)] {
    var multipliers: List<F64> = [1.0, x]
    solver.add(edit multipliers, y)
  }

  expect solver.solve()?.map(unknown => unknown.round_to(9)) == [0.5, 2.5]
}

expect Solver(2).solve() is none
