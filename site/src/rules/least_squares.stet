// Solves a least-squares problem in which each equation involves only a few neighboring unknowns.
// Equations are rotated one at a time into a triangular band (a QR factorization by Givens
// rotations), which loses half as many digits as the normal equations would.
pub type Solver {
  band: Size,
  // Row r of the triangle is the `band` numbers from r × band, starting with its diagonal.
  triangle: List<F64>,
  targets: List<F64>,
}

pub fn Solver.new(unknowns: Size, band: Size) -> Solver {
  Solver { band, triangle: List.filled(unknowns * band, 0.0), targets: List.filled(unknowns, 0.0) }
}

// Asks for the unknowns from `first` on, multiplied by `weights`, to add up to `wanted`. This uses
// up the weights. Equations have to come in order of `first`, or they'd spill out of the band.
pub fn Solver.add(edit self, first: Size, edit weights: List<F64>, wanted: F64) {
  var target = wanted
  for column in 0..@band {
    if weights[column] == 0.0 { continue }
    row = first + column
    diagonal = @triangle[row * @band]
    length = (diagonal * diagonal + weights[column] * weights[column]).sqrt()
    if length == 0.0 { continue }
    cosine = diagonal / length
    sine = weights[column] / length

    for later in column..@band {
      at = row * @band + later - column
      above = @triangle[at]
      @triangle[at] = cosine * above + sine * weights[later]
      weights[later] = cosine * weights[later] - sine * above
    }

    target_above = @targets[row]
    @targets[row] = cosine * target_above + sine * target
    target = cosine * target - sine * target_above
  }
}

// Returns none if an unknown was in no equation, or if the arithmetic overflowed.
pub fn Solver.solve(self) -> List<F64>? {
  var unknowns = copy @targets
  for row in reverse 0..unknowns.size {
    for offset in 1..min(@band, unknowns.size - row) {
      unknowns[row] -= @triangle[row * @band + offset] * unknowns[row + offset]
    }

    unknowns[row] /= @triangle[row * @band]
  }

  if unknowns.all(unknown => unknown.is_finite()) { unknowns } else { none }
}

test "the best line through (0, 1), (1, 2) and (2, 6) is 0.5 + 2.5x" {
  var solver = Solver(2, 2)
  for (x, y) in [(0.0, 1.0), (1.0, 2.0), (2.0, 6.0)] {
    var weights: List<F64> = [1.0, x]
    solver.add(0, edit weights, y)
  }

  expect solver.solve()?.map(unknown => unknown.round_to(9)) == [0.5, 2.5]
}

expect Solver(2, 2).solve() is none
