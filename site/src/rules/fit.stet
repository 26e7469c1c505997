import ./basis { PieceBasis }
import ./curve { Curve, Piece, Point }
import ./least_squares { Solver }
import ./model { Model, Shape, Stretch }
import ./polynomial { Polynomial }
import ./support { determines, is_short, points_put_knots_in_order, thin_piece }

pub type Refusal = too_few_points(stretch: Stretch, shape: Shape) | overflow | shared_letter

// Finds the line with the least squared error, among those that the model allows.
pub fn fit(points: [Point], model: Model) -> Curve fails Refusal {
  claim if succeeds { determines(points, model) and result.follows(model) }
  claim if succeeds {
    every point in points { not point.x.is_nan() }
  }

  claim if fails :too_few_points(_, _) { not determines(points, model) }
  claim if fails :too_few_points(stretch, shape) {
    shape == model.shape and is_short(stretch, points, model)
  }

  if thin_piece(points, model) is some(stretch) { fail :too_few_points(stretch, model.shape) }
  proof points_put_knots_in_order(points, model)

  // Such a point would be in no piece, and so be left out without a word.
  if points.any(point => point.x.is_nan()) { fail :overflow }
  best_curve(points, model) else fail :overflow
}

fn best_curve(points: [Point], model: Model) -> Curve? {
  claim if result is some(curve) and model.is_in_order() { curve.follows(model) }

  xs = points.map(point => point.x)
  bases = basis.for_pieces(model, try xs.min(), try xs.max())
  band = model.shape.degree + 1

  // Measuring from one of the ys keeps small changes in large numbers from being rounded away.
  level = points[0].y
  var solver = Solver((try bases.last()).first + band, band)
  var weights = List.filled(band, 0.0)
  for index, piece in bases {
    stretch = model.stretch(index)
    for point in points {
      if not stretch.holds(point.x) { continue }
      t = (point.x - piece.start) / (piece.end - piece.start)
      for i, spline in piece.splines { weights[i] = spline.at(t) }
      solver.add(piece.first, edit weights, point.y - level)
    }
  }

  heights = try solver.solve()
  Curve { pieces: bases.map(piece => weighted_sum(piece, heights, level)) }
}

fn weighted_sum(piece: PieceBasis, heights: [F64], level: F64) -> Piece {
  claim identical(result.start, piece.start) and identical(result.end, piece.end)

  var polynomial = Polynomial {}
  for i, spline in piece.splines { polynomial.add(spline, heights[piece.first + i]) }
  polynomial.coefficients[0] += level
  Piece { start: piece.start, end: piece.end, polynomial }
}
