// The rule that each piece needs enough points of its own to determine it.
import ./curve { Point }
import ./model { Model, Shape, Stretch }

// Two points determine a line, three a quadratic and four a cubic, if their xs all differ.
pub fn points_needed(shape: Shape) -> Size {
  claim result == match shape {
    :straight => 2
    :quadratic => 3
    :cubic => 4
  }

  shape.degree + 1
}

// A point counts if it's in the stretch, and no earlier point there has its x.
spec fn counts(points: [Point], i: Int, stretch: Stretch) -> Bool {
  0 <= i < points.size and stretch.holds(points[i].x) and every j in 0..i {
    not (stretch.holds(points[j].x) and points[j].x == points[i].x)
  }
}

pub spec fn different_xs(points: [Point], stretch: Stretch) -> Int {
  range_list(0, points.size).count(i => counts(points, i, stretch))
}

pub spec fn determines(points: [Point], model: Model) -> Bool {
  every piece in 0..=model.knots.size {
    different_xs(points, model.stretch(piece)) >= points_needed(model.shape)
  }
}

// The stretch is one of the model's pieces, and has too few points.
pub spec fn is_short(stretch: Stretch, points: [Point], model: Model) -> Bool {
  different_xs(points, stretch) < points_needed(model.shape)
    and any piece in 0..=model.knots.size { identical(stretch, model.stretch(piece)) }
}

fn has_enough(points: [Point], stretch: Stretch, needed: Size) -> Bool {
  claim result == (different_xs(points, stretch) >= needed)

  var seen = List<F64>()
  for i, point in points {
    invariant seen.size == min(needed, range_list(0, i).count(j => counts(points, j, stretch)))
    invariant every x in seen {
      any j in 0..i { stretch.holds(x) and identical(points[j].x, x) }
    }

    invariant seen.size == needed or every j in 0..i {
      if stretch.holds(points[j].x) and not points[j].x.is_nan() {
        any x in seen { x == points[j].x }
      }
    }

    if seen.size < needed and stretch.holds(point.x) and not seen.any(x => x == point.x) {
      seen.push(point.x)
    }
  }

  seen.size >= needed
}

// The leftmost piece that the points don't determine.
pub fn thin_piece(points: [Point], model: Model) -> Stretch? {
  claim (result is none) == determines(points, model)
  claim if result is some(stretch) { is_short(stretch, points, model) }

  for piece in 0..=model.knots.size {
    stretch = model.stretch(piece)
    if not has_enough(points, stretch, points_needed(model.shape)) { return stretch }
  }

  none
}

// Nothing checks the knots' order. It follows from there being a point between each two.
pub proof fn points_put_knots_in_order(points: [Point], model: Model) {
  require determines(points, model)
  claim model.is_in_order()

  prove every piece, knot in model.knots { not knot.x.is_nan() } by {
    count_range(range_list(0, points.size), i => counts(points, i, model.stretch(piece)))
  }

  prove every piece in 1..model.knots.size { model.knots[piece - 1].x < model.knots[piece].x }
}
