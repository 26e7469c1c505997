import random
import ../testing/samples { sharp_probe }
import ./curve { Point }
import ./model { Shape }
import ./split { deal }
import ./study { Study }

fn is_accepted(rows: [Row], model: Model) -> Bool {
  _ = Study(rows, model) catch _ { return false }
  true
}

// With only thirty xs, rows often share one, and the other knots are often on a row.
test "the places are just the rows' xs where a study would accept the knot" (
  seed: u16,
  shape: Shape,
  joint: Joint,
) {
  var rng = random.new(seed)
  points = List.filled_by(rng.below(70), _ => Point { x: F64(rng.below(30)), y: rng.normal() })
  rows = deal(points, seed)
  var others = Model { shape }
  for id in 1..=rng.below(4) {
    more = others.placing(Knot { id, x: F64(rng.below(60)) / 2.0 })
    if is_accepted(rows, more) { others = more }
  }

  probe = Probe { id: 0, joint, others }
  xs = List.filled_by(30, x => F64(x)).filter(x => points.any(point => point.x == x))
  expect probe.places(rows) == xs.filter(x => is_accepted(rows, probe.model_at(x)))
}

test "of more than forty places, forty are taken evenly, with the first and the last" {
  room = each(39, 40, 41, 79, 100, 24_997)

  // Each x is in two folds or more, so a straight piece has room with any two of them.
  rows =
    List.filled_by(2 * (room + 3), i => Row { point: Point { x: F64(i / 2), y: 0.0 }, fold: i % 5 })

  places = sharp_probe.places(rows)
  expect places.size == min(room, 40)
  step = F64(room - 1) / F64(places.size - 1)
  for i, x in places { expect x == (2.0 + F64(i) * step).round() }
}
