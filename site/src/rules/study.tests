import random
import ../testing/samples { corners_at, scatter }
import ./curve { Point }
import ./model { Joint, Knot, Shape }
import ./split { deal }

fn noisy_rows(seed: Int, noise: F64, trend: fn(F64) -> F64) -> List<Row> {
  var rng = random.new(seed)
  deal(List.filled_by(60, x => Point { x: F64(x), y: trend(F64(x)) + noise * rng.normal() }), seed)
}

test "a real corner is useful" (seed: u16) {
  rows = noisy_rows(seed, 1.0, x => (x - 20.0).abs())
  expect Study(rows, corners_at([20.0])).scores[0].verdict == :useful
}

test "each knot is judged with the others left in place" {
  study = Study(noisy_rows(1, 0.0, x => (x - 20.0).abs()), corners_at([20.0, 26.0]))
  expect study.scores.map(score => score.verdict) == [:useful, :useless]
}

test "no knot helps an exact line" (seed: u16, shape: Shape, joint: Joint, slope: i8, level: i32) {
  rows = noisy_rows(seed, 0.0, x => F64(level) + F64(slope) * x / 7.0)
  study = Study(rows, Model { shape, knots: [Knot { id: 0, x: 21.5, joint }] })
  expect study.scores[0].verdict == :useless
}

test "a knot in pure noise is called useful in under one data set in twenty" {
  verdicts = List.filled_by(200, seed => {
    Study(noisy_rows(seed, 1.0, x => x), corners_at([30.0])).scores[0].verdict
  })

  expect verdicts.count(verdict => verdict == :useful) < 10
}

test "rows that share an x don't make a knot in pure noise look as if it helps" {
  verdicts = List.filled_by(100, seed => {
    var rng = random.new(seed)
    points = List.filled_by(200, i => Point { x: F64(i % 10), y: rng.normal() })
    Study(deal(points, 1), corners_at([5.0])).scores[0].verdict
  })

  // Luck alone lowers the withheld error about one time in five.
  expect verdicts.count(verdict => verdict != :useless) < 33
}

test "no knot helps an exact line whose xs are timestamps with fractions of a second" {
  points = List.filled_by(30, i => Point { x: 1.7e9 + F64(i) / 100.0, y: F64(i) })
  expect Study(deal(points, 1), corners_at([points[20].x])).scores[0].verdict == :useless
}

test "on exact data, only a true corner helps, wherever the xs start and however they step" (
  seed: u16,
  shape: Shape,
  ticks: u8,
) {
  (origin, tick) =
    each((0.0, 0.1), (2_460_000.5, 1e-5), (-1.7e9, 0.001), (1.7e15, 1.0), (1.7e18, 1e5))
  step = tick * (F64(ticks) + 1.0)
  points = List.filled_by(45, i => Point { x: origin + F64(i) * step, y: F64((i - 15).abs()) })
  study = Study(deal(points, seed), Model { ..corners_at([points[15].x, points[30].x]), shape })
  expect study.scores.map(score => score.verdict != :useless) == [true, false]
}

// The xs run from 0 to 39, and up to three more lie on either side, as far off as ten to the
// `most`.
fn xs_with_strays(edit rng: random.Rng, most: Int) -> List<F64> {
  var xs = List.filled_by(40, x => F64(x))
  for _ in 0..=rng.below(3) {
    xs.push(F64.from_decimal(2 * rng.below(2) - 1, 2 + rng.below(most - 1)))
  }

  rng.shuffle(edit xs)
  xs
}

test "a knot that exact data doesn't need changes nothing, however far off some xs are" (
  seed: u16,
  shape: Shape,
  joint: Joint,
  has_corner: Bool,
) {
  var rng = random.new(seed)
  (slope, power) = (rng.normal(), 1 + rng.below(shape.degree))
  points = xs_with_strays(edit rng, 9).map(x => Point {
    x,
    y: slope * x.powi(power) + if has_corner { (x - 28.0).abs() } else { 1.0 },
  })

  var knots: List<Knot> = [Knot { id: 0, x: F64(8 + rng.below(12)), joint }]
  if has_corner { knots.push(Knot { id: 1, x: 28.0 }) }
  study = Study(deal(points, seed), Model { shape, knots })
  needless = study.scores[0]
  expect needless.verdict == :useless and not needless.raises_error
  expect not needless.helps_fold.has(true)
}

test "slight noise isn't taken for rounding, even with far-off xs" (seed: u16, shape: Shape) {
  var rng = random.new(seed)
  points = xs_with_strays(edit rng, 5).map(x => Point { x, y: 2.0 * x + 0.01 * rng.normal() })
  study = Study(deal(points, seed), Model { ..corners_at([15.0]), shape })
  card = study.scores[0]
  gain = card.error_without - card.error_with
  if gain.abs() > 0.001 {
    expect (card.verdict != :useless, card.raises_error) == (gain > 0.0, gain < 0.0)
  }
}

test "whole xs are exact however large, so a slight bend in them still counts" {
  points = List.filled_by(45, i => Point { x: 1.7e15 + F64(i), y: F64(1000 * i + (i - 15).abs()) })
  expect Study(deal(points, 1), corners_at([points[15].x])).scores[0].verdict == :useful
}

test "the units never change a verdict, though ys that span under 1e-60 are refused" (seed: u16) {
  (x_unit, y_unit) = (each(1e-58, 1e58), each(1e-300, 1e-90, 1e-63, 1e-60, 1e58))
  rows = noisy_rows(seed, 1.0, x => (x - 30.0).abs() / 20.0)
  scaled = rows.map(row => Row {
    ..row,
    point: Point { x: row.point.x * x_unit, y: row.point.y * y_unit },
  })

  model = corners_at([29.5 * x_unit])
  if y_unit < 1e-60 {
    expect Study(scaled, model) fails :overflow
  } else {
    expect Study(scaled, model).scores[0].verdict
      == Study(rows, corners_at([29.5])).scores[0].verdict
  }
}

test "a refit keeps the split, and a refusal keeps everything" {
  rows = deal(scatter(3), 3)
  var study = Study(rows, corners_at([0.0]))
  study.refit(corners_at([0.3]))
  expect study.refit(corners_at([0.99])) fails :too_few_points(_, _)
  expect study == Study(rows, corners_at([0.3]))
}

// The fewest different xs that any piece is left with, while any fold is withheld.
fn fewest_xs(rows: [Row], knots: [F64]) -> Int {
  var fewest = rows.size
  for fold in 0..5 {
    var pieces = List.filled(knots.size + 1, List<F64>())
    for row in rows {
      edit xs = pieces[knots.count(knot => knot <= row.point.x)]
      if row.fold != fold and not xs.has(row.point.x) { xs.push(row.point.x) }
    }

    for xs in pieces { fewest = min(fewest, xs.size) }
  }

  fewest
}

// With only sixteen xs, rows often share one, and knots often land on a row or on each other.
test "a study is refused just when a plain count finds a piece short" (seed: u16) {
  (shape, needed) = each((Shape.straight, 2), (Shape.quadratic, 3), (Shape.cubic, 4))
  var rng = random.new(seed)
  for _ in 0..10 {
    points = List.filled_by(rng.below(60), _ => Point { x: F64(rng.below(16)), y: rng.normal() })
    rows = deal(points, seed)
    knots = List.filled_by(rng.below(4), _ => F64(rng.below(32)) / 2.0).sorted()
    model = Model { ..corners_at(knots), shape }
    if fewest_xs(rows, knots) >= needed {
      expect Study(rows, model) succeeds
    } else {
      expect Study(rows, model) fails :too_few_points(_, _)
    }
  }
}
