import random
import ../testing/samples { corners_at, noisy_valley, points_of, sharp_probe }
import ./curve { Point }
import ./hunt { Question, hunt_through }
import ./model { Joint, Knot, Model, Shape }
import ./probe { probe_for }
import ./round { cross_validate }
import ./score { Verdict }
import ./split { Row, deal }

fn luck_of(rows: [Row]) -> Luck {
  hunt_through(Question { rows, shuffle: 1, probe: sharp_probe })
}

test "the count is 4 or less just where the withheld error is under the level" {
  rows = deal(noisy_valley(), 1)
  luck = luck_of(rows)
  var counts = Set<Int>()
  for step in 300..=3700 {
    score = Study(rows, corners_at([F64(step) / 100.0])).scores[0]
    found = weigh(score, luck)
    expect (found.count <= 4) == (score.error_with < found.level)
    expect found.count
      == luck.gains.count(best => score.error_without * (1.0 - best) <= score.error_with)
    counts.add(found.count)
  }

  expect counts.has(4) and counts.has(5)
}

test "luck changes only Useful, and only at a count of 5 or more" (verdict: Verdict) {
  (count, is_lucky) = each((0, false), (4, false), (5, true), (99, true))
  score = Score { ..Study(deal(noisy_valley(), 1), corners_at([20.0])).scores[0], verdict }
  expect after_test(score, none) == score
  expect after_test(score, Finding { count, streak: 0.0, level: 1.0 })
    == Score { ..score, verdict: if is_lucky and verdict == :useful { :unclear } else { verdict } }
}

test "a result speaks only for its own knot, and only while it's up to date" {
  rows = deal(noisy_valley(), 1)
  model = corners_at([20.0]).placing(Knot { id: 1, x: 30.0 })
  luck = hunt_through(Question { rows, shuffle: 1, probe: probe_for(model.knots[1], model) })
  study = Study(rows, model)
  expect study.scores.map(score => finding_for(score, study, 1, [luck]) is none) == [true, false]
  moved = Study(rows, model.placing(Knot { id: 0, x: 21.0 }))
  expect finding_for(moved.scores[1], moved, 1, [luck]) is none
}

fn at_best_place(rows: [Row]) -> Score {
  best = sharp_probe.places(rows).min_by(x => cross_validate(rows, corners_at([x])).error())
  Study(rows, corners_at([best else panic("there's no place")])).scores[0]
}

test "a series that's the real one again matches it, whatever the units" {
  // Only four rows are off the line, so the coins often give them all back, or all mirrored.
  pairs = [(0.0, 1.0), (4.0, -1.0), (7.0, -1.0), (11.0, 1.0)]
  on_line = [1.0, 2.0, 3.0, 5.0, 6.0, 8.0, 9.0, 10.0].map(x => (x, 0.0))
  points = points_of(pairs + on_line[..])
  rows = deal(points, 1)
  (score, luck) = (at_best_place(rows), luck_of(rows))
  real = gain(score.error_with, score.error_without)
  expect luck.gains.count(best => best.is_near(real, 1e-12)) >= 5

  unit = each(0.1, 0.7, 1.0, 3.0, 1e20)
  scaled = deal(points.map(point => Point { ..point, y: (point.y + point.x / 3.0) * unit }), 1)
  expect weigh(at_best_place(scaled), luck_of(scaled)).count
    == luck.gains.count(best => best > real - 1e-6)
}

// Of some series of 60 rows, how many are useful at the best place, before the test and after it.
fn useful_among(draws: Int, carried: F64, spread: F64, turn: F64) -> (Int, Int) {
  var before = 0, after = 0
  for seed in 0..draws {
    var rng = random.new(seed), points = List<Point>(), noise = 0.0
    for x in 0..60 {
      noise = carried * noise + spread * rng.normal()
      points.push(Point { x: F64(x), y: 0.1 * F64(x) + turn * F64(max(x - 30, 0)) + noise })
    }

    rows = deal(points, 1)
    score = at_best_place(rows)
    if score.verdict != :useful { continue }
    before += 1
    if after_test(score, weigh(score, luck_of(rows))).verdict == :useful { after += 1 }
  }

  (before, after)
}

test "a best place in independent noise seldom stays useful" {
  set_time_limit(300s)
  expect useful_among(100, 0.0, 1.0, 0.0).1 <= 15
}

test "a best place in streaky noise seldom stays useful" {
  set_time_limit(300s)
  expect useful_among(100, 0.7, 0.71, 0.0).1 <= 18
}

test "a real bend nearly always stays useful" {
  set_time_limit(300s)
  expect useful_among(100, 0.0, 1.0, -0.2).1 >= 90
}

test "any accepted knot can be tested, with shared or far-off xs and in any units" (
  seed: u16,
  shape: Shape,
  joint: Joint,
) {
  set_time_limit(120s)
  var rng = random.new(seed)
  units = [1e-50, 1.0, 1e50]
  (x_unit, y_unit) = (units[rng.below(3)], units[rng.below(3)])
  var xs = List.filled_by(6 * (shape.degree + 1), _ => F64(rng.below(16)))
  if rng.chance(0.5) { xs.push(F64.from_decimal(1, 2 + rng.below(7))) }
  rows = deal(xs.map(x => Point { x: x * x_unit, y: F64(rng.below(3)) * y_unit }), 1)
  knot = Knot { id: 0, x: 7.5 * x_unit, joint }
  study = Study(rows, Model { shape, knots: [knot] }) catch _ { return }

  luck = hunt_through(Question { rows, shuffle: 1, probe: probe_for(knot, study.model) })
  found = finding_for(study.scores[0], study, 1, [luck]) else panic("there's no finding")
  expect luck.gains.all(best => best.is_finite() and best <= 1.0)
  expect 0.0 <= found.streak < 1.0 and found.level.is_finite() and found.level >= 0.0
}
