import ../testing/samples { scatter, sharp_probe }
import ../testing/textbook { typical, withheld_errors }
import ./curve { Point }
import ./model { Joint, Knot, Model, Shape }
import ./split { deal }

pub fn hunt_through(question: Question) -> Luck {
  var hunt = Hunt(question)
  for _ in 0..99 { hunt.try_next() }
  hunt.result() else panic("the hunt isn't over")
}

test "each gain is the textbook's best in its own series, with this joint and the other knots" {
  (shape, joint) =
    each((Shape.straight, Joint.sharp), (Shape.quadratic, Joint.sharp), (Shape.cubic, Joint.smooth))
  rows = deal(scatter(1)[..30], 3)
  others = Model { shape, knots: [Knot { id: 0, x: 0.3 }] }
  probe = Probe { id: 1, joint, others }
  luck = hunt_through(Question { rows, shuffle: 3, probe })
  recipe = Recipe(rows, others)
  expect luck.gains.size == 99 and luck.streak == recipe.streak

  for number in [0, 1, 50, 98] {
    series = recipe.series(3, number)
    without = typical(withheld_errors(series, others))
    gains = probe.places(rows).map(x => {
      model = Model { shape, knots: others.knots + [Knot { id: 1, x, joint }] }
      (without - typical(withheld_errors(series, model))) / without
    })

    expect luck.gains[number].is_near(gains.max() else panic("there's no place"), 1e-5)
  }
}

test "a hunt has no result until its last series" {
  var hunt = Hunt(Question { rows: deal(scatter(1)[..12], 1), shuffle: 1, probe: sharp_probe })
  for _ in 0..99 {
    expect hunt.result() is none
    hunt.try_next()
  }

  expect hunt.result() is not none
}

test "a gain may be negative, and a series that lies on the line gains nothing" {
  line = List.filled_by(20, x => Point { x: F64(x), y: 0.1 * F64(x) + 0.7 })
  expect best_gain(deal(line, 1), sharp_probe, [5.0, 10.0]) == 0.0
  zigzag = line.map(point => Point { ..point, y: point.x.floor_mod(2.0) })
  expect best_gain(deal(zigzag, 1), sharp_probe, [5.0, 10.0]) < 0.0
}

test "a question is about a study until something other than its knot's place changes" {
  (a, b) = (Knot { id: 0, x: -0.3 }, Knot { id: 1, x: 0.3 })
  (rows, model) = (deal(scatter(1), 1), Model { shape: :quadratic, knots: [a, b] })
  question = Question { rows, shuffle: 1, probe: probe_for(a, model) }
  for x in [-0.3, 0.0, 0.6] {
    expect question.is_about(Study(rows, model.placing(Knot { ..a, x })), 1)
  }

  for changed in [
    Model { ..model, shape: :cubic },
    model.placing(Knot { ..a, joint: :smooth }),
    model.placing(Knot { ..b, joint: :smooth }),
    model.placing(Knot { ..b, x: 0.31 }),
    model.placing(Knot { id: 2, x: 0.0 }),
    model.without(0),
    model.without(1),
  ] {
    expect not question.is_about(Study(rows, changed), 1)
  }

  var edited = copy rows
  edited[59].point.y += 0.001
  expect not question.is_about(Study(edited, model), 1)
  expect not question.is_about(Study(rows, model), 2)
}
