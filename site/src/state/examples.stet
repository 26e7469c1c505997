// The examples are made up, so their true bends are known and the verdicts can be checked.
import random
import ../rules/curve { Point }
import ../rules/model { Knot, Model }
import ../text/reading { Dataset }
import ./setup { Setup }

pub table Example | label: Str                   | x_name: Str        | y_name: Str    | noise: F64 {
  sign_ups        | "Sign-ups that stalled"      | "Week"             | "Sign-ups"     | 22.0
  energy          | "Energy use and the weather" | "Temperature (°C)" | "Energy (kWh)" | 2.5
  growth          | "A sunflower's growth"       | "Day"              | "Height (cm)"  | 6.0
  mirage          | "Bends that aren't there"    | "Month"            | "Orders"       | 14.0
}

table story(example: Example) -> Str {
  :sign_ups => "The true trend has one corner, at week 44. Any other bend is noise."
  :energy   => "The heating stops at 13 °C, and the cooling starts at 22 °C."
  :growth   => "The true trend is a smooth S, which is steepest on day 40. It has no corner."
  :mirage   => "The true trend is one straight line. Every bend that you see is noise."
}

pub fn Example.setup(self) -> Setup {
  var rng = random.new(1)
  var points = List<Point>()
  for i in 1..=100 {
    x = if self == :energy { (F64(i) * 0.4 - 6.0).round_to(1) } else { F64(i) }
    y = @truth(x) + @noise * rng.normal()
    points.push(Point { x, y: y.round_to(if y < 100.0 { 1 } else { 0 }) })
  }

  dataset = Frozen.of(Dataset { x_name: @x_name, y_name: @y_name, points })
  Setup { dataset, model: @first_guess(), story: story(self) }
}

fn Example.truth(self, x: F64) -> F64 {
  match self {
    :sign_ups if x < 44.0 => 200.0 + 1.5 * x + 0.15 * x * x
    :sign_ups => 556.4 - 6.5 * (x - 44.0) + 0.075 * (x - 44.0).powi(2)
    :energy => 14.0 + 1.6 * max(13.0 - x, 0.0) + 1.9 * max(x - 22.0, 0.0)
    :growth => 20.0 + 240.0 / (1.0 + ((40.0 - x) / 16.0).exp())
    :mirage => 150.0 + 0.5 * x
  }
}

// Each guess leaves something to find out.
fn Example.first_guess(self) -> Model {
  match self {
    :sign_ups => Model {
      shape: :quadratic,
      knots: [Knot { id: 0, x: 39.0 }, Knot { id: 1, x: 82.0, joint: :smooth }],
    }
    :energy => Model { shape: :straight, knots: [Knot { id: 0, x: 13.0 }] }
    :growth => Model { shape: :quadratic, knots: [Knot { id: 0, x: 65.0, joint: :smooth }] }
    :mirage => Model {
      shape: :straight,
      knots: List.filled_by(4, id => Knot { id, x: 20.0 * F64(id + 1) }),
    }
  }
}

test "in the examples, only the knots near a true bend start out useful" {
  useful = Example.all.map(example => {
    scores = example.setup().study().scores.filter(score => score.verdict == :useful)
    scores.map(score => score.knot.letter()).join("")
  })

  expect useful == ["A", "A", "A", ""]
}
