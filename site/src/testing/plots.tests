// Reads the plots as a person does, by the labels on their axes.
import test_tabs { BrowserTab, css }
import ../chart/scale { Scale }
import ../rules/curve { Point }
import ../rules/model { Model }
import ./numerals { number }
import ./textbook { predict }

fn axis(tab: BrowserTab, labels: Str, attribute: Str) -> Scale {
  texts = tab.texts(css(labels))
  ends = [texts[0], texts[texts.size - 1]]
  pixels = ends.map(label => number(tab.attribute(css(labels, text: label), attribute) else ""))
  Scale { low: number(ends[0]), high: number(ends[1]), start: pixels[0], end: pixels[1] }
}

pub fn x_axis(tab: BrowserTab) -> Scale { axis(tab, "#trend .x-axis text", "x") }

pub fn y_axis(tab: BrowserTab, plot: Str) -> Scale { axis(tab, "{plot} .y-axis text", "y") }

// The points that a path goes through, in the data's units.
pub fn drawn(tab: BrowserTab, plot: Str, path: Str) -> List<Point> {
  (across, up) = (x_axis(tab), y_axis(tab, plot))
  steps = (tab.attribute(css("{plot} {path}"), "d") else "").replace("L", "M").replace("h0", "")
  steps.split('M').list()[1..].map(step => {
    (x, y) = step.cut(' ')
    Point { x: across.value(number(x)), y: up.value(number(y else "")) }
  })
}

// The rows of the fold that's on show.
pub fn purple_points(tab: BrowserTab) -> List<Point> { drawn(tab, "#trend", ".withheld-dots") }

pub fn are_near(points: [Point], wanted: [Point], tolerance: F64) -> Bool {
  points.size == wanted.size and List.filled_by(points.size, i => i).all(i => {
    points[i].x.is_near(wanted[i].x, tolerance) and points[i].y.is_near(wanted[i].y, tolerance)
  })
}

// Whether a line on the main chart is the textbook's fit of this model to these points.
pub fn shows_fit(tab: BrowserTab, path: Str, points: [Point], model: Model) -> Bool {
  line = drawn(tab, "#trend", path)
  line.size > 1 and line.all(point => point.y.is_near(predict(points, model, point.x), 0.05))
}

pub fn knot_x(tab: BrowserTab, letter: Str) -> F64 {
  number(tab.attribute(css("[aria-label='Knot {letter}']"), "aria-valuenow") else "")
}
