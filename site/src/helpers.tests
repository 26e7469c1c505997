// These read the charts as a person does, by the labels on their axes.
import csv
import test_tabs { BrowserTab, css, open_tab, wait }
import ./chart/scale { Scale }
import ./rules/curve { Point }
import ./rules/model { Knot, Model }
import ./rules/reference { predict }
import ./rules/split { deal }

pub fn number(text: Str) -> F64 {
  text.replace("−", "-").replace(",", "").to_float() else panic("that isn't a number")
}

fn axis(tab: BrowserTab, labels: Str, attribute: Str) -> Scale {
  texts = tab.texts(css(labels))
  ends = [texts[0], texts[texts.size - 1]]
  pixels = ends.map(label => number(tab.attribute(css(labels, text: label), attribute) else ""))
  Scale { low: number(ends[0]), high: number(ends[1]), start: pixels[0], end: pixels[1] }
}

pub fn x_axis(tab: BrowserTab) -> Scale { axis(tab, "#trend .x-axis text", "x") }

pub fn y_axis(tab: BrowserTab, plot: Str) -> Scale { axis(tab, "{plot} .y-axis text", "y") }

// The points that a path goes through, in the data's units.
pub fn drawn(tab: BrowserTab, plot: Str, path: Str) -> List<Point> {
  (across, up) = (x_axis(tab), y_axis(tab, plot))
  steps = (tab.attribute(css("{plot} {path}"), "d") else "").replace("L", "M").replace("h0", "")
  steps.split('M').list()[1..].map(step => {
    (x, y) = step.cut(' ')
    Point { x: across.value(number(x)), y: up.value(number(y else "")) }
  })
}

pub fn are_near(points: [Point], wanted: [Point], tolerance: F64) -> Bool {
  points.size == wanted.size and List.filled_by(points.size, i => i).all(i => {
    points[i].x.is_near(wanted[i].x, tolerance) and points[i].y.is_near(wanted[i].y, tolerance)
  })
}

// From x = 0 to 40, this falls by 2 until x = 20 and then rises by 1, with no noise.
pub fn valley() -> List<Point> {
  List.filled_by(41, x => Point { x: F64(x), y: F64(if x < 20 { 50 - 2 * x } else { x - 10 }) })
}

pub fn noisy_valley() -> List<Point> {
  valley()
    .map(point => Point { ..point, y: point.y + (point.x * point.x * 7.0).floor_mod(11.0) - 4.0 })
}

// Row 23, at x = 22, has a bad reading.
pub fn with_stray(y: F64 = 120.0) -> List<Point> {
  noisy_valley().map(point => Point { ..point, y: if point.x == 22.0 { y } else { point.y } })
}

// The xs run from 0 to 39, and then there's one at 100,000.
pub fn with_far_off_x(trend: fn(F64) -> F64) -> List<Point> {
  (List.filled_by(40, x => F64(x)) + [1e5]).map(x => Point { x, y: trend(x) })
}

// The noisy valley, read at timestamps that are `step` apart, after a row whose timestamp is
// missing.
pub fn with_missing_timestamp(step: F64) -> List<Point> {
  [Point { x: 0.0, y: 30.0 }]
    + noisy_valley().map(point => Point { x: 1.7e9 + point.x * step, y: point.y })
}

// The noisy valley from 1980 on, with 19900 typed for 1990.
pub fn with_mistyped_year() -> List<Point> {
  noisy_valley().map(point => Point {
    x: if point.x == 10.0 { 19_900.0 } else { 1980.0 + point.x },
    y: point.y,
  })
}

// A clock that's read every hour, and drifts one way and then the other.
pub fn drifting_clock() -> List<Point> {
  noisy_valley().map(point => Point { x: 3600.0 * point.x, y: 3600.0 * point.x + point.y / 100.0 })
}

pub fn open_with(points: [Point]) -> BrowserTab {
  tab = open_tab("/")
  tab.paste(css("h1"), points.map(point => "{point.x}\t{point.y}").join("\n"))
  tab.click("Use this data")
  tab
}

pub fn point_at_x(tab: BrowserTab, x: F64) {
  tab.point_at(css("#trend"), x_axis(tab).pixel(x), 150.0)
}

pub fn add_knot(tab: BrowserTab, x: F64) {
  point_at_x(tab, x)
  tab.pointer_down()
  tab.pointer_up()
}

// Drags a knot, and doesn't let go.
pub fn hold(tab: BrowserTab, from: F64, to: F64) {
  point_at_x(tab, from)
  tab.pointer_down()
  point_at_x(tab, to)
}

pub fn knot_x(tab: BrowserTab, letter: Str) -> F64 {
  number(tab.attribute(css("[aria-label='Knot {letter}']"), "aria-valuenow") else "")
}

// Whether a line on the main chart is the textbook's fit of this model to these points.
pub fn shows_fit(tab: BrowserTab, path: Str, points: [Point], model: Model) -> Bool {
  line = drawn(tab, "#trend", path)
  line.size > 1 and line.all(point => point.y.is_near(predict(points, model, point.x), 0.05))
}

pub fn corner_at(x: F64) -> Model { Model { shape: :straight, knots: [Knot { id: 0, x }] } }

// The textbook's withheld error for each row that isn't ignored, on the split that the page starts
// with.
pub fn withheld_errors(
  points: [Point],
  model: Model,
  shuffle: Int = 1,
  ignored: [Int] = [],
) -> List<F64> {
  dealt = deal(points, shuffle)
  rows = List.filled_by(dealt.size, i => i).filter(i => not ignored.has(i)).map(i => dealt[i])
  rows.map(row => {
    others = rows.filter(other => other.fold != row.fold).map(other => other.point)
    row.point.y - predict(others, model, row.point.x)
  })
}

pub fn fitting_errors(points: [Point], model: Model) -> List<F64> {
  points.map(point => point.y - predict(points, model, point.x))
}

pub fn typical(errors: [F64]) -> F64 {
  errors.sum(error => error.powi(2) / F64(errors.size)).sqrt()
}

pub fn move_knot(tab: BrowserTab, letter: Str, x: F64) {
  tab.type("Position of {letter}", "{x}")
  tab.press("enter")
}

// The ticket's starting point for ignoring a row.
pub fn open_with_stray(y: F64 = 120.0) -> BrowserTab {
  tab = open_with(with_stray(y))
  add_knot(tab, 20.0)
  tab
}

pub fn toggle_row(tab: BrowserTab, row: Int) {
  if tab.is_visible("Show the table") { tab.click("Show the table") }
  tab.click("Ignore row {row}")
}

// The numbers of the rows whose Ignore box is ticked.
pub fn ticked_rows(tab: BrowserTab) -> List<Text> {
  if tab.is_visible("Show the table") { tab.click("Show the table") }
  tab.texts(css(".rows tr:has(input:checked)")).map(line => Text(line.cut(' ').0))
}

pub fn downloaded(tab: BrowserTab) -> Text {
  tab.click("Download CSV")
  files = tab.downloads()
  files[files.size - 1].text()
}

// The fitted value that the download has for a row, counting from 1.
pub fn fitted(tab: BrowserTab, row: Int) -> F64 { number(csv.rows(downloaded(tab), ',')[row][3]) }

// The only knot's verdict, and the withheld errors without it and with it.
pub fn card(tab: BrowserTab) -> List<Text> { tab.texts(css(".verdict, .comparison > div"))[..3] }

pub fn luck_button(letter: Str) -> Text { css("[aria-label='Luck at {letter}'] button") }

// What a knot's card says about luck, a sentence at a time.
pub fn luck_notes(tab: BrowserTab, letter: Str) -> List<Text> {
  tab.texts(css("[aria-label='Luck at {letter}'] p"))
}

pub fn luck_count(tab: BrowserTab, letter: Str) -> Int? {
  note = try luck_notes(tab, letter).first()
  (try (try note.strip_prefix("Luck did as well in ")).strip_suffix(
    " of 99 made-up series."
  )).to_int()
}

// Runs a knot's test to its end, and returns the count.
pub fn test_luck(tab: BrowserTab, letter: Str) -> Int {
  tab.click(luck_button(letter))
  wait(2s)
  luck_count(tab, letter) else panic("the test gave no count")
}
