import random
import test_tabs { BrowserTab, css }
import ../rules/curve { Point }
import ../rules/split { deal }
import ../testing/driver { add_knot, move_knot, open_with, open_with_stray, toggle_row }
import ../testing/numerals { number }
import ../testing/plots { knot_x }
import ../testing/readouts { card, downloaded, ticked_rows }
import ../testing/samples { noisy_valley, points_of, valley, with_mistyped_year }
import ../testing/uneven { closeness, rounding }
import ../text/numbers { magnitude }

// The best line is 6x − 1, and each row is also predicted by the line through the other two.
test "the table and the download have each row's fit and errors" with test_tabs {
  points = points_of([(2.0, 12.0), (0.0, 0.0), (1.0, 3.0)])
  folds = deal(points, 1).map(row => row.fold + 1)
  tab = open_with(points)
  tab.click("Show the table")
  expect tab.texts(css("tbody tr")).filter(row => not row.is_empty()) == [
    "1 2 12 11.00 1.00 {folds[0]} 6.00",
    "2 0 0 −1.00 1.00 {folds[1]} 6.00",
    "3 1 3 5.00 −2.00 {folds[2]} −3.00",
  ]

  tab.click("Download CSV")
  lines = csv.rows(tab.downloads()[0].text(), ',')
  expect lines[0].join(" ") == "row x y fitted fitting_error fold withheld_error"
  expect lines[1..].map(cells => cells.map(cell => exact(number(cell).round_to(9))).join(" "))
    == ["1 2 12 11 1 {folds[0]} 6", "2 0 0 −1 1 {folds[1]} 6", "3 1 3 5 −2 {folds[2]} −3"]
}

test "ignoring a stray row refits the line, and shows the bend that it hid" with test_tabs {
  tab = open_with_stray()
  expect card(tab) == ["Not earned", "Without it 17.32", "With it 17.5"]
  expect tab.is_visible("The 41 rows")

  toggle_row(tab, 23)
  expect card(tab) == ["Useful", "Without it 9.166", "With it 3.366"]
  expect tab.texts(css(".reason, .comparison > div:last-child, .slopes")) == [
    "It lowers the withheld error by 63.3%.",
    "Folds helped 5 of 5",
    "The slope turns from −1.926 to 0.9536.",
  ]
  expect tab.texts(css(".total")) == ["3.366", "3.133"] and tab.is_visible("The 41 rows, 1 ignored")
  expect tab.is_checked("Ignore row 23") and tab.is_focused("Ignore row 23")
  lines = tab.texts(css("tbody tr"))
  expect lines.has("23 22 120 3") and lines.has("24 23 16 15.57 0.43 4 0.94")
}

test "the download keeps an ignored row and every fold, and unticking undoes it all"
    with test_tabs {
  tab = open_with_stray()
  first = downloaded(tab)
  toggle_row(tab, 23)
  second = downloaded(tab)
  (before, after) = (csv.rows(first, ','), csv.rows(second, ','))
  expect before.size == 42 and after[0] == before[0]
  expect after.map(cells => cells[5]) == before.map(cells => cells[5])
  expect second.lines()[23] == "23,22,120,,,3,"
  expect after[24].map(cell => number(cell).round_to(3))
    == [24.0, 23.0, 16.0, 15.567, 0.433, 4.0, 0.938]

  toggle_row(tab, 23)
  expect downloaded(tab) == first and tab.is_visible("The 41 rows")
}

test "a tick stays with its row when the table is sorted" with test_tabs {
  tab = open_with_stray()
  tab.click("Show the table")
  for _ in 0..2 { tab.click("Fitting error") }
  tab.click("Ignore row 23")
  expect tab.texts(css(".total"))[0] == "3.366" and ticked_rows(tab) == ["23"]
  lines = tab.texts(css("tbody tr")).filter(line => not line.is_empty())
  expect lines[0] == "6 5 46 41.59 4.41 1 5.06" and lines[40] == "23 22 120 3"
}

test "a tick that would leave a piece too few points is refused, with the reason" with test_tabs {
  tab = open_with(valley())
  add_knot(tab, 3.0)
  before = downloaded(tab)
  for _ in 0..2 {
    toggle_row(tab, 2)
    expect not tab.is_checked("Ignore row 2") and tab.is_visible("The 41 rows")
  }

  reason = "Too few points before 3. A straight piece needs 2 with different x, even while a fold is withheld."
  expect tab.texts(css(".notice")) == ["Refused. {reason}"]
  expect tab.has_text(css(".toast"), reason)
  expect knot_x(tab, "A") == 3.0 and downloaded(tab) == before
  tab.click("Undo")
  expect tab.count(css(".knot")) == 0
}

test "an untick is refused if the rows would then be too extreme to fit" with test_tabs {
  tab = open_with(points_of([(0.0, 1e-70), (1.0, 1.0), (2.0, 0.0), (3.0, 0.0), (4.0, 0.0)]))
  for row in [1, 2, 1] { toggle_row(tab, row) }
  expect tab.is_checked("Ignore row 1") and tab.is_visible("The 5 rows, 2 ignored")
  expect tab.has_text(css(".notice"), "too extreme to fit")
}

test "the table's columns all fit on a laptop" with test_tabs {
  tab = open_with_stray()
  tab.resize(1280, 800)
  tab.click("Show the table")
  expect not tab.overflows_horizontally(css(".rows"))
}

// Each row's fitted value, fitting error and withheld error, as the table has them.
fn figures_shown(tab: BrowserTab) -> List<List<Text>> {
  if tab.is_visible("Show the table") { tab.click("Show the table") }
  lines = tab.texts(css("tbody tr")).filter(line => not line.is_empty())
  lines.map(line => [3, 4, 6].map(column => Text(line.words().list()[column])))
}

test "a mistyped year doesn't round the table to zeros" with test_tabs {
  tab = open_with(with_mistyped_year())
  tab.click("Quadratic")
  expect figures_shown(tab)[1] == ["36.54", "14.46", "−0.12"]
}

test "a far-off x beside a knot doesn't round the table to zeros" with test_tabs {
  tab = open_with(noisy_valley() + [Point { x: 9999.0, y: 30.0 }])
  add_knot(tab, 30.0)
  move_knot(tab, "A", 20.0)
  expect figures_shown(tab)[0] == ["47.72", "−1.72", "−6.04"]
}

test "fast growth doesn't round the table's early rows to zeros" with test_tabs {
  tab = open_with(List.filled_by(41, i => Point {
    x: F64(1980 + i),
    y: (100.0 * F64(1.5).powi(i)).round(),
  }))

  tab.click("Cubic")
  for x in [1990.0, 2000.0, 2010.0] { add_knot(tab, x) }
  expect figures_shown(tab)[0] == ["7257", "−7157", "−60,160"]
}

// These have a far-off x, ys of every size and sign, and no noise.
fn draw_rows(kind: Int, edit rng: random.Rng) -> List<Point> {
  far = F64.from_decimal(1, 2 + rng.below(6))
  List.filled_by(20, i => match kind {
    0 => Point { x: if i == 0 { far } else { F64(i) }, y: F64(rng.below(9)) }
    1 => Point { x: F64(i), y: rng.normal() * F64.from_decimal(1, rng.below(12) - 6) }
    else => Point { x: F64(i), y: far * F64(i) / 7.0 }
  })
}

test "on any data, the table's figures are close to the download's" with test_tabs {
  set_time_limit(120s)
  seed = each(0..9)
  var rng = random.new(seed)
  points = draw_rows(seed % 3, edit rng)
  tab = open_with(points)
  tab.click(["Straight", "Quadratic", "Cubic"][seed / 3])
  in_full = csv.rows(downloaded(tab), ',')[1..].map(cells => [3, 4, 6].map(i => number(cells[i])))
  (close, slight) = (closeness(points, in_full.map(row => row[0])), rounding(points))
  shown = figures_shown(tab)
  for i, point in points {
    allowed = min(close, max(point.y.abs() / 100.0, slight))
    for column, wanted in in_full[i] {
      four_digits = if column == 2 { F64.from_decimal(5, magnitude(wanted) - 4) } else { 0.0 }
      expect number(shown[i][column]).is_near(wanted, max(allowed, four_digits))
      if column > 0 and wanted.abs() < slight * 0.99 { expect number(shown[i][column]) == 0.0 }
    }
  }
}
