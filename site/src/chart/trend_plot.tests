import test_tabs { BrowserTab, css }
import ../rules/model { Model }
import ../rules/split { deal }
import ../testing/driver { open_with_stray, toggle_row }
import ../testing/numerals { number }
import ../testing/plots { are_near, drawn, shows_fit, x_axis, y_axis }
import ../testing/samples { corners_at, with_stray }
import ../testing/textbook { fitting_errors }

with test_tabs

fn hollow_dot(tab: BrowserTab) -> Point {
  center = ["cx", "cy"].map(name => number(tab.attribute(css(".hollow-dot"), name) else ""))
  Point { x: x_axis(tab).value(center[0]), y: y_axis(tab, "#trend").value(center[1]) }
}

// Row 23 has the highest y, and row 1 the least x.
test "an ignored row is a hollow dot with no bar, both lines leave it out, and the axes hold still" {
  row = each(23, 1)
  tab = open_with_stray()
  axes = (x_axis(tab), y_axis(tab, "#trend"))
  expect tab.count(css(".hollow-dot")) == 0
  toggle_row(tab, row)
  expect (x_axis(tab), y_axis(tab, "#trend")) == axes

  others = with_stray().filter(point => point.x != F64(row - 1))
  expect others.size == 40 and are_near(drawn(tab, "#trend", ".dots"), others, 0.1)
  expect tab.count(css(".hollow-dot")) == 1
  expect are_near([hollow_dot(tab)], [with_stray()[row - 1]], 0.1)
  expect shows_fit(tab, ".trend", others, corners_at([20.0]))
  expect shows_fit(tab, ".ghost-line", others, Model { shape: :straight })

  errors = fitting_errors(others, corners_at([20.0]))
  tips = List.filled_by(40, i => Point { x: others[i].x, y: errors[i] })
  expect are_near(drawn(tab, "#errors", ".dots"), tips, 0.3)
  bars = ["above", "below"].map(side => tab.attribute(css(".stems.{side}"), "d") else "")
  expect bars.join("").bytes.count(letter => letter == 'V') == 40
}

test "an ignored row is withheld with no fold, and is in no fold's line" {
  tab = open_with_stray()
  toggle_row(tab, 23)
  rows = deal(with_stray(), 1).filter(row => row.point.x != 22.0)
  for fold in 0..5 {
    tab.click("Fold {fold + 1}")
    withheld = rows.filter(row => row.fold == fold).map(row => row.point)
    others = rows.filter(row => row.fold != fold).map(row => row.point)
    expect are_near(drawn(tab, "#trend", ".withheld-dots"), withheld, 0.1)
    expect shows_fit(tab, ".fold-line", others, corners_at([20.0]))
    expect tab.has_text(
      css(".fold-note"),
      "{others.size} rows. It misses the {withheld.size} purple",
    )
  }
}

test "a fold whose rows are all ignored can't be shown, and isn't helped" {
  tab = open_with_stray()
  tab.click("Fold 3")
  for i, row in deal(with_stray(), 1) {
    if row.fold == 2 { toggle_row(tab, i + 1) }
  }

  expect tab.is_disabled("Fold 3") and tab.count(css(".fold-note, .fold-line")) == 0
  expect tab.texts(css(".verdict, .comparison > div:last-child"))
    == ["Useful", "Folds helped 4 of 5"]
}
