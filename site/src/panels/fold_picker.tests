import test_tabs { css }
import ../rules/curve { Point }
import ../testing/driver { add_knot, open_with }
import ../testing/plots { are_near, drawn, purple_points, shows_fit }
import ../testing/samples { corners_at, noisy_valley }
import ../testing/textbook { predict, typical }
import ../text/numbers { figure }

with test_tabs

test "between them, the five folds show every row once" {
  tab = open_with(noisy_valley())
  var shown = List<Point>()
  for fold in 1..=5 {
    tab.click("Fold {fold}")
    shown.append(purple_points(tab))
  }

  expect are_near(shown.sorted_by(point => point.x), noisy_valley(), 0.05)
}

test "a fold's line and its error come from the other rows" {
  tab = open_with(noisy_valley())
  add_knot(tab, 20.0)
  tab.click("Fold 2")
  xs = purple_points(tab).map(point => point.x.round())
  others = noisy_valley().filter(point => not xs.has(point.x))
  expect shows_fit(tab, ".fold-line", others, corners_at([20.0]))

  purple = noisy_valley().filter(point => xs.has(point.x))
  error =
    figure(typical(purple.map(point => point.y - predict(others, corners_at([20.0]), point.x))))
  expect tab.has_text(
    css(".fold-note"),
    "{others.size} rows. It misses the {xs.size} purple ones by {error}.",
  )
}

test "a fold of one row has a note in the singular, and a second press puts the fold away" {
  tab = open_with(noisy_valley()[..7])
  tab.click("Fold 3")
  expect tab.texts(css(".fold-note"))
    == ["The purple line is fitted to 6 rows. It misses the 1 purple one by 2.167."]
  expect tab.count(css(".fold-line")) == 1
  for plot in ["#trend", "#errors"] { expect drawn(tab, plot, ".withheld-dots").size == 1 }

  tab.click("Fold 3")
  expect tab.count(css(".fold-note, .fold-line, #trend .withheld-dots")) == 0
  expect drawn(tab, "#errors", ".withheld-dots") == []
}

test "with three rows, two folds are empty" {
  expect open_with(noisy_valley()[..3]).count(css(".folds :disabled")) == 2
}
