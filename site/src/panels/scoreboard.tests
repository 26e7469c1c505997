import test_tabs { css, wait }
import ../rules/model { Model }
import ../rules/split { deal }
import ../testing/driver { add_knot, add_offered_knot, hold, move_knot, open_with }
import ../testing/plots { drawn }
import ../testing/samples { corners_at, dealt, noisy_valley, with_far_off_x }
import ../testing/textbook { fitting_errors, typical, withheld_errors }
import ../text/numbers { figure }

with test_tabs

test "the figures are the textbook's, even in the middle of a drag" {
  points = noisy_valley()
  tab = open_with(points)
  add_knot(tab, 8.0)
  hold(tab, 8.0, 19.0)
  with_knot = typical(withheld_errors(dealt(points), corners_at([19.0])))
  without = typical(withheld_errors(dealt(points), Model { shape: :straight }))
  fitting = typical(fitting_errors(points, corners_at([19.0])))
  expect tab.texts(css(".total")) == [figure(with_knot), figure(fitting)]
  expect tab.texts(css(".comparison > div"))
    == ["Without it {figure(without)}", "With it {figure(with_knot)}", "Folds helped 5 of 5"]
  percent = 100.0 - 100.0 * with_knot / without
  expect tab.texts(css(".reason")) == ["It lowers the withheld error by {percent.to_fixed(1)}%."]
}

test "nothing on the page takes an exact line's magnified rounding for an error" {
  points = with_far_off_x(x => 2.0 * x + 1.0)
  tab = open_with(points)
  tab.click("Cubic")
  expect tab.texts(css(".total")) == ["0", "0"]
  add_offered_knot(tab)
  move_knot(tab, "A", 10.0)
  for button in ["Withheld", "Fold {deal(points, 1)[40].fold + 1}", "Download CSV"] {
    tab.click(button)
  }

  wait(1s)
  expect tab.texts(css(".total")) == ["0", "0"]
  expect tab.texts(css(".comparison > div")) == ["Without it 0", "With it 0", "Folds helped 0 of 5"]
  expect tab.texts(css(".lowest, .level")) == ["No better place found", "0 without it"]
  expect tab.texts(css(".fold-note"))[0].ends_with(" by 0.")
  expect drawn(tab, "#errors", ".dots").all(point => point.y.is_near(0.0, 1e-9))
  expect tab.downloads()[0].text().lines()[41].ends_with(",0")
}
