import test_tabs { css }
import ../helpers { number, open_with }
import ../rules/reference { points_of }
import ../rules/split { deal }

// The best line is 6x − 1, and each row is also predicted by the line through the other two.
test "the table and the download have each row's fit and errors" with test_tabs {
  points = points_of([(2.0, 12.0), (0.0, 0.0), (1.0, 3.0)])
  folds = deal(points, 1).map(row => row.fold + 1)
  tab = open_with(points)
  tab.click("Show the table")
  expect tab.texts(css("tbody tr")).filter(row => not row.is_empty()) == [
    "1 2 12 11.00 1.00 {folds[0]} 6.00",
    "2 0 0 −1.00 1.00 {folds[1]} 6.00",
    "3 1 3 5.00 −2.00 {folds[2]} −3.00",
  ]

  tab.click("Download CSV")
  lines = csv.rows(tab.downloads()[0].text(), ',')
  expect lines[0].join(" ") == "row x y fitted fitting_error fold withheld_error"
  expect lines[1..].map(cells => cells.map(cell => exact(number(cell).round_to(9))).join(" "))
    == ["1 2 12 11 1 {folds[0]} 6", "2 0 0 −1 1 {folds[1]} 6", "3 1 3 5 −2 {folds[2]} −3"]
}
