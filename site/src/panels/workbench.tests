import test_tabs { css }
import ../testing/driver { open_with, toggle_row }
import ../testing/readouts { fitted }
import ../testing/samples { with_missing_timestamp }

with test_tabs

test "a missing timestamp doesn't keep a cubic from being the least-squares one" {
  tab = open_with(with_missing_timestamp(1.0))
  expect tab.is_visible("The 42 rows")
  tab.click("Cubic")
  expect tab.texts(css(".total"))[1] == "4.011"
  expect [1, 2, 42].map(row => fitted(tab, row).round_to(2)) == [30.0, 54.52, 34.99]

  toggle_row(tab, 1)
  expect tab.texts(css(".total"))[1] == "4.05"
  expect [2, 42].map(row => fitted(tab, row).round_to(2)) == [53.89, 35.63]
}
