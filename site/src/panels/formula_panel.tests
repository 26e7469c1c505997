import test_tabs { css }
import ../helpers { add_knot, hold, open_with, valley }

test "the formula follows the knot, and can be copied in each form" with test_tabs {
  tab = open_with(valley())
  add_knot(tab, 10.0)
  hold(tab, 10.0, 20.0)
  expect tab.texts(css(".piecewise li")) == ["50 − 2x for x < 20", "10 + 1(x − 20) for x ≥ 20"]
  tab.pointer_up()

  tab.click("Copy")
  expect tab.copied() == "y = 50 − 2x   for x < 20\ny = 10 + 1(x − 20)   for x ≥ 20"
  tab.click("Spreadsheet")
  tab.click(css(".formula [role=tabpanel] button"))
  expect tab.copied() == "=IF(A2 < 20, 50 - 2*A2, 10 + 1*(A2 - 20))"
}
