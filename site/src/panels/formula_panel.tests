import test_tabs { css }
import ../helpers { add_knot, hold, open_with, valley }

test "the formula follows the knot, and can be copied in each form" with test_tabs {
  tab = open_with(valley())
  add_knot(tab, 10.0)
  hold(tab, 10.0, 20.0)
  expect tab.texts(css(".piecewise li")) == ["50 − 2x for x < 20", "10 + 1(x − 20) for x ≥ 20"]
  tab.pointer_up()

  tab.click("Copy")
  expect tab.copied() == "y = 50 − 2x   for x < 20\ny = 10 + 1(x − 20)   for x ≥ 20"
  tab.click("Spreadsheet")
  tab.click(css(".formula [role=tabpanel] button"))
  expect tab.copied() == "=IF(A2 < 20, 50 - 2*A2, 10 + 1*(A2 - 20))"
  tab.click("Python")
  tab.click(css(".formula [role=tabpanel] button"))
  expect tab.copied()
    == "def trend(x):\n    if x < 20:\n        return 50 - 2*x\n    return 10 + 1*(x - 20)"
  tab.click("R")
  tab.click(css(".formula [role=tabpanel] button"))
  expect tab.copied() == "trend <- function(x)\n  ifelse(x < 20, 50 - 2*x,\n  10 + 1*(x - 20))"
}
