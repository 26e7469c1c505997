import test_tabs { BrowserTab, css, open_tab }
import ../testing/calculator { calculate }
import ../testing/driver { add_knot, hold, move_knot, open_with, toggle_row }
import ../testing/samples {
  drifting_clock, valley, with_far_off_x, with_missing_timestamp, with_mistyped_year,
}

test "the formula follows the knot, and can be copied in each form" with test_tabs {
  tab = open_with(valley())
  add_knot(tab, 10.0)
  hold(tab, 10.0, 20.0)
  expect tab.texts(css(".piecewise li")) == ["50 − 2x for x < 20", "10 + 1(x − 20) for x ≥ 20"]
  tab.pointer_up()

  tab.click("Copy")
  expect tab.copied() == "y = 50 − 2x   for x < 20\ny = 10 + 1(x − 20)   for x ≥ 20"
  tab.click("Spreadsheet")
  tab.click(css(".formula [role=tabpanel] button"))
  expect tab.copied() == "=IF(A2 < 20, 50 - 2*A2, 10 + 1*(A2 - 20))"
  tab.click("Python")
  tab.click(css(".formula [role=tabpanel] button"))
  expect tab.copied()
    == "def trend(x):\n    if x < 20:\n        return 50 - 2*x\n    return 10 + 1*(x - 20)"
  tab.click("R")
  tab.click(css(".formula [role=tabpanel] button"))
  expect tab.copied() == "trend <- function(x)\n  ifelse(x < 20, 50 - 2*x,\n  10 + 1*(x - 20))"
}

// Each form, as it's copied, has to give these ys at these xs, and have no warning beside it.
fn expect_forms_give(tab: BrowserTab, pairs: [(F64, F64)], tolerance: F64) {
  for language in Language.all {
    tab.click(language.label)
    tab.click(if language == :math { "Copy" } else { css(".formula [role=tabpanel] button") })
    for (x, y) in pairs {
      expect (calculate(tab.copied() else "", language, x) else F64.nan()).is_near(y, tolerance)
    }

    expect not tab.has_text(css(".formula"), "inexact")
  }
}

test "a mistyped year doesn't spoil any form of a cubic's formula" with test_tabs {
  tab = open_with(with_mistyped_year())
  tab.click("Cubic")
  expect tab.texts(css(".total"))[1] == "4.021"
  expect_forms_give(
    tab,
    [(1980.0, 54.38), (2000.0, 17.77), (2020.0, 35.08), (19_900.0, 33.0)],
    0.05,
  )
}

test "a missing timestamp doesn't spoil any form of a cubic's formula" with test_tabs {
  tab = open_with(with_missing_timestamp(60.0))
  tab.click("Cubic")
  expect_forms_give(tab, [(0.0, 30.0), (1.7e9, 54.52), (1.7e9 + 2400.0, 34.99)], 0.05)
}

test "where no number of digits is enough, each form says so until the stray is ignored"
    with test_tabs {
  tab = open_with(with_missing_timestamp(1.0))
  tab.click("Cubic")
  for language in Language.all {
    tab.click(language.label)
    expect tab.has_text(css(".formula .warning"), "This formula is inexact.")
  }

  // It's only the stray that it misses.
  tab.click(css(".formula [role=tabpanel] button"))
  expect calculate(tab.copied() else "", :r, 1.7e9)?.is_near(54.52, 0.05) == true

  toggle_row(tab, 1)
  expect_forms_give(tab, [(1.7e9, 53.89), (1.7e9 + 40.0, 35.63)], 0.05)
}

test "a far-off x doesn't round a line's constant away" with test_tabs {
  tab = open_with(with_far_off_x(x => 2.0 * x + 1.0))
  expect tab.texts(css(".piecewise li")) == ["1 + 2x for all x"]
}

test "a steep trend's formula keeps a slight bend, as it's shown and as it's copied"
    with test_tabs {
  tab = open_with(drifting_clock())
  add_knot(tab, 70_000.0)
  move_knot(tab, "A", 72_000.0)
  expect tab.texts(css(".total"))[1] == "0.03251"
  shown = tab.texts(css(".piecewise li")).map(line => "y = " + line.replace(" for", "   for"))
  tab.click("Copy")
  expect tab.copied() == shown.join("\n")
  expect_forms_give(
    tab,
    [(0.0, 0.5147), (72_000.0, 72_000.1216), (144_000.0, 144_000.3194)],
    0.0004,
  )
}

test "the pasted names are in the formula's caption and head the table's columns" with test_tabs {
  tab = open_tab("/")
  tab.paste(css("h1"), "Year,Sales\n2001,5\n2002,7\n2003,12")
  tab.click("Use this data")
  expect tab.is_visible("It gives Sales, where x stands for Year.")
  tab.click("Spreadsheet")
  expect tab.is_visible("It gives Sales, where A2 stands for Year.")
  tab.click(css(".formula [role=tabpanel] button"))
  expect tab.copied() == "=4.5 + 3.5*(A2 - 2001)"
  tab.click("Show the table")
  expect tab.texts(css(".rows thead th"))[2..4] == ["Year", "Sales"]
}
