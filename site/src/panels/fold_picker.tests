import test_tabs { css }
import ../testing/driver { open_with }
import ../testing/plots { drawn }
import ../testing/samples { noisy_valley }

with test_tabs

test "a fold of one row has a note in the singular, and a second press puts the fold away" {
  tab = open_with(noisy_valley()[..7])
  tab.click("Fold 3")
  expect tab.texts(css(".fold-note"))
    == ["The purple line is fitted to 6 rows. It misses the 1 purple one by 2.167."]
  expect tab.count(css(".fold-line")) == 1
  for plot in ["#trend", "#errors"] { expect drawn(tab, plot, ".withheld-dots").size == 1 }

  tab.click("Fold 3")
  expect tab.count(css(".fold-note, .fold-line, #trend .withheld-dots")) == 0
  expect drawn(tab, "#errors", ".withheld-dots") == []
}
