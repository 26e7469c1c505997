import test_tabs { css, open_tab }
import ../state/examples { Example }
import ../testing/driver { add_knot, dialog_with, open_with }
import ../testing/plots { drawn }
import ../testing/readouts { dialog_says }
import ../testing/samples { valley }

with test_tabs

test "the dialog says what it read, and what it will leave out" {
  tab = open_tab("/")
  tab.click("Paste data")
  expect tab.is_disabled("Use this data")
  tab.paste("Pairs of numbers", "Year\tSales\n2003\t1,200\n2001\tn/a\n2002\t15,000\n2004\t900")
  expect tab.texts(css(".findings p")) == [
    "3 rows: Year from 2002 to 2004, Sales from 900 to 15,000.",
    "Commas inside numbers are read as thousands separators.",
    "“1,200” could be 1.2 or 1200. Pick Comma for the first, or Point for the second.",
    "Line 3 will be left out: “n/a” isn't a number.",
  ]
  tab.click("Use this data")
  expect tab.has_text(css("figcaption"), "Sales against Year")
}

test "too little data is refused, and the draft survives closing the dialog" {
  tab = open_tab("/")
  tab.paste(css("h1"), "1,2\n3,4")
  expect tab.has_text(css(".findings"), "Too few points. A straight piece needs 2")
  expect tab.is_disabled("Use this data")
  tab.click("Cancel")
  expect drawn(tab, "#trend", ".dots").size == 100
  tab.click("Paste data")
  expect tab.value("Pairs of numbers") == "1,2\n3,4"
}

test "an example opens from the menu" {
  tab = open_tab("/")
  tab.click("Examples")
  tab.click("A sunflower's growth")
  expect tab.has_text(css("figcaption"), "Height (cm) against Day")
}

test "the keys alone can get from the field to the button" {
  tab = open_tab("/")
  tab.paste(css("h1"), "1,2\n3,4\n5,9")
  for _ in 0..6 { tab.press("tab") }
  expect tab.is_focused("Use this data")
}

test "edited data keeps the knots, unless they no longer have enough points" {
  tab = open_tab("/")
  tab.click("Paste data")
  tab.click("Edit the current data")
  tab.click("Use this data")
  expect tab.texts(css(".knot .place")) == ["39", "82"]

  tab.paste(css("h1"), "1,2\n3,4\n5,9")
  tab.click("Keep the knots")
  expect tab.has_text(css(".findings"), "Too few points between 39 and 82.")
  expect tab.is_disabled("Use this data")
}

test "ys that are too small to score are turned down" {
  tab = open_tab("/")
  tab.paste(css("h1"), "1,2e-170\n2,9e-170\n3,4e-170")
  expect tab.is_disabled("Use this data")
  expect tab.has_text(css(".findings"), "These numbers are too extreme to fit. Try other units.")
}

test "knots that only a later split has room for survive an edit" {
  tab = open_with(valley())
  tab.click("Reshuffle")
  for x in [24.0, 27.0] { add_knot(tab, x) }
  tab.click("Paste data")
  tab.click("Edit the current data")
  expect tab.is_enabled("Use this data")
  tab.click("Use this data")
  expect tab.texts(css(".knot .place")) == ["24", "27"]
}

test "an edit that changes nothing leaves the split, the cards and the formula as they were" {
  set_time_limit(120s)
  (example, reshuffles) =
    each((Example.mirage, 0), (Example.sign_ups, 1), (Example.energy, 2), (Example.growth, 3))
  tab = open_tab("/")
  tab.click("Examples")
  tab.click(example.label)
  for _ in 0..reshuffles { tab.click("Reshuffle") }
  results = css(".split-panel, .scoreboard, .formula")
  before = tab.texts(results)
  for button in ["Paste data", "Edit the current data", "Use this data"] { tab.click(button) }
  expect tab.texts(results) == before
}

test "the mark that reads more lines needs no warning, and the other reports what doesn't fit" {
  tab = dialog_with("1;1.200\n2;1.350\n3;980,5\n4;1.100,5")
  expect dialog_says(tab) == [
    "Comma",
    "4 rows: x from 1 to 4, y from 980.5 to 1350.",
    "Commas inside numbers are read as decimal marks.",
  ]
  tab.paste("Cancel", "1;0.5\n2;1.25\n3;2.125\n4;3")
  expect dialog_says(tab) == ["Point", "4 rows: x from 1 to 4, y from 0.5 to 3."]
  tab.click("Comma")
  expect dialog_says(tab)[..4] == [
    "Comma",
    "2 rows: x from 3 to 4, y from 3 to 2125.",
    "Line 1 will be left out: “0.5” isn't a number with a decimal comma.",
    "Line 2 will be left out: “1.25” isn't a number with a decimal comma.",
  ]
}

test "a first row of decimal commas with no zero in front is kept" {
  text = ",05;,91\n,10;,82\n,15;,77\n,20;,64\n,25;,60\n,30;,52"
  tab = open_tab("/")
  tab.paste(css("h1"), text.replace(";", each(";", "\t")))
  expect tab.has_text(css(".findings"), "6 rows: x from 0.05 to 0.3, y from 0.52 to 0.91.")
  tab.click("Use this data")

  // That's 0.984 − 1.5657x.
  expect tab.texts(css(".piecewise li")) == ["0.90571 − 1.5657(x − 0.05) for all x"]
}

test "the dialog lists four lines that are left out, and gives a total only if there are more" {
  seven_lines = "1,2\n2,3\n3,5\n4,a\n5,b\n6,c\n7,d"
  listed: List<Text> = [
    "3 rows: x from 1 to 3, y from 2 to 5.",
    "Line 4 will be left out: “a” isn't a number.",
    "Line 5 will be left out: “b” isn't a number.",
    "Line 6 will be left out: “c” isn't a number.",
    "Line 7 will be left out: “d” isn't a number.",
  ]

  tab = dialog_with(seven_lines + "\n8,e")
  expect tab.texts(css(".findings p")) == listed + ["In all, 5 lines will be left out."]
  tab.type("Pairs of numbers", seven_lines)
  expect tab.texts(css(".findings p")) == listed
}
