import csv
import test_tabs { BrowserTab, css, open_tab }
import ../state/examples { Example }
import ../testing/driver { add_knot, dialog_with, open_with }
import ../testing/plots { are_near, drawn }
import ../testing/readouts { dialog_says }
import ../testing/samples { valley }

with test_tabs

test "pairs that are pasted anywhere on the page get drawn" {
  expect are_near(drawn(open_with(valley()), "#trend", ".dots"), valley(), 0.05)
}

test "pairs can be pasted straight after typing a knot's position" {
  tab = open_tab("/")
  tab.type("Position of A", "44")
  tab.press("enter")
  tab.paste("Position of A", "1\t2\n3\t4\n5\t9")
  expect tab.count(css("dialog")) == 1
  expect tab.value("Pairs of numbers") == "1\t2\n3\t4\n5\t9"
}

test "pairs reach the dialog from every stop of the Tab key" {
  set_time_limit(120s)
  tab = open_tab("/")
  tab.focus("Examples")
  while not tab.is_focused("Reshuffle") {
    tab.press("tab")
    tab.paste(css(":focus"), "1,2\n3,4")
    expect tab.count(css("dialog")) == 1
    tab.press("escape")
  }
}

test "one cell stays in a knot's field, though a spreadsheet ends it with a line break" {
  tab = open_tab("/")
  tab.paste("Position of A", each("5", "5\n", "5\r\n"))
  expect tab.count(css("dialog")) == 0 and tab.value("Position of A").trim() == "395"
}

test "the dialog says what it read, and what it will leave out" {
  tab = open_tab("/")
  tab.click("Paste data")
  expect tab.is_disabled("Use this data")
  tab.paste("Pairs of numbers", "Year\tSales\n2003\t1,200\n2001\tn/a\n2002\t15,000\n2004\t900")
  expect tab.texts(css(".findings p")) == [
    "3 rows: Year from 2002 to 2004, Sales from 900 to 15,000.",
    "Commas inside numbers are read as thousands separators.",
    "“1,200” could be 1.2 or 1200. Pick Comma for the first, or Point for the second.",
    "Line 3 will be left out: “n/a” isn't a number.",
  ]
  tab.click("Use this data")
  expect tab.has_text(css("figcaption"), "Sales against Year")
}

test "too little data is refused, and the draft survives closing the dialog" {
  tab = open_tab("/")
  tab.paste(css("h1"), "1,2\n3,4")
  expect tab.has_text(css(".findings"), "Too few points. A straight piece needs 2")
  expect tab.is_disabled("Use this data")
  tab.click("Cancel")
  expect drawn(tab, "#trend", ".dots").size == 100
  tab.click("Paste data")
  expect tab.value("Pairs of numbers") == "1,2\n3,4"
}

test "typed rows survive a reload" {
  tab = open_tab("/")
  tab.click("Paste data")
  tab.type("Pairs of numbers", "1,2\n3,4")
  tab.reload()
  tab.click("Paste data")
  expect tab.value("Pairs of numbers") == "1,2\n3,4"
}

test "typed rows can be brought back after a paste beside the field" {
  tab = open_tab("/")
  tab.click("Paste data")
  tab.type("Pairs of numbers", "1,2\n3,4")
  tab.paste("Keep the knots", "5,9")
  tab.click("Bring back earlier text")
  expect tab.value("Pairs of numbers") == "1,2\n3,4"
}

test "every text that's replaced, in whatever way, can be brought back" {
  set_time_limit(120s)
  tab = open_with(valley()[..3])
  tab.click("Paste data")
  tab.type("Pairs of numbers", "typed")
  for text in ["second", "third"] {
    match each("paste", "close and paste", "drop") {
      "paste" => tab.paste("Cancel", text)
      "close and paste" => {
        tab.press_in("Cancel", "escape")
        tab.paste(css("h1"), text)
      }
      else => {
        tab.add_file(text, "text/csv", text.bytes)
        tab.drop_files(css("dialog h2"), [text])
      }
    }
  }

  for text in ["second", "typed", "third"] {
    tab.click("Bring back earlier text")
    expect tab.value("Pairs of numbers") == text
  }
}

test "a dropped file is read, and can be edited later" {
  tab = open_tab("/")
  tab.add_file("sheet.xlsx", "application/zip", [0xff, 0xfe, 0x00])
  tab.add_file("pairs.csv", "text/csv", "a;b\n1;2,5\n2;3\n3;7".bytes)
  tab.drop_files(css("h1"), ["sheet.xlsx"])
  expect tab.has_text(css(".findings"), "That file isn't UTF-8 text.")
  tab.drop_files(css("dialog h2"), ["pairs.csv"])
  tab.click("Use this data")
  tab.click("Paste data")
  tab.click("Edit the current data")
  expect tab.value("Pairs of numbers") == "a,b\n1,2.5\n2,3\n3,7\n"
}

test "an example opens from the menu" {
  tab = open_tab("/")
  tab.click("Examples")
  tab.click("A sunflower's growth")
  expect tab.has_text(css("figcaption"), "Height (cm) against Day")
}

test "a paste that would freeze the tab is turned away, even in the field" {
  tab = open_tab("/")
  tab.paste(css("h1"), "1,2")
  tab.paste("Pairs of numbers", "1,2\n".repeat(500_001))
  expect tab.has_text(css(".findings"), "That's over 25,000 lines")
  expect tab.value("Pairs of numbers") == "1,2"
}

test "25,000 lines are taken, but a second paste can't add another" {
  set_time_limit(120s)
  tab = open_tab("/")
  tab.paste(css("h1"), "1,2\n3,4\n5,9\n" + "\n".repeat(24_997))
  expect tab.is_enabled("Use this data")
  tab.paste("Pairs of numbers", "7,7\n")
  expect tab.is_disabled("Use this data")
  expect tab.has_text(css(".findings"), "That's over 25,000 lines")
}

test "a file that's too long is turned away, even with old Mac line endings or none" {
  tab = open_tab("/")
  tab.add_file("long.csv", "text/csv", each("1,2\r".repeat(25_001), "1".repeat(3_000_001)).bytes)
  tab.drop_files(css("h1"), ["long.csv"])
  expect tab.value("Pairs of numbers").size == 0
  expect tab.has_text(css(".findings"), "That's over")
}

test "data that's right at the limit can be edited" {
  set_time_limit(120s)
  pasted = "1,2\n".repeat(25_000)
  expect not is_too_long(pasted)
  expect not is_too_long(read_pairs(pasted).dataset.to_text())
}

test "the keys alone can get from the field to the button" {
  tab = open_tab("/")
  tab.paste(css("h1"), "1,2\n3,4\n5,9")
  for _ in 0..6 { tab.press("tab") }
  expect tab.is_focused("Use this data")
}

test "edited data keeps the knots, unless they no longer have enough points" {
  tab = open_tab("/")
  tab.click("Paste data")
  tab.click("Edit the current data")
  tab.click("Use this data")
  expect tab.texts(css(".knot .place")) == ["39", "82"]

  tab.paste(css("h1"), "1,2\n3,4\n5,9")
  tab.click("Keep the knots")
  expect tab.has_text(css(".findings"), "Too few points between 39 and 82.")
  expect tab.is_disabled("Use this data")
}

test "ys that are too small to score are turned down" {
  tab = open_tab("/")
  tab.paste(css("h1"), "1,2e-170\n2,9e-170\n3,4e-170")
  expect tab.is_disabled("Use this data")
  expect tab.has_text(css(".findings"), "These numbers are too extreme to fit. Try other units.")
}

test "knots that only a later split has room for survive an edit" {
  tab = open_with(valley())
  tab.click("Reshuffle")
  for x in [24.0, 27.0] { add_knot(tab, x) }
  tab.click("Paste data")
  tab.click("Edit the current data")
  expect tab.is_enabled("Use this data")
  tab.click("Use this data")
  expect tab.texts(css(".knot .place")) == ["24", "27"]
}

test "an edit that changes nothing leaves the split, the cards and the formula as they were" {
  set_time_limit(120s)
  (example, reshuffles) =
    each((Example.mirage, 0), (Example.sign_ups, 1), (Example.energy, 2), (Example.growth, 3))
  tab = open_tab("/")
  tab.click("Examples")
  tab.click(example.label)
  for _ in 0..reshuffles { tab.click("Reshuffle") }
  results = css(".split-panel, .scoreboard, .formula")
  before = tab.texts(results)
  for button in ["Paste data", "Edit the current data", "Use this data"] { tab.click(button) }
  expect tab.texts(results) == before
}

const sales = "1;950\n2;1.200\n3;1.350\n4;980\n5;1.100"

const sales_warning =
  "“1.200” could be 1200 or 1.2. Pick Comma for the first, or Point for the second."

fn fitted_ys(tab: BrowserTab) -> List<Text> {
  tab.click("Use this data")
  tab.click("Download CSV")
  csv.rows(tab.downloads()[0].text(), ',')[1..].map(cells => cells[2])
}

test "European thousands start on Comma, with a warning that goes once she picks" {
  tab = dialog_with(sales)
  expect dialog_says(tab) == ["Comma", "5 rows: x from 1 to 5, y from 950 to 1350.", sales_warning]
  tab.click("Point")
  expect dialog_says(tab) == ["Point", "5 rows: x from 1 to 5, y from 1.1 to 980."]
}

test "a pick lasts through typing and a reload, and its numbers are the ones fitted" {
  tabbed = sales.replace(";", "\t")
  tab = dialog_with(tabbed)
  expect dialog_says(tab) == ["Point", "5 rows: x from 1 to 5, y from 1.1 to 980.", sales_warning]
  tab.click("Comma")
  tab.type("Pairs of numbers", tabbed + "\n6\t1.400")
  tab.reload()
  tab.click("Paste data")
  expect dialog_says(tab) == ["Comma", "6 rows: x from 1 to 6, y from 950 to 1400."]
  expect fitted_ys(tab) == ["950", "1200", "1350", "980", "1100", "1400"]
}

test "the mark that reads more lines needs no warning, and the other reports what doesn't fit" {
  tab = dialog_with("1;1.200\n2;1.350\n3;980,5\n4;1.100,5")
  expect dialog_says(tab) == [
    "Comma",
    "4 rows: x from 1 to 4, y from 980.5 to 1350.",
    "Commas inside numbers are read as decimal marks.",
  ]
  tab.paste("Cancel", "1;0.5\n2;1.25\n3;2.125\n4;3")
  expect dialog_says(tab) == ["Point", "4 rows: x from 1 to 4, y from 0.5 to 3."]
  tab.click("Comma")
  expect dialog_says(tab)[..4] == [
    "Comma",
    "2 rows: x from 3 to 4, y from 3 to 2125.",
    "Line 1 will be left out: “0.5” isn't a number with a decimal comma.",
    "Line 2 will be left out: “1.25” isn't a number with a decimal comma.",
  ]
}

test "the current data is edited on Point, whatever was picked before" {
  tab = dialog_with("1\t1.125\n2\t2.375\n3\t3.625\n4\t4.875")
  for button in ["Use this data", "Paste data", "Comma", "Edit the current data"] {
    tab.click(button)
  }

  expect dialog_says(tab) == ["Point", "4 rows: x from 1 to 4, y from 1.125 to 4.875."]
}

table Step        | replaces_text: Bool {
  type_a_line     | false
  paste_a_line    | false
  paste_too_much  | false
  paste_over_all  | true
  clear_and_paste | true
  paste_beside    | true
  drop_a_file     | true
  bring_back      | true
}

test "a pick holds until its text is replaced, and what the dialog shows is what's fitted" {
  set_time_limit(240s)
  (three_lines, last_line) = ("1\t1.100\n2\t1.200\n3\t1.300", "\n4\t1.400")
  (field, text) = ("Pairs of numbers", three_lines + last_line)
  step = each(Step.all)
  tab = dialog_with(text)
  tab.paste("Cancel", if step == :paste_too_much { text[..] } else { three_lines })
  tab.click("Comma")
  match step {
    :type_a_line => tab.type(field, text)
    :paste_a_line => tab.paste(field, last_line)
    :paste_too_much => tab.paste("Cancel", "1\n".repeat(25_001))
    :paste_over_all => {
      tab.press_in(field, "ctrl+a")
      tab.paste(field, text)
    }
    :clear_and_paste => {
      tab.type(field, "")
      tab.paste(field, text)
    }
    :paste_beside => tab.paste("Cancel", text)
    :drop_a_file => {
      tab.add_file("sales.tsv", "text/plain", text.bytes)
      tab.drop_files(css("dialog h2"), ["sales.tsv"])
    }
    :bring_back => tab.click("Bring back earlier text")
  }

  (mark, ys) = if step.replaces_text {
    ("Point", ["1.1", "1.2", "1.3", "1.4"])
  } else {
    ("Comma", ["1100", "1200", "1300", "1400"])
  }

  said = dialog_says(tab).filter(line => line != intake.too_long)
  expect said[..2] == [mark, "4 rows: x from 1 to 4, y from {ys[0]} to {ys[3]}."]
  expect tab.has_text(css(".findings"), "“1.100” could be") == step.replaces_text
  tab.reload()
  tab.click("Paste data")
  expect dialog_says(tab) == said
  expect fitted_ys(tab).join(" ") == ys.join(" ")
}

test "a paste over a whole file drops the pick, whatever its line endings and letters" {
  tab = open_tab("/")
  tab.add_file("sales.csv", "text/csv", "\u{feff}Année;Ventes (€)\r\n1;950\r\n2;1.200".bytes)
  tab.drop_files(css("h1"), ["sales.csv"])
  tab.click("Point")
  tab.press_in("Pairs of numbers", "ctrl+a")
  tab.paste("Pairs of numbers", sales)
  expect dialog_says(tab) == ["Comma", "5 rows: x from 1 to 5, y from 950 to 1350.", sales_warning]
}

test "picking the mark that was guessed ends the warning" {
  tab = dialog_with(sales)
  tab.click("Comma")
  expect dialog_says(tab) == ["Comma", "5 rows: x from 1 to 5, y from 950 to 1350."]
}

test "a first row of decimal commas with no zero in front is kept" {
  text = ",05;,91\n,10;,82\n,15;,77\n,20;,64\n,25;,60\n,30;,52"
  tab = open_tab("/")
  tab.paste(css("h1"), text.replace(";", each(";", "\t")))
  expect tab.has_text(css(".findings"), "6 rows: x from 0.05 to 0.3, y from 0.52 to 0.91.")
  tab.click("Use this data")

  // That's 0.984 − 1.5657x.
  expect tab.texts(css(".piecewise li")) == ["0.90571 − 1.5657(x − 0.05) for all x"]
}

test "the dialog lists four lines that are left out, and gives a total only if there are more" {
  seven_lines = "1,2\n2,3\n3,5\n4,a\n5,b\n6,c\n7,d"
  listed: List<Text> = [
    "3 rows: x from 1 to 3, y from 2 to 5.",
    "Line 4 will be left out: “a” isn't a number.",
    "Line 5 will be left out: “b” isn't a number.",
    "Line 6 will be left out: “c” isn't a number.",
    "Line 7 will be left out: “d” isn't a number.",
  ]

  tab = dialog_with(seven_lines + "\n8,e")
  expect tab.texts(css(".findings p")) == listed + ["In all, 5 lines will be left out."]
  tab.type("Pairs of numbers", seven_lines)
  expect tab.texts(css(".findings p")) == listed
}
