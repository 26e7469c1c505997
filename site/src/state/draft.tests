import csv
import test_tabs { BrowserTab, css, open_tab }
import ../testing/driver { dialog_with, open_with }
import ../testing/readouts { dialog_says }
import ../testing/samples { valley }
import ./intake

with test_tabs

test "typed rows survive a reload" {
  tab = open_tab("/")
  tab.click("Paste data")
  tab.type("Pairs of numbers", "1,2\n3,4")
  tab.reload()
  tab.click("Paste data")
  expect tab.value("Pairs of numbers") == "1,2\n3,4"
}

test "typed rows can be brought back after a paste beside the field" {
  tab = open_tab("/")
  tab.click("Paste data")
  tab.type("Pairs of numbers", "1,2\n3,4")
  tab.paste("Keep the knots", "5,9")
  tab.click("Bring back earlier text")
  expect tab.value("Pairs of numbers") == "1,2\n3,4"
}

test "every text that's replaced, in whatever way, can be brought back" {
  set_time_limit(120s)
  tab = open_with(valley()[..3])
  tab.click("Paste data")
  tab.type("Pairs of numbers", "typed")
  for text in ["second", "third"] {
    match each("paste", "close and paste", "drop") {
      "paste" => tab.paste("Cancel", text)
      "close and paste" => {
        tab.press_in("Cancel", "escape")
        tab.paste(css("h1"), text)
      }
      else => {
        tab.add_file(text, "text/csv", text.bytes)
        tab.drop_files(css("dialog h2"), [text])
      }
    }
  }

  for text in ["second", "typed", "third"] {
    tab.click("Bring back earlier text")
    expect tab.value("Pairs of numbers") == text
  }
}

const sales = "1;950\n2;1.200\n3;1.350\n4;980\n5;1.100"

const sales_warning =
  "“1.200” could be 1200 or 1.2. Pick Comma for the first, or Point for the second."

fn fitted_ys(tab: BrowserTab) -> List<Text> {
  tab.click("Use this data")
  tab.click("Download CSV")
  csv.rows(tab.downloads()[0].text(), ',')[1..].map(cells => cells[2])
}

test "European thousands start on Comma, with a warning that goes once she picks" {
  tab = dialog_with(sales)
  expect dialog_says(tab) == ["Comma", "5 rows: x from 1 to 5, y from 950 to 1350.", sales_warning]
  tab.click("Point")
  expect dialog_says(tab) == ["Point", "5 rows: x from 1 to 5, y from 1.1 to 980."]
}

test "a pick lasts through typing and a reload, and its numbers are the ones fitted" {
  tabbed = sales.replace(";", "\t")
  tab = dialog_with(tabbed)
  expect dialog_says(tab) == ["Point", "5 rows: x from 1 to 5, y from 1.1 to 980.", sales_warning]
  tab.click("Comma")
  tab.type("Pairs of numbers", tabbed + "\n6\t1.400")
  tab.reload()
  tab.click("Paste data")
  expect dialog_says(tab) == ["Comma", "6 rows: x from 1 to 6, y from 950 to 1400."]
  expect fitted_ys(tab) == ["950", "1200", "1350", "980", "1100", "1400"]
}

test "the current data is edited on Point, whatever was picked before" {
  tab = dialog_with("1\t1.125\n2\t2.375\n3\t3.625\n4\t4.875")
  for button in ["Use this data", "Paste data", "Comma", "Edit the current data"] {
    tab.click(button)
  }

  expect dialog_says(tab) == ["Point", "4 rows: x from 1 to 4, y from 1.125 to 4.875."]
}

table Step        | replaces_text: Bool {
  type_a_line     | false
  paste_a_line    | false
  paste_too_much  | false
  paste_over_all  | true
  clear_and_paste | true
  paste_beside    | true
  drop_a_file     | true
  bring_back      | true
}

test "a pick holds until its text is replaced, and what the dialog shows is what's fitted" {
  set_time_limit(240s)
  (three_lines, last_line) = ("1\t1.100\n2\t1.200\n3\t1.300", "\n4\t1.400")
  (field, four_lines) = ("Pairs of numbers", three_lines + last_line)
  step = each(Step.all)
  tab = dialog_with(four_lines)
  tab.paste("Cancel", if step == :paste_too_much { four_lines[..] } else { three_lines })
  tab.click("Comma")
  match step {
    :type_a_line => tab.type(field, four_lines)
    :paste_a_line => tab.paste(field, last_line)
    :paste_too_much => tab.paste("Cancel", "1\n".repeat(25_001))
    :paste_over_all => {
      tab.press_in(field, "ctrl+a")
      tab.paste(field, four_lines)
    }
    :clear_and_paste => {
      tab.type(field, "")
      tab.paste(field, four_lines)
    }
    :paste_beside => tab.paste("Cancel", four_lines)
    :drop_a_file => {
      tab.add_file("sales.tsv", "text/plain", four_lines.bytes)
      tab.drop_files(css("dialog h2"), ["sales.tsv"])
    }
    :bring_back => tab.click("Bring back earlier text")
  }

  (mark, ys) = if step.replaces_text {
    ("Point", ["1.1", "1.2", "1.3", "1.4"])
  } else {
    ("Comma", ["1100", "1200", "1300", "1400"])
  }

  said = dialog_says(tab).filter(line => line != intake.too_long)
  expect said[..2] == [mark, "4 rows: x from 1 to 4, y from {ys[0]} to {ys[3]}."]
  expect tab.has_text(css(".findings"), "“1.100” could be") == step.replaces_text
  tab.reload()
  tab.click("Paste data")
  expect dialog_says(tab) == said
  expect fitted_ys(tab).join(" ") == ys.join(" ")
}

test "a paste over a whole file drops the pick, whatever its line endings and letters" {
  tab = open_tab("/")
  tab.add_file("sales.csv", "text/csv", "\u{feff}Année;Ventes (€)\r\n1;950\r\n2;1.200".bytes)
  tab.drop_files(css("h1"), ["sales.csv"])
  tab.click("Point")
  tab.press_in("Pairs of numbers", "ctrl+a")
  tab.paste("Pairs of numbers", sales)
  expect dialog_says(tab) == ["Comma", "5 rows: x from 1 to 5, y from 950 to 1350.", sales_warning]
}

test "picking the mark that was guessed ends the warning" {
  tab = dialog_with(sales)
  tab.click("Comma")
  expect dialog_says(tab) == ["Comma", "5 rows: x from 1 to 5, y from 950 to 1350."]
}
