import test_tabs { css, open_tab }
import ../testing/driver { open_with }
import ../testing/plots { are_near, drawn }
import ../testing/samples { valley }
import ../text/reading { read_pairs }

with test_tabs

test "pairs that are pasted anywhere on the page get drawn" {
  expect are_near(drawn(open_with(valley()), "#trend", ".dots"), valley(), 0.05)
}

test "pairs can be pasted straight after typing a knot's position" {
  tab = open_tab("/")
  tab.type("Position of A", "44")
  tab.press("enter")
  tab.paste("Position of A", "1\t2\n3\t4\n5\t9")
  expect tab.count(css("dialog")) == 1
  expect tab.value("Pairs of numbers") == "1\t2\n3\t4\n5\t9"
}

test "pairs reach the dialog from every stop of the Tab key" {
  set_time_limit(120s)
  tab = open_tab("/")
  tab.focus("Examples")
  while not tab.is_focused("Reshuffle") {
    tab.press("tab")
    tab.paste(css(":focus"), "1,2\n3,4")
    expect tab.count(css("dialog")) == 1
    tab.press("escape")
  }
}

test "one cell stays in a knot's field, though a spreadsheet ends it with a line break" {
  tab = open_tab("/")
  tab.paste("Position of A", each("5", "5\n", "5\r\n"))
  expect tab.count(css("dialog")) == 0 and tab.value("Position of A").trim() == "395"
}

test "a dropped file is read, and can be edited later" {
  tab = open_tab("/")
  tab.add_file("sheet.xlsx", "application/zip", [0xff, 0xfe, 0x00])
  tab.add_file("pairs.csv", "text/csv", "a;b\n1;2,5\n2;3\n3;7".bytes)
  tab.drop_files(css("h1"), ["sheet.xlsx"])
  expect tab.has_text(css(".findings"), "That file isn't UTF-8 text.")
  tab.drop_files(css("dialog h2"), ["pairs.csv"])
  tab.click("Use this data")
  tab.click("Paste data")
  tab.click("Edit the current data")
  expect tab.value("Pairs of numbers") == "a,b\n1,2.5\n2,3\n3,7\n"
}

test "a paste that would freeze the tab is turned away, even in the field" {
  tab = open_tab("/")
  tab.paste(css("h1"), "1,2")
  tab.paste("Pairs of numbers", "1,2\n".repeat(500_001))
  expect tab.has_text(css(".findings"), "That's over 25,000 lines")
  expect tab.value("Pairs of numbers") == "1,2"
}

test "25,000 lines are taken, but a second paste can't add another" {
  set_time_limit(120s)
  tab = open_tab("/")
  tab.paste(css("h1"), "1,2\n3,4\n5,9\n" + "\n".repeat(24_997))
  expect tab.is_enabled("Use this data")
  tab.paste("Pairs of numbers", "7,7\n")
  expect tab.is_disabled("Use this data")
  expect tab.has_text(css(".findings"), "That's over 25,000 lines")
}

test "a file that's too long is turned away, even with old Mac line endings or none" {
  tab = open_tab("/")
  tab.add_file("long.csv", "text/csv", each("1,2\r".repeat(25_001), "1".repeat(3_000_001)).bytes)
  tab.drop_files(css("h1"), ["long.csv"])
  expect tab.value("Pairs of numbers").size == 0
  expect tab.has_text(css(".findings"), "That's over")
}

test "data that's right at the limit can be edited" {
  set_time_limit(120s)
  pasted = "1,2\n".repeat(25_000)
  expect not is_too_long(pasted)
  expect not is_too_long(read_pairs(pasted).dataset.to_text())
}
