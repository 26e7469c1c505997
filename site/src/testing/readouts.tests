// Reads what the cards, the table, the download and the data dialog say.
import csv
import test_tabs { BrowserTab, css }
import ./numerals { number }

// The only knot's verdict, and the withheld errors without it and with it.
pub fn card(tab: BrowserTab) -> List<Text> { tab.texts(css(".verdict, .comparison > div"))[..3] }

// What a knot's card says about luck, a sentence at a time.
pub fn luck_notes(tab: BrowserTab, letter: Str) -> List<Text> {
  tab.texts(css("[aria-label='Luck at {letter}'] p"))
}

pub fn luck_count(tab: BrowserTab, letter: Str) -> Int? {
  note = try luck_notes(tab, letter).first()
  (try (try note.strip_prefix("Luck did as well in ")).strip_suffix(
    " of 99 made-up series."
  )).to_int()
}

// The numbers of the rows whose Ignore box is ticked.
pub fn ticked_rows(tab: BrowserTab) -> List<Text> {
  if tab.is_visible("Show the table") { tab.click("Show the table") }
  tab.texts(css(".rows tr:has(input:checked)")).map(line => Text(line.cut(' ').0))
}

pub fn downloaded(tab: BrowserTab) -> Text {
  tab.click("Download CSV")
  files = tab.downloads()
  files[files.size - 1].text()
}

// The fitted value that the download has for a row, counting from 1.
pub fn fitted(tab: BrowserTab, row: Int) -> F64 { number(csv.rows(downloaded(tab), ',')[row][3]) }

// The decimal mark that the dialog shows, and then all that it says of the text.
pub fn dialog_says(tab: BrowserTab) -> List<Text> {
  tab.texts(css("[aria-label='Decimal mark'] [aria-pressed=true], .findings p"))
}
