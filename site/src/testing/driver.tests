// Does to the page what a person would.
import test_tabs { BrowserTab, becomes_true, css, open_tab, wait }
import ../rules/curve { Point }
import ./plots { x_axis }
import ./readouts { luck_count }
import ./samples { with_stray }

// Pastes text on a new page, and leaves the data dialog open.
pub fn dialog_with(text: Str) -> BrowserTab {
  tab = open_tab("/")
  tab.paste(css("h1"), text)
  tab
}

pub fn open_with(points: [Point]) -> BrowserTab {
  tab = dialog_with(points.map(point => "{point.x}\t{point.y}").join("\n"))
  tab.click("Use this data")
  tab
}

// The stray in row 23 hides the valley's bend from the knot that's on it.
pub fn open_with_stray(y: F64 = 120.0) -> BrowserTab {
  tab = open_with(with_stray(y))
  add_knot(tab, 20.0)
  tab
}

pub fn point_at_x(tab: BrowserTab, x: F64) {
  tab.point_at(css("#trend"), x_axis(tab).pixel(x), 150.0)
}

pub fn add_knot(tab: BrowserTab, x: F64) {
  point_at_x(tab, x)
  tab.pointer_down()
  tab.pointer_up()
}

// Adds a knot where the map says that a new one would help most.
pub fn add_offered_knot(tab: BrowserTab) {
  tab.click("New")
  expect becomes_true(1s, () => tab.is_enabled(css(".lowest")))
  tab.click(css(".lowest"))
}

// Drags a knot, and doesn't let go.
pub fn hold(tab: BrowserTab, from: F64, to: F64) {
  point_at_x(tab, from)
  tab.pointer_down()
  point_at_x(tab, to)
}

pub fn move_knot(tab: BrowserTab, letter: Str, x: F64) {
  tab.type("Position of {letter}", "{x}")
  tab.press("enter")
}

pub fn toggle_row(tab: BrowserTab, row: Int) {
  if tab.is_visible("Show the table") { tab.click("Show the table") }
  tab.click("Ignore row {row}")
}

pub fn luck_button(letter: Str) -> Text { css("[aria-label='Luck at {letter}'] button") }

// Runs a knot's test to its end, and returns the count.
pub fn test_luck(tab: BrowserTab, letter: Str) -> Int {
  tab.click(luck_button(letter))
  wait(2s)
  luck_count(tab, letter) else panic("the test gave no count")
}
