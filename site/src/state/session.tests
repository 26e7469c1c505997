import test_tabs { css, open_tab }
import ../testing/driver { add_knot, hold, open_with, open_with_stray, point_at_x, toggle_row }
import ../testing/plots { knot_x, shows_fit }
import ../testing/readouts { card, ticked_rows }
import ../testing/samples { corners_at, noisy_valley, valley }

with test_tabs

test "a whole drag is one step to undo, and a mere press or a refusal is none" {
  tab = open_with(valley())
  add_knot(tab, 10.0)
  hold(tab, 10.0, 15.0)
  point_at_x(tab, 25.0)
  tab.pointer_up()
  hold(tab, 25.0, 25.1)
  tab.pointer_up()
  add_knot(tab, 39.5)
  tab.click("Undo")
  expect shows_fit(tab, ".trend", valley(), corners_at([10.0])) and tab.count(css(".notice")) == 0
  tab.press("ctrl+shift+z")
  expect knot_x(tab, "A") == 25.0 and tab.is_disabled("Redo")
}

test "undo in the middle of a drag takes back just that drag" {
  tab = open_with(valley())
  add_knot(tab, 10.0)
  hold(tab, 10.0, 15.0)
  tab.press("ctrl+z")
  point_at_x(tab, 25.0)
  tab.pointer_up()
  expect knot_x(tab, "A") == 10.0
}

test "new data ends a drag, and so does removing its knot" {
  tab = open_with(valley())
  add_knot(tab, 10.0)
  hold(tab, 10.0, 15.0)
  tab.press("delete")
  tab.pointer_up()
  tab.click("Undo")
  expect knot_x(tab, "A") == 10.0

  hold(tab, 10.0, 15.0)
  tab.press_in("Examples", "enter")
  tab.press_in("Energy use and the weather", "enter")
  point_at_x(tab, 25.0)
  tab.pointer_up()
  expect knot_x(tab, "A") == 13.0
}

test "undo brings back data that an example replaced, and a reload keeps it all" {
  tab = open_with(valley())
  add_knot(tab, 10.0)
  tab.click("Reshuffle")
  totals = tab.texts(css(".total"))
  tab.click("Examples")
  tab.click("Bends that aren't there")
  tab.click("Undo")
  tab.reload()
  expect shows_fit(tab, ".trend", valley(), corners_at([10.0]))
  expect tab.is_visible("Split no. 2") and tab.texts(css(".total")) == totals
}

test "each tick or untick is one step to undo, and ticks outlast a reload" {
  tab = open_with_stray()
  for row in [23, 31] { toggle_row(tab, row) }
  expect tab.is_visible("The 41 rows, 2 ignored")
  expect card(tab)[1..] == ["Without it 9.292", "With it 3.401"]
  tab.click("Undo")
  expect ticked_rows(tab) == ["23"] and tab.texts(css(".total"))[0] == "3.366"
  tab.click("Redo")
  tab.reload()
  expect ticked_rows(tab) == ["23", "31"] and tab.texts(css(".total"))[0] == "3.401"
  expect ticked_rows(open_tab("/")) == ["23", "31"]

  // The box still has the focus.
  toggle_row(tab, 23)
  expect ticked_rows(tab) == ["31"]
  tab.press("ctrl+z")
  expect ticked_rows(tab) == ["23", "31"] and tab.is_disabled("Undo")
}

test "a reshuffle deals to an ignored row too, which stays ignored" {
  tab = open_with_stray()
  toggle_row(tab, 23)
  tab.click("Reshuffle")
  expect tab.is_visible("Split no. 2") and tab.texts(css("tbody tr")).has("23 22 120 1")
  expect ticked_rows(tab) == ["23"] and card(tab)[1..] == ["Without it 9.201", "With it 3.246"]
  toggle_row(tab, 23)
  expect card(tab) == ["Not earned", "Without it 17.65", "With it 17.68"]
}

test "editing the current data gives every row, and accepting it clears the ticks" {
  tab = open_with_stray()
  toggle_row(tab, 23)
  for button in ["Paste data", "Edit the current data"] { tab.click(button) }
  expect tab.has_text(css(".findings"), "41 rows") and tab.is_checked("Keep the knots")
  tab.click("Use this data")
  expect ticked_rows(tab) == [] and tab.texts(css(".total"))[0] == "17.5"
  tab.click("Undo")
  expect ticked_rows(tab) == ["23"] and tab.texts(css(".total"))[0] == "3.366"
}

test "an example opens with no row ignored, even if it's the one on show" {
  tab = open_tab("/")
  toggle_row(tab, 3)
  expect tab.is_visible("The 100 rows, 1 ignored")
  for button in ["Examples", "Sign-ups that stalled"] { tab.click(button) }
  expect tab.is_visible("The 100 rows") and ticked_rows(tab) == []
}

test "a tick keeps the shape, the knots and the selection, and so does undoing one made in a drag" {
  tab = open_with_stray()
  tab.resize(1280, 2000)  // So that the chart and the table are both in view.
  tab.click("Quadratic")
  add_knot(tab, 30.0)
  toggle_row(tab, 23)
  expect tab.texts(css(".knot .place")) == ["20", "30"]
  expect tab.texts(css(".selected h3, [aria-label^=Shape] [aria-pressed=true]"))
    == ["Quadratic", "Knot B"]

  hold(tab, 20.0, 15.0)
  tab.press_in("Ignore row 5", "space")
  point_at_x(tab, 10.0)
  tab.pointer_up()
  expect knot_x(tab, "A") == 15.0 and ticked_rows(tab) == ["5", "23"]
  tab.click("Undo")
  expect knot_x(tab, "A") == 15.0 and ticked_rows(tab) == ["23"]
  tab.click("Undo")
  expect knot_x(tab, "A") == 20.0 and ticked_rows(tab) == ["23"]
}

test "undo keeps the latest 200 steps" {
  set_time_limit(240s)
  tab = open_with(noisy_valley())
  add_knot(tab, 10.0)
  tab.focus(css(".knot"))
  for _ in 0..201 { tab.press("shift+right") }
  expect knot_x(tab, "A") == 30.1
  for _ in 0..199 { tab.click("Undo") }
  expect knot_x(tab, "A") == 10.2 and tab.is_enabled("Undo")
  tab.click("Undo")
  expect knot_x(tab, "A") == 10.1 and tab.is_disabled("Undo")
}
