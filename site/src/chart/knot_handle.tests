import test_tabs { BrowserTab, css }
import ../rules/curve { Point }
import ../testing/driver { add_knot, hold, open_with, point_at_x }
import ../testing/plots { knot_x, shows_fit, x_axis }
import ../testing/samples { corners_at, noisy_valley, valley }

with test_tabs

fn with_knot_at(x: F64) -> BrowserTab {
  tab = open_with(valley())
  add_knot(tab, x)
  tab
}

test "the line is refitted during a drag, and stays once it's over" {
  tab = with_knot_at(10.0)
  expect shows_fit(tab, ".trend", valley(), corners_at([10.0]))
  hold(tab, 10.0, 25.5)
  expect shows_fit(tab, ".trend", valley(), corners_at([25.5]))
  tab.pointer_up()
  point_at_x(tab, 25.7)
  expect knot_x(tab, "A") == 25.5 and tab.count(css(".knot")) == 1
}

test "a knot won't go where it leaves a piece too few points" {
  tab = with_knot_at(10.0)
  hold(tab, 10.0, 36.5)
  expect tab.count(css(".refused-piece")) == 0
  point_at_x(tab, 38.5)
  tab.pointer_up()
  expect knot_x(tab, "A") == 36.5 and tab.count(css(".refused-piece")) == 1
  expect tab.has_text(css(".notice"), "Refused. Too few points from 38.5 on.")

  add_knot(tab, 35.2)
  expect tab.has_text(css(".notice"), "Too few points between 35.2 and 36.5.")
  expect tab.count(css(".knot")) == 1
}

test "a knot can be dragged past another" {
  tab = with_knot_at(10.0)
  add_knot(tab, 20.0)
  hold(tab, 10.0, 20.0)
  expect knot_x(tab, "A") == 10.0
  point_at_x(tab, 27.0)
  point_at_x(tab, 30.0)
  expect knot_x(tab, "A") == 30.0 and knot_x(tab, "B") == 20.0
}

test "Escape puts a dragged knot back for good" {
  tab = with_knot_at(10.0)
  hold(tab, 10.0, 25.0)
  tab.press("escape")
  point_at_x(tab, 30.0)
  tab.pointer_up()
  expect shows_fit(tab, ".trend", valley(), corners_at([10.0]))
}

test "a touch that's interrupted puts a dragged knot back" {
  tab = with_knot_at(10.0)
  tab.finger_down(css("#trend"), x_axis(tab).pixel(10.0), 150.0)
  tab.finger_move(css("#trend"), x_axis(tab).pixel(25.0), 150.0)
  expect knot_x(tab, "A") == 25.0
  tab.cancel_touch()
  expect knot_x(tab, "A") == 10.0
}

test "the keys move a knot and remove it" {
  tab = with_knot_at(10.0)
  tab.press_in(css(".knot"), "right")
  tab.press("shift+left")
  expect knot_x(tab, "A") == 10.9
  tab.press("delete")
  expect tab.count(css(".knot")) == 0
}

test "a thirteenth knot is turned down" {
  tab = open_with(List.filled_by(70, x => Point { x: F64(x), y: F64(x % 7) }))
  for i in 1..=13 { add_knot(tab, 5.0 * F64(i) - 0.5) }
  expect tab.count(css(".knot")) == 12 and tab.is_visible("A line can have 12 knots at most.")
}

test "the dashed line is the fit without the selected knot" {
  tab = with_knot_at(10.0)
  add_knot(tab, 25.0)
  expect shows_fit(tab, ".ghost-line", valley(), corners_at([10.0]))
  tab.focus(css("[aria-label='Knot A']"))
  expect shows_fit(tab, ".ghost-line", valley(), corners_at([25.0]))
}

test "a second finger takes over, and the first knot stays where it was left" {
  tab = with_knot_at(10.0)
  add_knot(tab, 30.0)
  (chart, axis) = (css("#trend"), x_axis(tab))
  tab.finger_down(chart, axis.pixel(10.0), 150.0)
  tab.finger_move(chart, axis.pixel(15.0), 150.0)
  tab.finger_down(chart, axis.pixel(30.0), 150.0, finger: 2)
  tab.finger_up()
  tab.finger_move(chart, axis.pixel(25.0), 150.0, finger: 2)
  tab.finger_up(finger: 2)
  expect knot_x(tab, "A") == 15.0 and knot_x(tab, "B") == 25.0
}

test "a position that's typed but not entered survives a click on Smooth" {
  tab = with_knot_at(10.0)
  tab.type("Position of A", "18")
  tab.click("Smooth")
  expect tab.attribute(css(".knot"), "aria-valuetext")?.starts_with("18, Smooth") == true
}

test "Up and Down move a knot, an arrow with Ctrl doesn't, and Backspace removes it" {
  tab = open_with(noisy_valley())
  add_knot(tab, 20.0)
  tab.focus(css(".knot"))
  for (keys, x) in [("up", 21.0), ("shift+down", 20.9), ("ctrl+right", 20.9)] {
    tab.press(keys)
    expect knot_x(tab, "A") == x
  }

  tab.press("backspace")
  expect tab.count(css(".knot")) == 0
}
