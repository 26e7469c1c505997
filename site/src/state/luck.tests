// How long a result or a running test lasts.
import test_tabs { BrowserTab, css, wait }
import ../rules/curve { Point }
import ../testing/driver {
  add_offered_knot, luck_button, move_knot, open_with, test_luck, toggle_row,
}
import ../testing/plots { knot_x }
import ../testing/readouts { luck_count }
import ../testing/samples { noisy_valley }

with test_tabs

// Few rows, to keep each hunt short.
fn rows() -> List<Point> { noisy_valley()[10..38] }

// A is at 20 and B at 26, and the step that Undo would take back moved B.
fn two_knots() -> BrowserTab {
  tab = open_with(rows())
  tab.click("Quadratic")
  add_offered_knot(tab)
  move_knot(tab, "A", 20.0)
  add_offered_knot(tab)
  for x in [27.0, 26.0] { move_knot(tab, "B", x) }
  tab
}

fn start_test(tab: BrowserTab, letter: Str) {
  tab.click(luck_button(letter))
  wait(100ms)
  expect tab.texts(luck_button(letter)) == ["Stop"] and luck_count(tab, letter) is none
}

fn is_running(tab: BrowserTab) -> Bool { tab.count(css(".luck progress")) > 0 }

type Upset =
  | new_data
  | split
  | shape
  | own_joint
  | move_other
  | remove_other
  | add_other
  | undo
  | ignore_row

fn upset_a(tab: BrowserTab, upset: Upset) {
  match upset {
    :new_data => {
      lines = rows().map(point => "{point.x}\t{if point.x == 33.0 { 0.0 } else { point.y }}")
      tab.paste(css("h1"), lines.join("\n"))
      tab.click("Keep the knots")
      tab.click("Use this data")
    }
    :split => tab.click("Reshuffle")
    :shape => tab.click("Cubic")
    :own_joint => tab.click(css("[aria-label='Joint at A'] button", text: "Smooth"))
    :move_other => move_knot(tab, "B", 29.0)
    :remove_other => tab.click("Remove B")
    :add_other => add_offered_knot(tab)
    :undo => tab.click("Undo")
    :ignore_row => toggle_row(tab, 4)
  }
}

test "any change but moving the tested knot drops its result or test, and Undo brings back neither" {
  set_time_limit(120s)
  is_finished = each(true, false)
  tab = two_knots()
  for upset in Upset.all {
    if is_finished { _ = test_luck(tab, "A") } else { start_test(tab, "A") }
    upset_a(tab, upset)
    expect luck_count(tab, "A") is none and not is_running(tab)
    tab.click(if upset == :undo { "Redo" } else { "Undo" })
    wait(2s)
    expect tab.texts(css(".knot .place")) == ["20", "26"] and luck_count(tab, "A") is none
  }
}

test "moving the tested knot by any means, or selecting another, keeps its result or its test" {
  set_time_limit(120s)
  tab = two_knots()
  count = test_luck(tab, "A")
  if each(true, false) { start_test(tab, "A") }
  tab.press_in(css("[aria-label='Knot A']"), "right")
  for x in [500.0, 32.0, 17.0] { move_knot(tab, "A", x) }
  tab.click("Undo")
  expect knot_x(tab, "A") == 32.0
  for button in ["Redo", "Try B", "New", "Fold 1"] { tab.click(button) }
  move_knot(tab, "A", 20.0)
  wait(2s)
  expect luck_count(tab, "A") == count
}

test "a new knot doesn't inherit the result of a removed one that had its letter" {
  set_time_limit(120s)
  tab = two_knots()
  _ = test_luck(tab, "A")
  tab.click("Remove A")
  add_offered_knot(tab)
  expect tab.texts(luck_button("A")) == ["Test against luck"] and luck_count(tab, "A") is none
}

test "a test shows its progress, and has no count if Stop or another test ends it" {
  set_time_limit(120s)
  tab = two_knots()
  start_test(tab, "A")
  early = tab.texts(css(".progress-text"))
  wait(300ms)
  expect early[0].ends_with(" of 99") and tab.texts(css(".progress-text")) != early
  tab.click("Stop")
  expect not is_running(tab) and tab.is_focused(luck_button("A"))
  wait(2s)
  expect luck_count(tab, "A") is none

  start_test(tab, "A")
  start_test(tab, "B")
  expect tab.texts(css(".luck button")) == ["Test against luck", "Stop"]
  wait(2s)
  expect luck_count(tab, "A") is none and not is_running(tab)
  expect luck_count(tab, "B") == test_luck(tab, "B")
}
