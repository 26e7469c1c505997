import test_tabs { css }
import ../rules/split { deal }
import ../testing/driver { add_knot, hold, open_with, point_at_x }
import ../testing/plots { knot_x, purple_points }
import ../testing/samples { corners_at, dealt, noisy_valley, points_of }
import ../testing/textbook { typical, withheld_errors }
import ../text/numbers { figure }

with test_tabs

test "the split holds still in a drag, and a reshuffle ends the drag" {
  tab = open_with(noisy_valley())
  add_knot(tab, 10.0)
  tab.click("Fold 1")
  before = purple_points(tab)
  hold(tab, 10.0, 22.0)
  expect purple_points(tab) == before

  tab.press_in("Reshuffle", "enter")
  point_at_x(tab, 30.0)
  tab.pointer_up()
  expect purple_points(tab) != before and knot_x(tab, "A") == 22.0
  error = typical(withheld_errors(dealt(noisy_valley(), shuffle: 2), corners_at([22.0])))
  expect tab.is_visible("Split no. 2") and tab.texts(css(".total"))[0] == figure(error)
}

test "the split holds through a refusal and past another knot, however the drag ends" {
  set_time_limit(120s)
  tab = open_with(noisy_valley())
  add_knot(tab, 10.0)
  add_knot(tab, 20.0)
  tab.click("Reshuffle")
  tab.click("Fold 3")
  before = purple_points(tab)
  for (key, lands_at) in [("escape", 10.0), ("ctrl+z", 10.0), ("", 30.0)] {
    hold(tab, 10.0, 20.0)
    expect tab.count(css(".notice")) == 1 and purple_points(tab) == before
    point_at_x(tab, 30.0)
    expect knot_x(tab, "A") == 30.0 and purple_points(tab) == before
    if not key.is_empty() { tab.press(key) }
    tab.pointer_up()
    expect knot_x(tab, "A") == lands_at and tab.count(css(".notice")) == 0
    expect purple_points(tab) == before and tab.is_visible("Split no. 2")
  }
}

test "a reshuffle skips a split that would withhold both of the rows at one x together" {
  points = points_of([0.0, 0.0, 0.0, 0.0, 1.0, 1.0].map(x => (x, 1.0)))
  third = deal(points, 3)
  expect third[4].fold == third[5].fold

  tab = open_with(points)
  for number in [2, 4] {
    tab.click("Reshuffle")
    expect tab.is_visible("Split no. {number}")
  }
}

test "a reshuffle that finds no split says so, changes nothing and is no step to undo" {
  tab = open_with(noisy_valley())
  for x in [9.0, 14.0, 19.0] { add_knot(tab, x) }
  tab.click("Cubic")
  expect tab.texts(css(".total"))[0] == "5.727"
  tab.click("Reshuffle")
  expect tab.is_visible("No other split was found that leaves every piece enough points.")
  expect tab.is_visible("Split no. 1") and tab.texts(css(".total"))[0] == "5.727"

  tab.click("Undo")
  expect tab.texts(css("[aria-label^=Shape] [aria-pressed=true]")) == ["Straight"]
  expect tab.texts(css(".total"))[0] == "3.841"
}
