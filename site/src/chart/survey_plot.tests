import random
import test_tabs { BrowserTab, becomes_true, css, wait }
import ../rules/model { Model }
import ../state/setup { Setup }
import ../testing/driver {
  add_knot, hold, move_knot, open_with, open_with_stray, test_luck, toggle_row,
}
import ../testing/numerals { number }
import ../testing/plots { drawn, knot_x, y_axis }
import ../testing/readouts { luck_count }
import ../testing/samples { corners_at, dealt, noisy_valley, valley, with_stray }
import ../testing/textbook { typical, withheld_errors }
import ../text/numbers { figure }
import ../text/reading { Dataset }

with test_tabs

test "the map has the textbook's withheld error at each place, on the current split" {
  tab = open_with(noisy_valley())
  add_knot(tab, 10.0)
  tab.click("Reshuffle")
  wait(1s)
  without = typical(withheld_errors(dealt(noisy_valley(), shuffle: 2), Model { shape: :straight }))
  expect tab.texts(css(".level")) == ["{figure(without)} without it"]

  profile = drawn(tab, "#survey", ".profile")
  expect profile.size > 100
  for i in 0..profile.size by 20 {
    errors =
      withheld_errors(dealt(noisy_valley(), shuffle: 2), corners_at([profile[i].x.round_to(1)]))
    expect profile[i].y.is_near(typical(errors), 0.02)
  }
}

test "the map follows a tick, and has the textbook's withheld error on the other rows" {
  tab = open_with_stray()
  wait(1s)
  expect tab.texts(css(".level")) == ["17.32 without it"]
  toggle_row(tab, 23)
  wait(1s)
  expect tab.texts(css(".level")) == ["9.166 without it"]

  profile = drawn(tab, "#survey", ".profile")
  expect profile.size > 100
  for i in 0..profile.size by 20 {
    errors =
      withheld_errors(dealt(with_stray(), ignored: [22]), corners_at([profile[i].x.round_to(1)]))
    expect profile[i].y.is_near(typical(errors), 0.02)
  }
}

test "a far-off x that's ignored doesn't spread out the places that are tried" {
  tab = open_with(valley() + [Point { x: 2500.0, y: 0.0 }])
  toggle_row(tab, 42)
  wait(1s)
  expect drawn(tab, "#survey", ".profile").size > 100 and tab.is_visible("Add one at 20")
}

test "a knot can be added at the lowest place, or moved there" {
  tab = open_with(valley())
  expect becomes_true(1s, () => tab.is_visible("Add one at 20"))
  tab.click("Add one at 20")
  tab.press_in(css(".knot"), "right")
  tab.click("Move A to 20")
  expect knot_x(tab, "A") == 20.0 and tab.is_disabled("No better place found")
}

test "with three rows there's no room for a knot" {
  tab = open_with(valley()[..3])
  expect becomes_true(1s, () => tab.has_text(css("#survey"), "No place was found"))
}

test "the keyboard can add a knot where one far-off x crowds the rest together" {
  tab = open_with(valley() + [Point { x: 9999.0, y: 9989.0 }])
  expect becomes_true(1s, () => tab.is_visible("Add one at 20"))
  tab.press_in("Add one at 20", "enter")
  expect knot_x(tab, "A") == 20.0
}

test "a new knot is offered just when some place has room, however the xs are spread" {
  set_time_limit(120s)
  size = each(4..16)
  var rng = random.new(size)
  points = List.filled_by(size, _ => Point { x: (8.0 * rng.normal()).exp(), y: rng.normal() })
  dataset = Frozen.of(Dataset { points })
  has_room = points.any(point => Setup { dataset, model: corners_at([point.x]) }.refusal() is none)
  tab = open_with(points)
  wait(1s)
  expect tab.is_enabled(css(".lowest")) == has_room
}

// The level that the label gives, which has to be where the line is drawn, and on the plot.
fn luck_level(tab: BrowserTab) -> F64 {
  level = number(tab.texts(css(".luck-level"))[0].words().list()[1])
  pixel = number(tab.attribute(css(".luck-line"), "y1") else "")
  expect 6.0 <= pixel <= 100.0 and y_axis(tab, "#survey").pixel(level).is_near(pixel, 0.5)
  level
}

test "a tested knot's map has the level that it must get under, which a drag doesn't move" {
  set_time_limit(120s)
  tab = open_with(noisy_valley())
  add_knot(tab, 20.0)
  wait(1s)
  expect tab.count(css(".luck-line")) == 0
  _ = test_luck(tab, "A")
  level = luck_level(tab)
  expect 4.6 < level < 7.0

  hold(tab, 20.0, 7.0)
  expect luck_level(tab) == level
  tab.pointer_up()
  for x in 10..=18 {
    move_knot(tab, "A", F64(x))
    is_under = typical(withheld_errors(dealt(noisy_valley()), corners_at([F64(x)]))) < level
    expect luck_count(tab, "A") is some(count) and (count <= 4) == is_under
  }

  tab.click("New")
  wait(1s)
  expect tab.count(css(".level")) == 1 and tab.count(css(".luck-line")) == 0
}

test "the map makes room for a level that no place gets under" {
  set_time_limit(120s)
  tab = open_with(List.filled_by(30, x => Point { x: F64(x), y: F64(x * x * 7 % 11) }))
  add_knot(tab, 15.0)
  _ = test_luck(tab, "A")
  level = luck_level(tab)
  expect drawn(tab, "#survey", ".profile").all(point => point.y > level)
}
