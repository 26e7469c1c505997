import test_tabs { css, open_tab, wait }
import ./rules/curve { Point }
import ./state/examples { Example }
import ./testing/driver {
  add_knot, add_offered_knot, dialog_with, hold, move_knot, open_with, test_luck,
}
import ./testing/plots { are_near, drawn, knot_x, x_axis }
import ./testing/readouts { card }
import ./testing/samples { noisy_valley }
import ./testing/textbook { predict }

with test_tabs

test "the page opens on an example, with its points and their least-squares line" {
  tab = open_tab("/")
  setup = Example.sign_ups.setup()
  expect are_near(drawn(tab, "#trend", ".dots"), setup.dataset.points, 0.3)

  line = drawn(tab, "#trend", ".trend")
  expect line[0].x.round() == 1.0 and line[line.size - 1].x.round() == 100.0
  for point in line {
    expect point.y.is_near(predict(setup.dataset.points, setup.model, point.x), 0.5)
  }
}

test "once the example's first knot is on the true corner, its second isn't earned" {
  tab = open_tab("/")
  expect tab.texts(css(".verdict")) == ["Useful", "Too close to call"]
  move_knot(tab, "A", 44.0)
  expect tab.texts(css(".verdict")) == ["Useful", "Not earned"]
  tab.click("Reveal the truth")
  expect tab.is_visible("The true trend has one corner, at week 44. Any other bend is noise.")
}

test "the example in README.md runs as it's shown" {
  set_time_limit(120s)
  tab = dialog_with(
    "Month,Sales\n1,10\n2,14\n3,17\n4,22\n5,25\n6,30\n7,33\n8,32\n9,30\n10,29\n11,26\n12,25"
  )
  tab.click("Use this data")
  add_knot(tab, 6.8)
  move_knot(tab, "A", 7.0)
  expect card(tab) == ["Useful", "Without it 5.555", "With it 0.5889"]
  expect tab.is_visible("It lowers the withheld error by 89.4%.")
  expect test_luck(tab, "A") == 0 and card(tab)[0] == "Useful"
  tab.click("Copy")
  expect tab.copied()
    == "y = 9.83 + 3.9305(x − 1)   for x < 7\ny = 33.413 − 1.6945(x − 7)   for x ≥ 7"
}

test "five thousand rows can be pasted and dragged through" {
  set_time_limit(120s)
  tab = open_with(List.filled_by(5001, i => {
    x = F64(i) / 125.0
    Point { x, y: (x - 20.0).abs() + F64(i * i % 11) }
  }))

  for x in [10.0, 25.0, 35.0] { add_knot(tab, x) }
  hold(tab, 10.0, 11.0)
  expect knot_x(tab, "A") == 11.0
  axis = x_axis(tab)
  for x in 11..=20 { tab.point_at(css("#trend"), axis.pixel(F64(x)), 150.0) }
  expect tab.texts(css(".verdict")) == ["Useful", "Not earned", "Not earned"]
}

test "the page fits a phone" {
  tab = open_tab("/")
  tab.resize(360, 740)
  tab.click("Cubic")
  tab.click("Show the table")
  expect not tab.overflows_horizontally(css("html"))
}

test "awkward data never puts nonsense on the page" {
  set_time_limit(120s)
  (x_step, y_step, y_level) = each(
    (1.0, 0.0, 0.0),
    (1.0, 0.0, 0.1),
    (1e50, 1e50, 0.0),
    (1e-50, 1e-50, 0.0),
    (-8.64e7, 1.0, 1e12),
  )
  tab = open_with(noisy_valley()
    .map(point => Point { x: point.x * x_step, y: y_level + point.y * y_step }))
  add_offered_knot(tab)
  tab.click("Cubic")
  tab.click("Show the table")
  tab.click("Fold 5")
  wait(1s)
  expect tab.count(css(".knot")) == 1 and tab.count(css("[d*=NaN], [points*=NaN], [y1*=NaN]")) == 0
  words = tab.texts(css("main"))[0].lower_ascii()
  expect not words.contains("nan") and not words.contains("inf")
}

test "random use never panics" {
  set_time_limit(120s)
  open_tab("/").run_random_steps(80)
}
