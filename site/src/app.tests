import test_tabs { open_tab }
import ./helpers { are_near, drawn }
import ./rules/reference { predict }
import ./state/examples { Example }

with test_tabs

test "the page opens on an example, with its points and their least-squares line" {
  tab = open_tab("/")
  setup = Example.sign_ups.setup()
  expect are_near(drawn(tab, "#trend", ".dots"), setup.dataset.points, 0.3)

  line = drawn(tab, "#trend", ".trend")
  expect line[0].x.round() == 1.0 and line[line.size - 1].x.round() == 100.0
  for point in line {
    expect point.y.is_near(predict(setup.dataset.points, setup.model, point.x), 0.5)
  }
}
