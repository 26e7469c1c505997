import test_tabs { css, open_tab }
import ./helpers { are_near, drawn }
import ./rules/reference { predict }
import ./state/examples { Example }

with test_tabs

test "the page opens on an example, with its points and their least-squares line" {
  tab = open_tab("/")
  setup = Example.sign_ups.setup()
  expect are_near(drawn(tab, "#trend", ".dots"), setup.dataset.points, 0.3)

  line = drawn(tab, "#trend", ".trend")
  expect line[0].x.round() == 1.0 and line[line.size - 1].x.round() == 100.0
  for point in line {
    expect point.y.is_near(predict(setup.dataset.points, setup.model, point.x), 0.5)
  }
}

test "once the example's first knot is on the true corner, its second isn't earned" {
  tab = open_tab("/")
  expect tab.texts(css(".verdict")) == ["Useful", "Too close to call"]
  tab.type("Position of A", "44")
  tab.press("enter")
  expect tab.texts(css(".verdict")) == ["Useful", "Not earned"]
  tab.click("Reveal the truth")
  expect tab.is_visible("The true trend has one corner, at week 44. Any other bend is noise.")
}
