import test_tabs { BrowserTab, css }
import ../rules/curve { Point }
import ../testing/driver { add_knot, move_knot, open_with }
import ../testing/readouts { card }
import ../testing/samples { noisy_valley }

with test_tabs

// The pieces' shape, each knot's joint and both totals.
fn choices_and_totals(tab: BrowserTab) -> List<Text> {
  shape = tab.texts(css("[aria-label^=Shape] [aria-pressed=true]"))
  shape + tab.texts(css("[aria-label^=Joint] [aria-pressed=true]")) + tab.texts(css(".total"))
}

test "a smooth knot is remembered through straight pieces, until another is made smooth" {
  tab = open_with(noisy_valley())
  for x in [15.0, 30.0] { add_knot(tab, x) }
  tab.click(css("[aria-label='Joint at A'] button", text: "Smooth"))
  expect choices_and_totals(tab) == ["Quadratic", "Smooth", "Sharp", "4.088", "3.355"]
  tab.click("Straight")
  expect choices_and_totals(tab) == ["Straight", "Sharp", "Sharp", "4.528", "4.138"]
  tab.click("Quadratic")
  expect choices_and_totals(tab) == ["Quadratic", "Smooth", "Sharp", "4.088", "3.355"]

  tab.click("Straight")
  tab.click(css("[aria-label='Joint at B'] button", text: "Smooth"))
  expect choices_and_totals(tab) == ["Quadratic", "Sharp", "Smooth", "4.212", "3.425"]
}

test "a card gives a tenfold rise in the withheld error as over 999%" {
  tab = open_with(noisy_valley() + [Point { x: 9999.0, y: 30.0 }])
  add_knot(tab, 30.0)
  move_knot(tab, "A", 36.0)
  expect card(tab) == ["Not earned", "Without it 721.2", "With it 8351"]
  expect tab.texts(css(".reason")) == ["It raises the withheld error by over 999%."]
}
