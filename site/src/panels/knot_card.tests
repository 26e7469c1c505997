import test_tabs { BrowserTab, css, open_tab }
import ../rules/curve { Point }
import ../rules/model { Model }
import ../rules/split { deal }
import ../state/examples { Example }
import ../testing/driver { add_knot, add_offered_knot, move_knot, open_with }
import ../testing/numerals { number }
import ../testing/plots { knot_x, shows_fit }
import ../testing/readouts { card }
import ../testing/samples { corners_at, drifting_clock, noisy_valley, valley, with_far_off_x }
import ../testing/textbook { typical, withheld_errors }
import ../text/numbers { figure }

with test_tabs

test "each card has its own knot's figures, and one that's too close to call says so" {
  setup = Example.sign_ups.setup()
  (points, model) = (setup.dataset.points, setup.model)
  rows = deal(points, 1)
  with_both = withheld_errors(rows, model)
  tab = open_tab("/")
  for i, (verdict, doubt) in [(".useful", ""), (".unclear", ", which could be luck")] {
    without = withheld_errors(rows, Model { ..model, knots: [model.knots[1 - i]] })
    var gains = List.filled(5, 0.0)
    for at, row in rows {
      gains[row.fold] += without[at].powi(2) - with_both[at].powi(2)
    }

    expect tab.texts(css("{verdict} h3")) == ["Knot {["A", "B"][i]}"]
    expect tab.texts(css("{verdict} .comparison > div")) == [
      "Without it {figure(typical(without))}",
      "With it {figure(typical(with_both))}",
      "Folds helped {gains.count(gain => gain > 0.0)} of 5",
    ]
    percent = 100.0 - 100.0 * typical(with_both) / typical(without)
    expect tab.texts(css("{verdict} .reason"))
      == ["It lowers the withheld error by {percent.to_fixed(1)}%{doubt}."]
  }
}

test "a knot that only fits noise isn't earned, and can be removed" {
  tab = open_with(noisy_valley())
  add_knot(tab, 20.0)
  add_knot(tab, 10.0)
  expect tab.texts(css(".verdict")) == ["Useful", "Not earned"]
  expect tab.texts(css(".knot.useful .letter")) == ["A"]
  expect tab.texts(css(".knot .tag")) == ["Not earned"]
  expect tab.texts(css(".reason"))[1].starts_with("It raises the withheld error by")
  tab.click("Remove B")
  expect shows_fit(tab, ".trend", noisy_valley(), corners_at([20.0]))
}

test "a card gives a tenfold rise in the withheld error as over 999%" {
  tab = open_with(noisy_valley() + [Point { x: 9999.0, y: 30.0 }])
  add_knot(tab, 30.0)
  move_knot(tab, "A", 36.0)
  expect card(tab) == ["Not earned", "Without it 721.2", "With it 8351"]
  expect tab.texts(css(".reason")) == ["It raises the withheld error by over 999%."]
}

test "once the fit is exact, another knot changes nothing" {
  tab = open_with(valley())
  add_knot(tab, 20.0)
  add_knot(tab, 30.0)
  expect tab.texts(css(".total")) == ["0", "0"]
  expect tab.texts(css(".slopes")) == ["The slope turns from −2 to 1.", "The slope here is 1."]
  expect tab.texts(css(".reason"))[1] == "It doesn't change the withheld error."
}

test "cubics on an exact line earn no knot, even with one far-off x" {
  tab = open_with(with_far_off_x(x => 2.0 * x + 1.0))
  tab.click("Cubic")
  add_offered_knot(tab)
  for x in [8, 10, 15, 30] {
    move_knot(tab, "A", F64(x))
    expect tab.texts(css(".verdict, .reason"))
      == ["Not earned", "It doesn't change the withheld error."]
  }
}

test "a real bend in exact data is useful, even with one far-off x" {
  tab = open_with(with_far_off_x(x => max(2.0 * x + 1.0, 5.0 * x - 59.0)))
  add_offered_knot(tab)
  move_knot(tab, "A", 20.0)
  expect card(tab) == ["Useful", "Without it 24,250", "With it 0"]
}

test "a slight turn in a steep trend is given with enough digits to see it" {
  tab = open_with(drifting_clock())
  add_knot(tab, 70_000.0)
  move_knot(tab, "A", 72_000.0)
  expect tab.texts(css(".verdict, .slopes")) == ["Useful", "The slope turns from 0.99999 to 1."]
}

test "any turn that's more than rounding reads as a turn, the right way" {
  set_time_limit(120s)
  (slope, turn) = each((1.0, -1e-4), (-370.0, 1e-3), (0.0025, 3e-10), (99_999.9, 0.04))
  bent =
    valley().map(point => Point { ..point, y: slope * point.x + turn * max(point.x - 20.0, 0.0) })
  tab = open_with(bent)
  add_knot(tab, 20.0)
  figures = tab.texts(css(".slopes"))[0].strip_prefix("The slope turns from ")?.strip_suffix(".")
  [before, after] = (figures else "").split_text(" to ").list() else panic("it gives no turn")
  expect (number(after) - number(before)).sign() == turn.sign()
  expect number(before).is_near(slope, slope.abs() * 1e-4)
  expect number(after).is_near(slope + turn, slope.abs() * 1e-4)
}

test "making a knot smooth curves straight pieces, and says so" {
  tab = open_with(valley())
  add_knot(tab, 15.0)
  tab.click("Smooth")
  smooth: List<Knot> = [Knot { id: 0, x: 15.0, joint: :smooth }]
  expect shows_fit(tab, ".trend", valley(), Model { shape: :quadratic, knots: smooth })
  expect tab.has_text(css(".toast"), "the pieces are now quadratic")
  tab.click("Cubic")
  expect shows_fit(tab, ".trend", valley(), Model { shape: :cubic, knots: smooth })
  tab.click("Sharp")
  expect shows_fit(tab, ".trend", valley(), Model { ..corners_at([15.0]), shape: :cubic })
}

// The pieces' shape, each knot's joint and both totals.
fn choices_and_totals(tab: BrowserTab) -> List<Text> {
  shape = tab.texts(css("[aria-label^=Shape] [aria-pressed=true]"))
  shape + tab.texts(css("[aria-label^=Joint] [aria-pressed=true]")) + tab.texts(css(".total"))
}

test "a smooth knot is remembered through straight pieces, until another is made smooth" {
  tab = open_with(noisy_valley())
  for x in [15.0, 30.0] { add_knot(tab, x) }
  tab.click(css("[aria-label='Joint at A'] button", text: "Smooth"))
  expect choices_and_totals(tab) == ["Quadratic", "Smooth", "Sharp", "4.088", "3.355"]
  tab.click("Straight")
  expect choices_and_totals(tab) == ["Straight", "Sharp", "Sharp", "4.528", "4.138"]
  tab.click("Quadratic")
  expect choices_and_totals(tab) == ["Quadratic", "Smooth", "Sharp", "4.088", "3.355"]

  tab.click("Straight")
  tab.click(css("[aria-label='Joint at B'] button", text: "Smooth"))
  expect choices_and_totals(tab) == ["Quadratic", "Sharp", "Smooth", "4.212", "3.425"]
}

test "a typed position or a shape that leaves too few points is refused" {
  tab = open_with(valley())
  add_knot(tab, 20.0)
  tab.type("Position of A", "2.25")
  tab.press("enter")
  expect knot_x(tab, "A") == 2.25
  tab.type("Position of A", "500")
  tab.press("enter")
  expect tab.value("Position of A") == "2.25"
  expect tab.has_text(css(".notice"), "Too few points from 500 on.")
  tab.click("Cubic")
  expect tab.has_text(css(".notice"), "Too few points before 2.25. A cubic piece needs 4")
  expect shows_fit(tab, ".trend", valley(), corners_at([2.25]))
}

test "a typed position that isn't a finite number leaves the knot where it was" {
  tab = open_tab("/")
  tab.type("Position of A", each("", "NaN", "-Infinity", "1e999"))
  tab.press("enter")
  expect tab.texts(css(".knot .place")) == ["39", "82"]
}
