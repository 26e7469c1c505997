import test_tabs { BrowserTab, css, open_tab, wait }
import ../rules/curve { Point }
import ../rules/model { Knot, Model }
import ../rules/split { deal }
import ../state/examples { Example }
import ../testing/driver { add_knot, add_offered_knot, hold, move_knot, open_with, toggle_row }
import ../testing/numerals { number }
import ../testing/plots { drawn, knot_x, shows_fit }
import ../testing/readouts { fitted }
import ../testing/samples {
  corners_at, dealt, drifting_clock, noisy_valley, valley, with_far_off_x, with_missing_timestamp,
}
import ../testing/textbook { fitting_errors, typical, withheld_errors }
import ../text/numbers { figure }

with test_tabs

test "the figures are the textbook's, even in the middle of a drag" {
  points = noisy_valley()
  tab = open_with(points)
  add_knot(tab, 8.0)
  hold(tab, 8.0, 19.0)
  with_knot = typical(withheld_errors(dealt(points), corners_at([19.0])))
  without = typical(withheld_errors(dealt(points), Model { shape: :straight }))
  fitting = typical(fitting_errors(points, corners_at([19.0])))
  expect tab.texts(css(".total")) == [figure(with_knot), figure(fitting)]
  expect tab.texts(css(".comparison > div"))
    == ["Without it {figure(without)}", "With it {figure(with_knot)}", "Folds helped 5 of 5"]
  percent = 100.0 - 100.0 * with_knot / without
  expect tab.texts(css(".reason")) == ["It lowers the withheld error by {percent.to_fixed(1)}%."]
}

test "each card has its own knot's figures, and one that's too close to call says so" {
  setup = Example.sign_ups.setup()
  (points, model) = (setup.dataset.points, setup.model)
  rows = deal(points, 1)
  with_both = withheld_errors(rows, model)
  tab = open_tab("/")
  for i, (card, doubt) in [(".useful", ""), (".unclear", ", which could be luck")] {
    without = withheld_errors(rows, Model { ..model, knots: [model.knots[1 - i]] })
    var gains = List.filled(5, 0.0)
    for at, row in rows {
      gains[row.fold] += without[at].powi(2) - with_both[at].powi(2)
    }

    expect tab.texts(css("{card} h3")) == ["Knot {["A", "B"][i]}"]
    expect tab.texts(css("{card} .comparison > div")) == [
      "Without it {figure(typical(without))}",
      "With it {figure(typical(with_both))}",
      "Folds helped {gains.count(gain => gain > 0.0)} of 5",
    ]
    percent = 100.0 - 100.0 * typical(with_both) / typical(without)
    expect tab.texts(css("{card} .reason"))
      == ["It lowers the withheld error by {percent.to_fixed(1)}%{doubt}."]
  }
}

test "a knot that only fits noise isn't earned, and can be removed" {
  tab = open_with(noisy_valley())
  add_knot(tab, 20.0)
  add_knot(tab, 10.0)
  expect tab.texts(css(".verdict")) == ["Useful", "Not earned"]
  expect tab.texts(css(".knot.useful .letter")) == ["A"]
  expect tab.texts(css(".knot .tag")) == ["Not earned"]
  expect tab.texts(css(".reason"))[1].starts_with("It raises the withheld error by")
  tab.click("Remove B")
  expect shows_fit(tab, ".trend", noisy_valley(), corners_at([20.0]))
}

test "once the fit is exact, another knot changes nothing" {
  tab = open_with(valley())
  add_knot(tab, 20.0)
  add_knot(tab, 30.0)
  expect tab.texts(css(".total")) == ["0", "0"]
  expect tab.texts(css(".slopes")) == ["The slope turns from −2 to 1.", "The slope here is 1."]
  expect tab.texts(css(".reason"))[1] == "It doesn't change the withheld error."
}

test "making a knot smooth curves straight pieces, and says so" {
  tab = open_with(valley())
  add_knot(tab, 15.0)
  tab.click("Smooth")
  smooth: List<Knot> = [Knot { id: 0, x: 15.0, joint: :smooth }]
  expect shows_fit(tab, ".trend", valley(), Model { shape: :quadratic, knots: smooth })
  expect tab.has_text(css(".toast"), "the pieces are now quadratic")
  tab.click("Cubic")
  expect shows_fit(tab, ".trend", valley(), Model { shape: :cubic, knots: smooth })
  tab.click("Sharp")
  expect shows_fit(tab, ".trend", valley(), Model { ..corners_at([15.0]), shape: :cubic })
}

test "a typed position or a shape that leaves too few points is refused" {
  tab = open_with(valley())
  add_knot(tab, 20.0)
  tab.type("Position of A", "2.25")
  tab.press("enter")
  expect knot_x(tab, "A") == 2.25
  tab.type("Position of A", "500")
  tab.press("enter")
  expect tab.value("Position of A") == "2.25"
  expect tab.has_text(css(".notice"), "Too few points from 500 on.")
  tab.click("Cubic")
  expect tab.has_text(css(".notice"), "Too few points before 2.25. A cubic piece needs 4")
  expect shows_fit(tab, ".trend", valley(), corners_at([2.25]))
}

test "a typed position that isn't a finite number leaves the knot where it was" {
  tab = open_tab("/")
  tab.type("Position of A", each("", "NaN", "-Infinity", "1e999"))
  tab.press("enter")
  expect tab.texts(css(".knot .place")) == ["39", "82"]
}

test "cubics on an exact line earn no knot, even with one far-off x" {
  tab = open_with(with_far_off_x(x => 2.0 * x + 1.0))
  tab.click("Cubic")
  add_offered_knot(tab)
  for x in [8, 10, 15, 30] {
    move_knot(tab, "A", F64(x))
    expect tab.texts(css(".verdict, .reason"))
      == ["Not earned", "It doesn't change the withheld error."]
  }
}

test "nothing on the page takes an exact line's magnified rounding for an error" {
  points = with_far_off_x(x => 2.0 * x + 1.0)
  tab = open_with(points)
  tab.click("Cubic")
  expect tab.texts(css(".total")) == ["0", "0"]
  add_offered_knot(tab)
  move_knot(tab, "A", 10.0)
  for button in ["Withheld", "Fold {deal(points, 1)[40].fold + 1}", "Download CSV"] {
    tab.click(button)
  }

  wait(1s)
  expect tab.texts(css(".total")) == ["0", "0"]
  expect tab.texts(css(".comparison > div")) == ["Without it 0", "With it 0", "Folds helped 0 of 5"]
  expect tab.texts(css(".lowest, .level")) == ["No better place found", "0 without it"]
  expect tab.texts(css(".fold-note"))[0].ends_with(" by 0.")
  expect drawn(tab, "#errors", ".dots").all(point => point.y.is_near(0.0, 1e-9))
  expect tab.downloads()[0].text().lines()[41].ends_with(",0")
}

test "a real bend is still useful beside that far-off x" {
  tab = open_with(with_far_off_x(x => max(2.0 * x + 1.0, 5.0 * x - 59.0)))
  add_offered_knot(tab)
  move_knot(tab, "A", 20.0)
  expect tab.texts(css(".verdict, .comparison > div"))[..3]
    == ["Useful", "Without it 24,250", "With it 0"]
}

test "a missing timestamp doesn't keep a cubic from being the least-squares one" {
  tab = open_with(with_missing_timestamp(1.0))
  expect tab.is_visible("The 42 rows")
  tab.click("Cubic")
  expect tab.texts(css(".total"))[1] == "4.011"
  expect [1, 2, 42].map(row => fitted(tab, row).round_to(2)) == [30.0, 54.52, 34.99]

  toggle_row(tab, 1)
  expect tab.texts(css(".total"))[1] == "4.05"
  expect [2, 42].map(row => fitted(tab, row).round_to(2)) == [53.89, 35.63]
}

test "a slight turn in a steep trend is given with enough digits to see it" {
  tab = open_with(drifting_clock())
  add_knot(tab, 70_000.0)
  move_knot(tab, "A", 72_000.0)
  expect tab.texts(css(".verdict, .slopes")) == ["Useful", "The slope turns from 0.99999 to 1."]
}

test "any turn that's more than rounding reads as a turn, the right way" {
  set_time_limit(120s)
  (slope, turn) = each((1.0, -1e-4), (-370.0, 1e-3), (0.0025, 3e-10), (99_999.9, 0.04))
  bent =
    valley().map(point => Point { ..point, y: slope * point.x + turn * max(point.x - 20.0, 0.0) })
  tab = open_with(bent)
  add_knot(tab, 20.0)
  figures = tab.texts(css(".slopes"))[0].strip_prefix("The slope turns from ")?.strip_suffix(".")
  [before, after] = (figures else "").split_text(" to ").list() else panic("it gives no turn")
  expect (number(after) - number(before)).sign() == turn.sign()
  expect number(before).is_near(slope, slope.abs() * 1e-4)
  expect number(after).is_near(slope + turn, slope.abs() * 1e-4)
}
