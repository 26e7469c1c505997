import test_tabs { BrowserTab, css, open_tab, wait }
import ../rules/curve { Point }
import ../testing/driver {
  add_knot, hold, luck_button, move_knot, open_with, open_with_stray, test_luck, toggle_row,
}
import ../testing/readouts { luck_count, luck_notes }
import ../testing/samples { noisy_valley, valley }

with test_tabs

fn from_one(ys: [Int]) -> List<Point> {
  List.filled_by(ys.size, i => Point { x: F64(i + 1), y: F64(ys[i]) })
}

fn has_streak(tab: BrowserTab, letter: Str, streak: Str) -> Bool {
  luck_notes(tab, letter).has("The noise's streak is {streak}.")
}

// Whether the only knot has this verdict and its color, on its card and on all three plots.
fn shows_verdict(tab: BrowserTab, label: Str, color: Str) -> Bool {
  tab.texts(css(".tag, .verdict")) == [label, label]
    and (tab.attribute(css(".knot"), "aria-valuetext") else "").ends_with(label)
    and tab.count(css(".useful, .unclear, .useless")) == 4
    and tab.count(css(".{color}")) == 4
}

test "a useful knot that luck explains becomes too close to call, and nothing else changes" {
  set_time_limit(120s)
  tab = open_with(from_one([
    19, 40, 32, 31, 31, 34, 45, 40, 44, 38, 38, 39, 45, 45, 52,
    49, 49, 52, 51, 50, 47, 56, 50, 59, 52, 53, 54, 56, 53, 51,
  ]))
  add_knot(tab, 22.0)
  wait(1s)
  expect shows_verdict(tab, "Useful", "useful")
  expect luck_notes(tab, "A") == ["Not yet tested against luck."]
  figures = css(".total, .comparison, .slopes, .piecewise")
  before = tab.texts(figures)
  tab.click("Download CSV")

  count = test_luck(tab, "A")
  expect 18 <= count <= 55
  expect luck_notes(tab, "A") == [
    "Luck did as well in {count} of 99 made-up series.",
    "That's 5 or more, so it's too close to call.",
    "The noise's streak is 0.00.",
  ]
  expect shows_verdict(tab, "Too close to call", "unclear")
  expect tab.has_text(css(".reason"), " 10.1%") and tab.texts(figures) == before
  expect tab.texts(css(".comparison > div"))[..2] == ["Without it 4.839", "With it 4.351"]
  tab.click("Download CSV")
  expect tab.downloads()[1].text() == tab.downloads()[0].text()
}

test "streaky noise is made up streaky, with the same count after a reload and in any order" {
  set_time_limit(120s)
  points = from_one([
    29, 27, 29, 29, 29, 27, 29, 32, 32, 30, 32, 30, 32, 35, 38,
    41, 45, 45, 47, 49, 50, 50, 50, 49, 53, 52, 52, 56, 57, 57,
  ])
  tab = open_with(each(points, points.sorted_by(point => point.x.floor_mod(2.0))))
  add_knot(tab, 10.0)
  expect tab.texts(css(".verdict, .reason")) == ["Useful", "It lowers the withheld error by 20.9%."]
  count = test_luck(tab, "A")
  expect 18 <= count <= 55 and has_streak(tab, "A", "0.71")
  expect tab.texts(css(".verdict")) == ["Too close to call"]
  tab.reload()
  expect luck_notes(tab, "A") == ["Not yet tested against luck."]
  expect test_luck(tab, "A") == count
}

test "the count and the verdict follow the tested knot, with no new test" {
  set_time_limit(120s)
  tab = open_with(noisy_valley())
  add_knot(tab, 20.0)
  count = test_luck(tab, "A")
  expect count <= 2 and has_streak(tab, "A", "0.81") and luck_notes(tab, "A").size == 2
  expect shows_verdict(tab, "Useful", "useful") and tab.has_text(css(".reason"), " 63.4%")

  hold(tab, 20.0, 7.0)
  expect luck_count(tab, "A") is some(18..=55) and tab.has_text(css(".reason"), " 16.7%")
  expect shows_verdict(tab, "Too close to call", "unclear")
  tab.press("escape")
  tab.pointer_up()
  expect luck_count(tab, "A") == count and shows_verdict(tab, "Useful", "useful")

  move_knot(tab, "A", 37.0)
  expect luck_count(tab, "A") is some(97..=99) and shows_verdict(tab, "Not earned", "useless")
  expect luck_notes(tab, "A").size == 2
}

test "two knots can have results, and each goes when the other knot or the split changes" {
  set_time_limit(120s)
  tab = open_with(noisy_valley())
  add_knot(tab, 20.0)
  add_knot(tab, 30.0)
  expect test_luck(tab, "A") <= 2
  expect test_luck(tab, "B") >= 85
  expect has_streak(tab, "A", "0.61") and has_streak(tab, "B", "0.00")
  expect tab.texts(css(".verdict")) == ["Useful", "Not earned"]

  hold(tab, 30.0, 31.0)
  expect luck_notes(tab, "A") == ["Not yet tested against luck."]
  expect luck_count(tab, "B") is not none
  tab.pointer_up()
  tab.click("Reshuffle")
  expect luck_notes(tab, "B") == []
}

test "an exact bend has a count of 0, and a knot beside it has no noise to test" {
  set_time_limit(120s)
  tab = open_with(valley())
  add_knot(tab, 20.0)
  expect test_luck(tab, "A") == 0
  add_knot(tab, 30.0)
  expect tab.texts(css(".verdict")) == ["Useful", "Not earned"]
  expect luck_notes(tab, "B")
    == ["The rows lie on the line without it, so there's no noise to test."]
  expect tab.is_enabled(luck_button("A")) and tab.is_disabled(luck_button("B"))
}

test "the first example keeps its verdicts, and testing is no step to undo" {
  set_time_limit(120s)
  tab = open_tab("/")
  expect tab.texts(css(".luck button")) == ["Test against luck", "Test against luck"]
  expect test_luck(tab, "A") <= 3 and has_streak(tab, "A", "0.67")
  expect 30 <= test_luck(tab, "B") <= 70 and has_streak(tab, "B", "0.35")
  expect tab.texts(css(".verdict")) == ["Useful", "Too close to call"]
  expect tab.is_disabled("Undo") and tab.is_disabled("Redo")
}

// The card, the totals, the map and all four forms of the formula.
fn results(tab: BrowserTab) -> List<Text> {
  var found = tab.texts(css(".knot-card, .total, .level, .luck-level, .lowest, .piecewise"))
  found.push(tab.attribute(css(".profile"), "d") else panic("there's no map"))
  for language in ["Spreadsheet", "Python", "R"] {
    tab.click(language)
    found.append(tab.texts(css(".formula [role=tabpanel]")))
  }

  found
}

test "an ignored row's y has no effect on the card, the count, the map or the formula" {
  set_time_limit(120s)
  var shown = List<List<Text>>()
  for y in [120.0, 1e30] {
    tab = open_with_stray(y)
    toggle_row(tab, 23)
    expect test_luck(tab, "A") <= 2 and has_streak(tab, "A", "0.80")
    expect shows_verdict(tab, "Useful", "useful") and tab.count(css(".luck-level")) == 1
    shown.push(results(tab))
    tab.close()
  }

  expect shown[0].size == 11 and shown[1] == shown[0]
}
