import json
import random
import test_tabs { css, open_tab }
import ../rules/curve { Point }
import ../testing/driver { add_knot, hold, open_with, open_with_stray, point_at_x, toggle_row }
import ../testing/plots { knot_x, shows_fit }
import ../testing/readouts { card, ticked_rows }
import ../testing/samples { corners_at, noisy_valley, valley, with_missing_timestamp }
import ../text/reading { Dataset }

with test_tabs

test "a whole drag is one step to undo, and a mere press or a refusal is none" {
  tab = open_with(valley())
  add_knot(tab, 10.0)
  hold(tab, 10.0, 15.0)
  point_at_x(tab, 25.0)
  tab.pointer_up()
  hold(tab, 25.0, 25.1)
  tab.pointer_up()
  add_knot(tab, 39.5)
  tab.click("Undo")
  expect shows_fit(tab, ".trend", valley(), corners_at([10.0])) and tab.count(css(".notice")) == 0
  tab.press("ctrl+shift+z")
  expect knot_x(tab, "A") == 25.0 and tab.is_disabled("Redo")
}

test "undo in the middle of a drag takes back just that drag" {
  tab = open_with(valley())
  add_knot(tab, 10.0)
  hold(tab, 10.0, 15.0)
  tab.press("ctrl+z")
  point_at_x(tab, 25.0)
  tab.pointer_up()
  expect knot_x(tab, "A") == 10.0
}

test "new data ends a drag, and so does removing its knot" {
  tab = open_with(valley())
  add_knot(tab, 10.0)
  hold(tab, 10.0, 15.0)
  tab.press("delete")
  tab.pointer_up()
  tab.click("Undo")
  expect knot_x(tab, "A") == 10.0

  hold(tab, 10.0, 15.0)
  tab.press_in("Examples", "enter")
  tab.press_in("Energy use and the weather", "enter")
  point_at_x(tab, 25.0)
  tab.pointer_up()
  expect knot_x(tab, "A") == 13.0
}

test "undo brings back data that an example replaced, and a reload keeps it all" {
  tab = open_with(valley())
  add_knot(tab, 10.0)
  tab.click("Reshuffle")
  totals = tab.texts(css(".total"))
  tab.click("Examples")
  tab.click("Bends that aren't there")
  tab.click("Undo")
  tab.reload()
  expect shows_fit(tab, ".trend", valley(), corners_at([10.0]))
  expect tab.is_visible("Split no. 2") and tab.texts(css(".total")) == totals
}

test "a reload keeps a tab's data, though another tab has pasted its own since" {
  tab = open_with(valley())
  _ = open_with(valley()[..9])
  tab.reload()
  expect tab.is_visible("The 41 rows")
}

test "a look at an example doesn't cost someone the data that they pasted" {
  tab = open_with(valley())
  tab.click("Examples")
  tab.click("A sunflower's growth")
  expect open_tab("/").is_visible("The 41 rows")
  tab.reload()
  tab.click("Undo")
  expect tab.is_visible("The 41 rows")
}

test "whatever two tabs do, a reload changes nothing, and a new tab has the latest pasted work" {
  set_time_limit(120s)
  work = css(".split-panel h2, .totals, .piecewise")
  tabs = [open_with(valley()), open_tab("/")]
  var latest = tabs[0].texts(work)
  var rng = random.new(1)
  for step in 0..12 {
    (acting, other) = (tabs[step % 2], tabs[1 - step % 2])
    shown = other.texts(work)
    match rng.below(4) {
      0 => acting.click("Reshuffle")
      1 if acting.is_enabled("Undo") => acting.click("Undo")
      2 => for button in ["Examples", "Energy use and the weather"] { acting.click(button) }
      else => {
        acting.paste(css("h1"), "1,2\n3,4\n5,{step}")
        acting.click("Use this data")
      }
    }

    if not acting.is_visible("This data is made up.") { latest = acting.texts(work) }
    other.reload()
    expect other.texts(work) == shown
    fresh = open_tab("/")
    expect fresh.texts(work) == latest
    fresh.close()
  }
}

test "another tab's reshuffle doesn't reach a drag in this one" {
  tab = open_with(valley())
  add_knot(tab, 10.0)
  other = open_tab("/")
  hold(tab, 10.0, 15.0)
  totals = tab.texts(css(".total"))
  other.click("Reshuffle")
  expect tab.is_visible("Split no. 1") and tab.texts(css(".total")) == totals
}

test "a new tab opens on the latest change in any tab, and a drag counts once it's let go" {
  tab = open_with(valley())
  add_knot(tab, 10.0)
  other = open_tab("/")
  other.click("Reshuffle")
  hold(tab, 10.0, 15.0)
  during = open_tab("/")
  expect knot_x(during, "A") == 10.0 and during.is_visible("Split no. 2")
  tab.pointer_up()
  afterward = open_tab("/")
  expect knot_x(afterward, "A") == 15.0 and afterward.is_visible("Split no. 1")
}

test "a save that's damaged or would be refused gives way to the other, and then to the example" {
  tab = open_with(valley())
  add_knot(tab, 10.5)
  text = tab.stored(:local, "setup") else ""
  damaged = each(text.replace("10.5", "99.5"), "[oops")
  tab.store(:session, "tab-setup", damaged)
  tab.reload()
  expect knot_x(tab, "A") == 10.5
  tab.store(:session, "tab-setup", damaged)
  tab.store(:local, "setup", damaged)
  tab.reload()
  expect knot_x(tab, "A") == 39.0 and tab.is_disabled("Undo")
}

test "a save whose knots share a letter is passed over, since each would be scored without both" {
  tab = open_tab("/")
  tab.click("Reshuffle")
  text = tab.stored(:local, "setup") else ""
  tab.store(:session, "tab-setup", none)
  tab.store(:local, "setup", text.replace(`"id":1`, `"id":0`))
  tab.reload()
  expect tab.texts(css(".verdict")) == ["Useful", "Too close to call"]
  expect tab.is_visible("Split no. 1")
}

test "each tick or untick is one step to undo, and ticks outlast a reload" {
  tab = open_with_stray()
  for row in [23, 31] { toggle_row(tab, row) }
  expect tab.is_visible("The 41 rows, 2 ignored")
  expect card(tab)[1..] == ["Without it 9.292", "With it 3.401"]
  tab.click("Undo")
  expect ticked_rows(tab) == ["23"] and tab.texts(css(".total"))[0] == "3.366"
  tab.click("Redo")
  tab.reload()
  expect ticked_rows(tab) == ["23", "31"] and tab.texts(css(".total"))[0] == "3.401"
  expect ticked_rows(open_tab("/")) == ["23", "31"]

  // The box still has the focus.
  toggle_row(tab, 23)
  expect ticked_rows(tab) == ["31"]
  tab.press("ctrl+z")
  expect ticked_rows(tab) == ["23", "31"] and tab.is_disabled("Undo")
}

test "a reshuffle deals to an ignored row too, which stays ignored" {
  tab = open_with_stray()
  toggle_row(tab, 23)
  tab.click("Reshuffle")
  expect tab.is_visible("Split no. 2") and tab.texts(css("tbody tr")).has("23 22 120 1")
  expect ticked_rows(tab) == ["23"] and card(tab)[1..] == ["Without it 9.201", "With it 3.246"]
  toggle_row(tab, 23)
  expect card(tab) == ["Not earned", "Without it 17.65", "With it 17.68"]
}

test "editing the current data gives every row, and accepting it clears the ticks" {
  tab = open_with_stray()
  toggle_row(tab, 23)
  for button in ["Paste data", "Edit the current data"] { tab.click(button) }
  expect tab.has_text(css(".findings"), "41 rows") and tab.is_checked("Keep the knots")
  tab.click("Use this data")
  expect ticked_rows(tab) == [] and tab.texts(css(".total"))[0] == "17.5"
  tab.click("Undo")
  expect ticked_rows(tab) == ["23"] and tab.texts(css(".total"))[0] == "3.366"
}

test "an example opens with no row ignored, even if it's the one on show" {
  tab = open_tab("/")
  toggle_row(tab, 3)
  expect tab.is_visible("The 100 rows, 1 ignored")
  for button in ["Examples", "Sign-ups that stalled"] { tab.click(button) }
  expect tab.is_visible("The 100 rows") and ticked_rows(tab) == []
}

test "a tick keeps the shape, the knots and the selection, and so does undoing one made in a drag" {
  tab = open_with_stray()
  tab.resize(1280, 2000)  // So that the chart and the table are both in view.
  tab.click("Quadratic")
  add_knot(tab, 30.0)
  toggle_row(tab, 23)
  expect tab.texts(css(".knot .place")) == ["20", "30"]
  expect tab.texts(css(".selected h3, [aria-label^=Shape] [aria-pressed=true]"))
    == ["Quadratic", "Knot B"]

  hold(tab, 20.0, 15.0)
  tab.press_in("Ignore row 5", "space")
  point_at_x(tab, 10.0)
  tab.pointer_up()
  expect knot_x(tab, "A") == 15.0 and ticked_rows(tab) == ["5", "23"]
  tab.click("Undo")
  expect knot_x(tab, "A") == 15.0 and ticked_rows(tab) == ["23"]
  tab.click("Undo")
  expect knot_x(tab, "A") == 20.0 and ticked_rows(tab) == ["23"]
}

test "work that was saved before rows could be ignored opens with no ticks" {
  tab = open_tab("/")
  saved = `{"dataset":{"x_name":"x","y_name":"y","points":[{"x":0,"y":0},{"x":1,"y":3},`
    + `{"x":2,"y":12}]},"model":{"shape":"straight","knots":[]},"shuffle":2,"story":""}`
  tab.store(:session, "tab-setup", saved)
  tab.reload()
  expect tab.is_visible("The 3 rows") and tab.is_visible("Split no. 2") and ticked_rows(tab) == []
}

fn open_saved(points: [Point], model: Model) -> test_tabs.BrowserTab {
  setup = Setup { dataset: Frozen.of(Dataset { points }), model, ignored: Set.of([30]) }
  tab = open_tab("/")
  tab.store(:local, "setup", json.encode(setup))
  tab.reload()
  tab
}

test "a saved cubic through a missing timestamp opens as it was" {
  tab = open_saved(with_missing_timestamp(1.0), Model { shape: :cubic })
  expect tab.is_visible("The 42 rows, 1 ignored") and tab.count(css(".toast")) == 0
  expect tab.texts(css("[aria-label^=Shape] [aria-pressed=true]")) == ["Cubic"]
}

test "saved work whose line is too extreme opens with all its rows, and says what changed" {
  points = List.filled_by(41, i => Point {
    x: if i < 5 { F64(i) } else { 1.7e9 + F64(i - 5) },
    y: F64(i * i % 7),
  })

  knots: List<Knot> = [Knot { id: 0, x: 8.5e8, joint: :smooth }, Knot { id: 1, x: 1.7e9 + 5.0 }]
  tab = open_saved(points, Model { shape: :cubic, knots })
  expect tab.is_visible("The 41 rows, 1 ignored") and tab.count(css(".knot")) == 2
  expect tab.has_text(css(".toast"), "The saved line is too extreme to fit")

  totals = tab.texts(css(".total"))
  tab.click("Cubic")
  expect tab.has_text(css(".notice"), "too extreme to fit") and tab.texts(css(".total")) == totals
  expect tab.texts(css("[aria-label^=Shape] [aria-pressed=true]")) == ["Straight"]
}

test "undo keeps the latest 200 steps" {
  set_time_limit(240s)
  tab = open_with(noisy_valley())
  add_knot(tab, 10.0)
  tab.focus(css(".knot"))
  for _ in 0..201 { tab.press("shift+right") }
  expect knot_x(tab, "A") == 30.1
  for _ in 0..199 { tab.click("Undo") }
  expect knot_x(tab, "A") == 10.2 and tab.is_enabled("Undo")
  tab.click("Undo")
  expect knot_x(tab, "A") == 10.1 and tab.is_disabled("Undo")
}
