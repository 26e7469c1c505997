import json
import random
import test_tabs { BrowserTab, css, open_tab }
import ../rules/curve { Point }
import ../rules/model { Knot, Model }
import ../testing/driver { add_knot, hold, open_with }
import ../testing/plots { knot_x }
import ../testing/readouts { ticked_rows }
import ../testing/samples { valley, with_missing_timestamp }
import ../text/reading { Dataset }

with test_tabs

test "a reload keeps a tab's data, though another tab has pasted its own since" {
  tab = open_with(valley())
  _ = open_with(valley()[..9])
  tab.reload()
  expect tab.is_visible("The 41 rows")
}

test "a look at an example doesn't cost someone the data that they pasted" {
  tab = open_with(valley())
  tab.click("Examples")
  tab.click("A sunflower's growth")
  expect open_tab("/").is_visible("The 41 rows")
  tab.reload()
  tab.click("Undo")
  expect tab.is_visible("The 41 rows")
}

test "whatever two tabs do, a reload changes nothing, and a new tab has the latest pasted work" {
  set_time_limit(120s)
  work = css(".split-panel h2, .totals, .piecewise")
  tabs = [open_with(valley()), open_tab("/")]
  var latest = tabs[0].texts(work)
  var rng = random.new(1)
  for step in 0..12 {
    (acting, other) = (tabs[step % 2], tabs[1 - step % 2])
    shown = other.texts(work)
    match rng.below(4) {
      0 => acting.click("Reshuffle")
      1 if acting.is_enabled("Undo") => acting.click("Undo")
      2 => for button in ["Examples", "Energy use and the weather"] { acting.click(button) }
      else => {
        acting.paste(css("h1"), "1,2\n3,4\n5,{step}")
        acting.click("Use this data")
      }
    }

    if not acting.is_visible("This data is made up.") { latest = acting.texts(work) }
    other.reload()
    expect other.texts(work) == shown
    fresh = open_tab("/")
    expect fresh.texts(work) == latest
    fresh.close()
  }
}

test "another tab's reshuffle doesn't reach a drag in this one" {
  tab = open_with(valley())
  add_knot(tab, 10.0)
  other = open_tab("/")
  hold(tab, 10.0, 15.0)
  totals = tab.texts(css(".total"))
  other.click("Reshuffle")
  expect tab.is_visible("Split no. 1") and tab.texts(css(".total")) == totals
}

test "a new tab opens on the latest change in any tab, and a drag counts once it's let go" {
  tab = open_with(valley())
  add_knot(tab, 10.0)
  other = open_tab("/")
  other.click("Reshuffle")
  hold(tab, 10.0, 15.0)
  during = open_tab("/")
  expect knot_x(during, "A") == 10.0 and during.is_visible("Split no. 2")
  tab.pointer_up()
  afterward = open_tab("/")
  expect knot_x(afterward, "A") == 15.0 and afterward.is_visible("Split no. 1")
}

test "a save that's damaged or would be refused gives way to the other, and then to the example" {
  tab = open_with(valley())
  add_knot(tab, 10.5)
  text = tab.stored(:local, "setup") else ""
  damaged = each(text.replace("10.5", "99.5"), "[oops")
  tab.store(:session, "tab-setup", damaged)
  tab.reload()
  expect knot_x(tab, "A") == 10.5
  tab.store(:session, "tab-setup", damaged)
  tab.store(:local, "setup", damaged)
  tab.reload()
  expect knot_x(tab, "A") == 39.0 and tab.is_disabled("Undo")
}

test "a save whose knots share a letter is passed over, since each would be scored without both" {
  tab = open_tab("/")
  tab.click("Reshuffle")
  text = tab.stored(:local, "setup") else ""
  tab.store(:session, "tab-setup", none)
  tab.store(:local, "setup", text.replace(`"id":1`, `"id":0`))
  tab.reload()
  expect tab.texts(css(".verdict")) == ["Useful", "Too close to call"]
  expect tab.is_visible("Split no. 1")
}

test "work that was saved before rows could be ignored opens with no ticks" {
  tab = open_tab("/")
  saved = `{"dataset":{"x_name":"x","y_name":"y","points":[{"x":0,"y":0},{"x":1,"y":3},`
    + `{"x":2,"y":12}]},"model":{"shape":"straight","knots":[]},"shuffle":2,"story":""}`
  tab.store(:session, "tab-setup", saved)
  tab.reload()
  expect tab.is_visible("The 3 rows") and tab.is_visible("Split no. 2") and ticked_rows(tab) == []
}

fn setup_of(points: [Point], model: Model) -> Setup {
  Setup { dataset: Frozen.of(Dataset { points }), model, ignored: Set.of([30]) }
}

fn open_saved(setup: Setup) -> BrowserTab {
  tab = open_tab("/")
  tab.store(:local, "setup", json.encode(setup))
  tab.reload()
  tab
}

test "a saved cubic through a missing timestamp opens as it was" {
  tab = open_saved(setup_of(with_missing_timestamp(1.0), Model { shape: :cubic }))
  expect tab.is_visible("The 42 rows, 1 ignored") and tab.count(css(".toast")) == 0
  expect tab.texts(css("[aria-label^=Shape] [aria-pressed=true]")) == ["Cubic"]
}

// A cubic with a smooth knot halfway between two bursts of rows.
fn too_extreme() -> Setup {
  points = List.filled_by(41, i => Point {
    x: if i < 5 { F64(i) } else { 1.7e9 + F64(i - 5) },
    y: F64(i * i % 7),
  })

  knots: List<Knot> = [Knot { id: 0, x: 8.5e8, joint: :smooth }, Knot { id: 1, x: 1.7e9 + 5.0 }]
  setup_of(points, Model { shape: :cubic, knots })
}

test "saved work whose line is too extreme opens with all its rows, and says what changed" {
  tab = open_saved(too_extreme())
  expect tab.is_visible("The 41 rows, 1 ignored") and tab.count(css(".knot")) == 2
  expect tab.has_text(css(".toast"), "The saved line is too extreme to fit")

  totals = tab.texts(css(".total"))
  tab.click("Cubic")
  expect tab.has_text(css(".notice"), "too extreme to fit") and tab.texts(css(".total")) == totals
  expect tab.texts(css("[aria-label^=Shape] [aria-pressed=true]")) == ["Straight"]
}

test "a reload tells of a simpler line again, until another tab has saved that very line" {
  tab = open_saved(too_extreme())
  tab.reload()
  expect tab.has_text(css(".toast"), "The saved line is too extreme to fit")

  other = open_tab("/")
  for button in ["Remove B", "Undo"] { other.click(button) }
  tab.reload()
  expect tab.is_visible("The 41 rows, 1 ignored") and tab.count(css(".toast")) == 0
}

test "a saved example whose line is too extreme opens with a simpler one, and no notice" {
  tab = open_saved(Setup { ..too_extreme(), story: "It's made up." })
  expect tab.is_visible("The 41 rows, 1 ignored") and tab.count(css(".toast")) == 0
}
