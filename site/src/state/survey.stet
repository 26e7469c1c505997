// Tries one knot all along the line, to map where it would help. That's the selected knot, or else
// a new one. The map doesn't depend on where that knot is now, so it holds still during a drag.
import ../rules/curve { Point }
import ../rules/model { Model }
import ../rules/probe { Probe, probe_for }
import ../rules/round { cross_validate }
import ../text/display { round_as_shown }
import ../text/numbers { round_values }
import ./session

// Scoring about this many rows between frames keeps the page responsive on large data.
const rows_per_frame = 12_000

pub data Survey {
  probe: Probe,
  error_without: F64,
  // Each point's y is the withheld error with the knot at its x. A place that's refused ends a run.
  runs: List<List<Point>>,
}

pub fn Survey.lowest(self) -> Point? { @runs.flat_map(run => copy run).min_by(point => point.y) }

pub live probe = choose_probe()
pub var found: Survey? = none
pub live is_working = @found is none and @probe is not none

fn choose_probe() -> Probe? {
  model = session.study.model
  if session.selected_knot is some(knot) { return probe_for(knot, model) }
  Probe { id: try model.unused_id(), joint: :sharp, others: model }
}

fn error_of(model: Model) -> F64? {
  round = cross_validate(session.study.rows, model) catch _ { return none }
  round_as_shown(session.study.rows, round).error()
}

fn runs_along(trial: Probe, take places: List<F64>) -> List<List<Point>> {
  places_per_frame = max(rows_per_frame / session.study.rows.size, 1)
  var runs: List<List<Point>> = [[]]
  for i, x in places {
    if (i + 1) % places_per_frame == 0 { _ = await Window.next_frame() }
    match error_of(trial.model_at(x)) {
      some(error) => runs[runs.size - 1].push(Point { x, y: error })
      none => runs.push([])
    }
  }

  runs.filter(run => not run.is_empty())
}

// Round xs, evenly spaced from the first row to the last.
fn even_places() -> List<F64> {
  xs = session.study.rows.map(row => row.point.x)
  round_values(xs.min() else 0.0, xs.max() else 0.0, if xs.size <= 1000 { 200.0 } else { 80.0 })
}

// Up to 200 of the rows' own xs, from left to right.
fn places_on_rows() -> List<F64> {
  var xs = session.study.rows.map(row => row.point.x).sorted()
  xs.dedup()
  xs.chunks(xs.size.ceil_div(200)).list().map(neighbors => neighbors[0])
}

task try_each_place {
  restart on @probe, session.dataset, session.ignored, session.shuffle

  @found = none
  trial = @probe else return
  error_without = error_of(trial.others) else return
  var runs = await runs_along(trial, even_places())

  // Where the rows crowd together, all the room may lie between two of those places.
  if runs.is_empty() { runs = await runs_along(trial, places_on_rows()) }
  @found = Survey { probe: trial, error_without, runs }
}
