// A knot that's tried in many places, while the others stay where they are.
import ./model { Joint, Knot, KnotId, Model }
import ./split { Row, fold_count, kept }
import ./support { points_needed }

const most_places = 40

pub data Probe { id: KnotId, joint: Joint, others: Model }

pub fn probe_for(knot: Knot, model: Model) -> Probe {
  Probe { id: knot.id, joint: knot.joint, others: model.without(knot.id) }
}

pub fn Probe.at(self, x: F64) -> Knot { Knot { id: @id, x, joint: @joint } }

pub fn Probe.model_at(self, x: F64) -> Model { @others.placing(@at(x)) }

// Where the test against luck tries the knot: evenly through the rows' xs that have room for it.
pub fn Probe.places(self, rows: [Row]) -> List<F64> {
  var xs = distinct(rows.map(row => row.point.x))
  for fold in 0..fold_count {
    kept_xs = distinct(kept(rows, fold).map(point => point.x))
    xs.retain(x => @has_room(x, kept_xs))
  }

  if xs.size <= most_places { return xs }
  steps = most_places - 1
  List.filled_by(most_places, i => xs[(i * (xs.size - 1) + steps / 2) / steps])
}

fn distinct(take xs: List<F64>) -> List<F64> {
  xs.sort()
  xs.dedup()
  xs
}

// Whether a knot at x leaves enough of these distinct, sorted xs in the piece on each side. Asking
// `thin_piece` would take a pass over the rows for each of up to 25,000 xs.
fn Probe.has_room(self, x: F64, xs: [F64]) -> Bool {
  piece = @others.stretch(@others.knots.count(knot => knot.x <= x))
  start = if piece.from is some(from) { count_below(from, xs) } else { 0 }
  end = if piece.to is some(to) { count_below(to, xs) } else { xs.size }
  cut = count_below(x, xs)
  min(cut - start, end - cut) >= points_needed(@others.shape)
}

fn count_below(limit: F64, sorted: [F64]) -> Int { sorted.partition_point(x => x < limit) }
