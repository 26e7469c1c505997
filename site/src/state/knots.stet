// The things that someone can do to the knots.
import widgets/toasts
import ../rules/model { Joint, Knot, KnotId, Model, Shape, max_knots }
import ../text/numbers { magnitude, rounded }
import ./session

live xs = session.dataset.points.map(point => point.x)
pub live least_x = @xs.min() else 0.0
pub live most_x = @xs.max() else 0.0

// A knot that's placed by hand lands on a multiple of ten to this power, so its x is short to
// write.
pub live grid_power = magnitude((@most_x - @least_x) / 400.0)

pub fn snapped(x: F64) -> F64 { rounded(x, @grid_power) }

pub fn place(knot: Knot) {
  if session.change(session.study.model.placing(knot)) { session.select(knot.id) }
}

pub fn add_at(x: F64) {
  if session.study.model.unused_id() is some(id) {
    place(Knot { id, x: snapped(x) })
  } else {
    toasts.show("A line can have {max_knots} knots at most.")
  }
}

pub fn nudge(knot: Knot, steps: Int) {
  place(Knot { ..knot, x: snapped(knot.x + F64.from_decimal(steps, @grid_power)) })
}

pub fn remove(id: KnotId) {
  if session.change(session.study.model.without(id)) { session.select(none) }
}

pub fn set_shape(shape: Shape) { session.change(Model { ..session.study.model, shape }) }

pub fn set_joint(knot: Knot, joint: Joint) {
  model = session.study.model
  if model.shape != :straight or joint == :sharp { return place(Knot { ..knot, joint }) }

  // The other knots have been showing as sharp, so they stay that way.
  curved = Model {
    shape: :quadratic,
    knots: model.knots.map(other => Knot { ..other, joint: :sharp }),
  }

  if session.change(curved.placing(Knot { ..knot, joint })) {
    toasts.show("Straight pieces can't meet smoothly, so the pieces are now quadratic.")
  }
}
