// The study that's on the page, and the only ways in which it changes.
import ../rules/fit { Refusal }
import ../rules/model { Knot, KnotId, Model }
import ../rules/score { rounding_noise }
import ../rules/study { Study }
import ../text/numbers { figure }
import ./examples { Example }
import ./setup { Setup }

const most_reshuffles = 50

// While a knot is dragged, the study runs ahead of this, which still has where the knot was.
var settled = Example.sign_ups.setup()
pub var study: Study = @settled.study() catch _ { panic("the first example was refused") }

// Why the latest change was turned down, if it was.
pub var refusal: Refusal? = none
pub var selected: KnotId? = 0

// Any other change ends a drag, so that one drag never sees two splits or two sets of data.
pub var dragged: Knot? = none

pub live dataset = @settled.dataset
pub live story = @settled.story
pub live shuffle = @settled.shuffle
pub live selected_knot: Knot? = if @selected is some(id) { @study.model.knot(id) } else { none }
pub live residuals = @study.residuals()
pub live noise = rounding_noise(@study.rows)

// An error that's only rounding is written as 0.
pub fn error_text(error: F64) -> Text {
  if error.abs() <= @noise { "0" } else { figure(error) }
}

pub fn select(id: KnotId?) { (@selected, @refusal) = (id, none) }

pub fn open(next: Setup) {
  @study = next.study() catch refused {
    @refusal = refused
    return
  }

  @selected = next.model.knots.first()?.id
  settle(next)
}

// This passes over any split that would leave a piece too few points.
pub fn reshuffle() -> Bool {
  for step in 1..=most_reshuffles {
    next = Setup { ..@settled, model: @study.model, shuffle: @shuffle + step }
    @study = next.study() catch _ { continue }
    settle(next)
    return true
  }

  false
}

// Returns false, and leaves the line as it was, if the model is refused.
pub fn change(model: Model) -> ignorable Bool {
  if not refit(model) { return false }
  settle(Setup { ..@settled, model })
  true
}

fn refit(model: Model) -> ignorable Bool {
  @study.refit(model) catch refused {
    @refusal = refused
    return false
  }

  @refusal = none
  true
}

fn settle(next: Setup) { (@settled, @dragged, @refusal) = (next, none, none) }

pub fn begin_drag(knot: Knot) {
  select(knot.id)
  @dragged = knot
}

pub fn drag_to(x: F64) {
  if @dragged is some(knot) { refit(@study.model.placing(Knot { ..knot, x })) }
}

pub fn end_drag() {
  if @dragged is none { return }

  // If the knot stopped short of the pointer, the reason stays on show.
  reason = @refusal
  settle(Setup { ..@settled, model: @study.model })
  @refusal = reason
}

pub fn cancel_drag() {
  if @dragged.take() is not none { refit(@settled.model) }
}
