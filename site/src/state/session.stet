// The study that's on the page, and the only ways in which it changes.
import storage
import extra/undo
import ../rules/fit { Refusal }
import ../rules/model { Knot, KnotId, Model }
import ../rules/score { rounding_noise }
import ../rules/study { Study }
import ../text/numbers { figure }
import ./examples { Example }
import ./setup { Setup }

const most_reshuffles = 50

const most_undo_steps = 200

// This is only read as the page opens, so one tab never changes what another is showing.
live saved = storage.slot<Setup?>("setup", none)

// While a knot is dragged, the study runs ahead of this, which still has where the knot was.
var settled = first_setup(@saved.value)
var history = undo.History<Setup>.new(max_steps: most_undo_steps)
pub var study: Study = @settled.study() catch _ { panic("the first setup was refused") }

// Why the latest change was turned down, if it was.
pub var refusal: Refusal? = none
pub var selected: KnotId? = @settled.model.knots.first()?.id

// Any other change ends a drag, so that one drag never sees two splits or two sets of data.
pub var dragged: Knot? = none

pub live dataset = @settled.dataset
pub live story = @settled.story
pub live shuffle = @settled.shuffle
pub live selected_knot: Knot? = if @selected is some(id) { @study.model.knot(id) } else { none }
pub live can_undo = @history.can_undo()
pub live can_redo = @history.can_redo()
pub live residuals = @study.residuals()
pub live noise = rounding_noise(@study.rows)

fn first_setup(saved_setup: Setup?) -> Setup {
  if saved_setup is some(last) and last.refusal() is none { last } else { Example.sign_ups.setup() }
}

// An error that's only rounding is written as 0.
pub fn error_text(error: F64) -> Text {
  if error.abs() <= @noise { "0" } else { figure(error) }
}

pub fn select(id: KnotId?) { (@selected, @refusal) = (id, none) }

pub fn open(next: Setup) {
  @study = next.study() catch refused {
    @refusal = refused
    return
  }

  @selected = next.model.knots.first()?.id
  settle(next)
}

// This passes over any split that would leave a piece too few points.
pub fn reshuffle() -> Bool {
  for step in 1..=most_reshuffles {
    next = Setup { ..@settled, model: @study.model, shuffle: @shuffle + step }
    @study = next.study() catch _ { continue }
    settle(next)
    return true
  }

  false
}

// Returns false, and leaves the line as it was, if the model is refused.
pub fn change(model: Model) -> ignorable Bool {
  if not refit(model) { return false }
  settle(Setup { ..@settled, model })
  true
}

fn refit(model: Model) -> ignorable Bool {
  @study.refit(model) catch refused {
    @refusal = refused
    return false
  }

  @refusal = none
  true
}

// Makes a change one step to undo, and saves it.
fn settle(next: Setup) {
  (@dragged, @refusal) = (none, none)
  if next == @settled { return }
  @history.record(replace(edit @settled, next))
  @saved.set(copy next)
}

pub fn step_back() {
  if @dragged is not none { return cancel_drag() }
  if @history.undo(edit @settled) { show_settled() }
}

pub fn step_forward() {
  cancel_drag()
  if @history.redo(edit @settled) { show_settled() }
}

fn show_settled() {
  @study = @settled.study() catch _ { panic("a setup that was once accepted was refused") }
  @refusal = none
  @saved.set(@settled)
}

pub fn begin_drag(knot: Knot) {
  select(knot.id)
  @dragged = knot
}

pub fn drag_to(x: F64) {
  if @dragged is some(knot) { refit(@study.model.placing(Knot { ..knot, x })) }
}

pub fn end_drag() {
  if @dragged is none { return }

  // If the knot stopped short of the pointer, the reason stays on show.
  reason = @refusal
  settle(Setup { ..@settled, model: @study.model })
  @refusal = reason
}

pub fn cancel_drag() {
  if @dragged.take() is not none { refit(@settled.model) }
}
