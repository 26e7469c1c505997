// The study that's on the page, and the only ways in which it changes.
import extra/undo
import widgets/toasts
import ../rules/fit { Refusal }
import ../rules/model { Knot, KnotId, Model }
import ../rules/round { root_mean_square }
import ../rules/rounding { rounding_in }
import ../text/display { allowance_for, round_as_shown, shown_error }
import ../text/numbers { figure }
import ../text/refusals { explain }
import ./examples { Example }
import ./saves
import ./setup { Setup }
import ./workspace { Workspace }

const most_reshuffles = 50

const most_undo_steps = 200

var workspace = first_workspace()
var history = first_history(@workspace.settled)

// Why the latest change was turned down, if it was.
pub var refusal: Refusal? = none
pub var selected: KnotId? = @workspace.settled.model.knots.first()?.id

pub live study = @workspace.study
pub live dragged = @workspace.dragged
pub live dataset = @workspace.settled.dataset
pub live story = @workspace.settled.story
pub live shuffle = @workspace.settled.shuffle
pub live ignored = @workspace.settled.ignored

// The study has only those of these rows that aren't ignored. They follow the split alone, so that
// moving a knot doesn't deal them again.
live split = @workspace.settled.split()
pub live all_rows = @split.rows()

pub live selected_knot: Knot? = if @selected is some(id) { @study.model.knot(id) } else { none }
pub live can_undo = @history.can_undo()
pub live can_redo = @history.can_redo()

pub live residuals = @study.residuals()
pub live fitting_error = root_mean_square(@residuals)
pub live shown_round = round_as_shown(@study.rows, copy @study.round)
pub live rounding = rounding_in(@study.rows)
pub live allowance = allowance_for(@fitting_error, @rounding)

fn first_workspace() -> Workspace {
  first = saves.opened?.setup else Example.sign_ups.setup()
  Workspace(first) catch _ { panic("the first setup was refused") }
}

// If the page is reloaded on an example, Undo still leads back to the pasted data.
fn first_history(first: Setup) -> undo.History<Setup> {
  var steps = undo.History<Setup>.new(max_steps: most_undo_steps)
  if first.is_example() and saves.latest_pasted() is some(pasted) { steps.record(pasted) }
  steps
}

pub fn error_text(error: F64) -> Text { figure(shown_error(error, @rounding)) }

// The chart shows a refusal, but it may be scrolled out of sight by the time that a card or the
// table is used.
pub fn repeat_refusal() {
  if @refusal is some(refusal) { toasts.show(explain(refusal), kind: :error) }
}

pub fn select(id: KnotId?) { (@selected, @refusal) = (id, none) }

pub fn open(next: Setup) {
  switch_to(next) catch refused {
    @refusal = refused
    return
  }

  @selected = next.model.knots.first()?.id
}

// This passes over any split that would leave a piece too few points.
pub fn reshuffle() -> Bool {
  for step in 1..=most_reshuffles {
    next = Setup { ..@workspace.settled, model: @study.model, shuffle: @shuffle + step }
    switch_to(next) catch _ { continue }
    return true
  }

  false
}

fn switch_to(next: Setup) fails Refusal {
  before = copy @workspace.settled
  @workspace = Workspace(next)
  record_step(before)
}

// Returns false, and leaves the line as it was, if the model is refused.
pub fn change(model: Model) -> ignorable Bool {
  before = copy @workspace.settled
  @workspace.change(model) catch refused {
    @refusal = refused
    return false
  }

  record_step(before)
  true
}

// A drag that's under way ends first, so that undoing the tick doesn't move a knot.
pub fn set_ignored(position: Int, is_ignored: Bool) {
  end_drag()
  before = copy @workspace.settled
  @workspace = @workspace.ignoring(position, is_ignored) catch refused {
    @refusal = refused
    return
  }

  record_step(before)
}

// Makes a change one step to undo, and saves it.
fn record_step(take before: Setup) {
  @refusal = none
  if before == @workspace.settled { return }
  @history.record(before)
  saves.save(@workspace.settled)
}

pub fn step_back() {
  if @dragged is not none { return cancel_drag() }
  var earlier = copy @workspace.settled
  if @history.undo(edit earlier) { restore(earlier) }
}

pub fn step_forward() {
  cancel_drag()
  var later = copy @workspace.settled
  if @history.redo(edit later) { restore(later) }
}

fn restore(take accepted: Setup) {
  @workspace = Workspace(accepted) catch _ { panic("a setup that was once accepted was refused") }
  @refusal = none
  saves.save(accepted)
}

// No step of a drag makes a Workspace, which is the only way to get another split.
pub fn begin_drag(knot: Knot) {
  claim Workspace.new never called

  select(knot.id)
  @workspace.begin_drag(knot)
}

pub fn drag_to(x: F64) {
  claim Workspace.new never called

  if @dragged is none { return }
  @refusal = none
  @workspace.drag_to(x) catch refused { @refusal = refused }
}

pub fn end_drag() {
  claim Workspace.new never called

  if @dragged is none { return }

  // If the knot stopped short of the pointer, the reason stays on show.
  (before, reason) = (copy @workspace.settled, @refusal)
  @workspace.end_drag()
  record_step(before)
  @refusal = reason
}

pub fn cancel_drag() {
  claim Workspace.new never called

  if @dragged is none { return }
  @workspace.cancel_drag()
  @refusal = none
}
