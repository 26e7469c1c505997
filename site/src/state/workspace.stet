import ../rules/fit { Refusal }
import ../rules/model { Knot, Model }
import ../rules/split { deal, in_use }
import ../rules/study { Study }
import ./setup { Setup }

// One split of one set of data, with its study and any drag that's under way. Another split takes a
// new Workspace, which has no drag, so one drag never sees two.
pub type Workspace {
  // While a knot is dragged, the study runs ahead of this, which still has where the knot was.
  pub readonly settled: Setup,
  pub readonly study: Study,
  pub readonly dragged: Knot?,
}
  // The split stays fixed, whatever is done to the knots.
  claim every method { identical(@study.rows, old @study.rows) }
  // It's the split that the page names, of the data that it plots, less the rows that are ignored.
  claim identical(
    @study.rows,
    in_use(deal(@settled.dataset.points, @settled.shuffle), @settled.ignored),
  )
  // Between drags, the knots that are saved are the ones that are shown.
  claim @dragged is not none or identical(@study.model, @settled.model)

pub fn Workspace.new(take setup: Setup) -> Workspace fails Refusal {
  claim if succeeds { identical(result.settled, setup) and result.dragged is none }

  study = setup.study()
  Workspace { settled: setup, study, dragged: none }
}

// The same work, with the row at this position ignored or brought back.
pub fn Workspace.ignoring(self, position: Int, is_ignored: Bool) -> Workspace fails Refusal {
  // No row changes its fold, and the knots and the shape stay as they are.
  claim if succeeds {
    identical(result.settled.rows(), @settled.rows())
      and identical(result.study.model, @study.model)
  }

  // That row's tick is all that changes.
  claim if succeeds {
    identical(result.settled, Setup {
      ..@settled,
      model: @study.model,
      ignored: result.settled.ignored,
    })
      and result.settled.ignored.has(position) == is_ignored
      and every other: Int {
        other == position or result.settled.ignored.has(other) == @settled.ignored.has(other)
      }
  }

  var next = Setup { ..@settled, model: @study.model }
  if is_ignored { next.ignored.add(position) } else { next.ignored.swap_remove(position) }
  Workspace(next)
}

// This ends any drag, unless the model is refused.
pub fn Workspace.change(edit self, model: Model) fails Refusal {
  claim if succeeds { identical(@study.model, model) and @dragged is none }
  claim if fails { identical(self, old self) }

  @study.refit(model)
  (@settled.model, @dragged) = (model, none)
}

pub fn Workspace.begin_drag(edit self, knot: Knot) { @dragged = knot }

pub fn Workspace.drag_to(edit self, x: F64) fails Refusal {
  claim identical(@settled, old @settled) and identical(@dragged, old @dragged)
  claim if fails or @dragged is none { identical(self, old self) }
  claim if succeeds and @dragged is some(knot) {
    identical(@study.model, (old @study.model).placing(Knot { ..knot, x }))
  }

  if @dragged is some(knot) { @study.refit(@study.model.placing(Knot { ..knot, x })) }
}

pub fn Workspace.end_drag(edit self) {
  claim @dragged is none and identical(@study, old @study)

  (@settled.model, @dragged) = (@study.model, none)
}

pub fn Workspace.cancel_drag(edit self) {
  claim @dragged is none and identical(@settled, old @settled)

  @study.refit(@settled.model) catch _ { panic("a model that was once accepted was refused") }
  @dragged = none
}
