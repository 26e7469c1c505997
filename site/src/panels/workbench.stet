import widgets/menus
import ../chart/charts { Charts }
import ../rules/model { Shape }
import ../state/knots
import ../state/session
import ./fold_picker { FoldNote, FoldPicker }

pub view Workbench() {
  <section class="panel workbench" aria-label="Charts">
    <div class="bar">
      <div class="row">
        <span class="muted">"Pieces"</span>
        <div class="segmented" role="group" aria-label="Shape of the pieces">
          for shape in Shape.all {
            <button
              class="small"
              aria-pressed={session.study.model.shape == shape}
              on.click={knots.set_shape(shape)}
            >
              {shape.label}
            </button>
          }
        </div>
      </div>
      <FoldPicker/>
      if not session.story.is_empty() {
        <div class="row">
          <span class="muted">"This data is made up."</span>
          <menus.Popover class="small" popup_label="The truth">
            view label() { "Reveal the truth" }
            <p>{session.story}</p>
          </menus.Popover>
        </div>
      }
    </div>
    <FoldNote/>
    <Charts/>
  </section>
}
