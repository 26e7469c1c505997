import uploads
import widgets/dialog
import ../rules/model { Model }
import ../state/draft
import ../state/intake
import ../state/session
import ../state/setup { Setup }
import ../text/notation { DecimalMark }
import ../text/reading { is_too_long, read_pairs }
import ../text/refusals { explain }
import ./reading_summary { ReadingSummary }

fn problem_with(setup: Setup) -> Text? {
  if setup.dataset.points.is_empty() { return "No pairs were found. Each line needs two numbers." }
  explain(try setup.refusal())
}

pub view DataDialog() {
  if intake.is_open {
    <dialog.Dialog class="data-dialog" aria-label="Your data" on.close={intake.close()}>
      <DataForm/>
    </dialog.Dialog>
  }
}

view DataForm() {
  live reading = read_pairs(draft.text, draft.pick)
  live dataset = Frozen.of(@reading.dataset)
  live setup = if intake.keeps_knots {
    Setup { dataset: @dataset, model: session.study.model, shuffle: session.shuffle }
  } else {
    Setup { dataset: @dataset, model: Model { shape: :straight } }
  }

  // Several pastes into the field can add up to too much.
  live problem: Text? = if is_too_long(draft.text) { intake.too_long } else { problem_with(@setup) }

  <form on.submit={intake.accept(@setup)} on.paste={intake.hear_paste(event)}>
    <h2>"Your data"</h2>
    <p class="muted">
      "Paste two columns, x and then y. A first line of words names the axes. Nothing leaves this browser."
    </p>
    // The field's own way out is Escape and then Tab, but here Escape closes the dialog.
    <draft.Field
      aria-label="Pairs of numbers"
      autofocus
      on.keydown.tab.prevent={Window.focus("open-file")}
      on.input={intake.drop_complaint()}
    />
    <div class="row">
      <uploads.FileButton
        id="open-file"
        class="small"
        accept=".csv,.tsv,.txt"
        multiple={false}
        on.files={intake.show_file(value)}
      >
        "Open a file"
      </uploads.FileButton>
      <button
        type="button"
        class="small"
        disabled={not draft.text.is_blank()}
        on.click={intake.edit_current()}
      >
        "Edit the current data"
      </button>
      <label class="end">
        <input
          type="checkbox"
          checked={intake.keeps_knots}
          on.change={intake.set_keeps_knots(checked)}
        />
        "Keep the knots"
      </label>
    </div>
    <MarkPicker shown={@reading.mark}/>
    <div class="findings" role="status">
      if not intake.complaint.is_empty() { <p class="danger">{intake.complaint}</p> }
      <ReadingSummary reading={@reading}/>
      if not draft.text.is_blank() and @problem is some(problem) { <p class="danger">{problem}</p> }
    </div>
    <footer>
      if draft.can_bring_back {
        <button type="button" class="ghost" on.click={intake.bring_back()}>
          "Bring back earlier text"
        </button>
      }
      <button type="button" on.click={intake.close()}>"Cancel"</button>
      <button class="primary" disabled={@problem is not none}>"Use this data"</button>
    </footer>
  </form>
}

// These are buttons, so that the mark that's only a guess can be picked too.
view MarkPicker(shown: DecimalMark) {
  <div class="row">
    <span class="muted">"Decimal mark"</span>
    <div class="segmented" role="group" aria-label="Decimal mark">
      for mark in DecimalMark.all {
        <button
          type="button"
          class="small"
          aria-pressed={mark == shown}
          on.click={draft.pick_mark(mark)}
        >
          {mark.label}
        </button>
      }
    </div>
  </div>
}
