import uploads
import widgets/dialog
import ../rules/model { Model }
import ../state/draft
import ../state/session
import ../state/setup { Setup }
import ../text/notation { DecimalMark }
import ../text/numbers { exact }
import ../text/reading { Reading, is_too_long, most_bytes, most_lines, read_pairs }
import ../text/refusals { explain }

const most_lines_listed = 4

const too_long = "That's over {most_lines.with_commas()} lines or {most_bytes / 1_000_000} MB, "
  + "too much to refit as you drag."

var is_open = false
var keeps_knots = false

// Why the latest file or paste never reached the field.
var complaint = ""

pub fn show() { (@is_open, @complaint) = (true, "") }

pub fn show_text(text: Str) {
  show()
  if is_too_long(text) {
    @complaint = too_long
    return
  }

  draft.replace_with(text)
  @keeps_knots = false
}

pub fn hear_paste(paste: TextEvent) {
  if paste.text.is_blank() { return }

  // A spreadsheet copies a picture of the cells with their text, and the drop zone would open that.
  paste.stop_propagation()

  // The only field that takes several lines is the dialog's.
  fits_field = @is_open or paste.text.trim().lines().size == 1
  if paste.in_text_field and fits_field and not is_too_long(paste.text) {
    if @is_open { draft.before_paste(paste) }
    return
  }

  paste.prevent_default()
  show_text(paste.text)
}

pub action show_file(files: List<File>) {
  restart if running

  file = files.first() else return
  show()
  if Files.size(file) > most_bytes {
    @complaint = too_long
  } else if await Files.read_text(file) is some(text) {
    show_text(text)
  } else {
    @complaint = "That file isn't UTF-8 text. Paste its cells instead."
  }
}

fn bring_back() {
  draft.bring_back()
  @complaint = ""
}

fn edit_current() {
  show_text(session.dataset.to_text())
  @keeps_knots = true
}

fn problem_with(setup: Setup) -> Text? {
  if setup.dataset.points.is_empty() { return "No pairs were found. Each line needs two numbers." }
  explain(try setup.refusal())
}

pub view DataDialog() {
  if @is_open {
    <dialog.Dialog class="data-dialog" aria-label="Your data" on.close={@is_open = false}>
      <DataForm/>
    </dialog.Dialog>
  }
}

view DataForm() {
  live reading = read_pairs(draft.text, draft.pick)
  live dataset = Frozen.of(@reading.dataset)
  live setup = if @keeps_knots {
    Setup { dataset: @dataset, model: session.study.model, shuffle: session.shuffle }
  } else {
    Setup { dataset: @dataset, model: Model { shape: :straight } }
  }

  // Several pastes into the field can add up to too much.
  live problem: Text? = if is_too_long(draft.text) { too_long } else { problem_with(@setup) }

  fn accept() {
    session.open(@setup)
    draft.clear()
    (@keeps_knots, @is_open) = (false, false)
  }

  <form on.submit={accept()} on.paste={hear_paste(event)}>
    <h2>"Your data"</h2>
    <p class="muted">
      "Paste two columns, x and then y. A first line of words names the axes. Nothing leaves this browser."
    </p>
    // The field's own way out is Escape and then Tab, but here Escape closes the dialog.
    <draft.Field
      aria-label="Pairs of numbers"
      autofocus
      on.keydown.tab.prevent={Window.focus("open-file")}
      on.input={@complaint = ""}
    />
    <div class="row">
      <uploads.FileButton
        id="open-file"
        class="small"
        accept=".csv,.tsv,.txt"
        multiple={false}
        on.files={show_file(value)}
      >
        "Open a file"
      </uploads.FileButton>
      <button
        type="button"
        class="small"
        disabled={not draft.text.is_blank()}
        on.click={edit_current()}
      >
        "Edit the current data"
      </button>
      <label class="end">
        <input type="checkbox" checked={edit @keeps_knots}/>"Keep the knots"
      </label>
    </div>
    <MarkPicker shown={@reading.mark}/>
    <div class="findings" role="status">
      if not @complaint.is_empty() { <p class="danger">{@complaint}</p> }
      <Findings reading={@reading}/>
      if not draft.text.is_blank() and @problem is some(problem) { <p class="danger">{problem}</p> }
    </div>
    <footer>
      if draft.can_bring_back {
        <button type="button" class="ghost" on.click={bring_back()}>
          "Bring back earlier text"
        </button>
      }
      <button type="button" on.click={@is_open = false}>"Cancel"</button>
      <button class="primary" disabled={@problem is not none}>"Use this data"</button>
    </footer>
  </form>
}

// These are buttons, so that the mark that's only a guess can be picked too.
view MarkPicker(shown: DecimalMark) {
  <div class="row">
    <span class="muted">"Decimal mark"</span>
    <div class="segmented" role="group" aria-label="Decimal mark">
      for mark in DecimalMark.all {
        <button
          type="button"
          class="small"
          aria-pressed={mark == shown}
          on.click={draft.pick_mark(mark)}
        >
          {mark.label}
        </button>
      }
    </div>
  </div>
}

fn range_of(values: [F64]) -> Text {
  "{exact(values.min() else 0.0)} to {exact(values.max() else 0.0)}"
}

view Findings(reading: Reading) {
  (dataset, skipped) = (reading.dataset, reading.skipped)

  if not dataset.points.is_empty() {
    <p>
      <b>"{dataset.points.size.with_noun("row", "rows")}: "</b>
      "{dataset.x_name} from {range_of(dataset.points.map(point => point.x))}, "
      "{dataset.y_name} from {range_of(dataset.points.map(point => point.y))}."
    </p>
  }
  if reading.has_commas_in_numbers {
    meaning = if reading.mark == :comma { "decimal marks" } else { "thousands separators" }
    <p>"Commas inside numbers are read as {meaning}."</p>
  }
  if reading.doubt is some(doubt) {
    <p class="warning">
      "“{doubt.written}” could be {doubt.with_comma} or {doubt.with_point}. "
      "Pick Comma for the first, or Point for the second."
    </p>
  }
  for line in skipped[..min(skipped.size, most_lines_listed)] {
    <p class="warning">"Line {line.line} will be left out: {line.reason}."</p>
  }
  if skipped.size > most_lines_listed {
    <p class="warning">"In all, {skipped.size.with_commas()} lines will be left out."</p>
  }
}
