// How new data gets in: a paste or a file opens the dialog on a draft, and accepting that opens a
// study.
import ../text/reading { is_too_long, most_bytes, most_lines }
import ./draft
import ./session
import ./setup { Setup }

pub const too_long = "That's over {most_lines.with_commas()} lines or {most_bytes / 1_000_000} MB, "
  + "too much to refit as you drag."

pub var is_open = false
pub var keeps_knots = false

// Why the latest file or paste never reached the field.
pub var complaint = ""

pub fn show() { (@is_open, @complaint) = (true, "") }

pub fn close() { @is_open = false }

fn show_text(text: Str) {
  show()
  if is_too_long(text) {
    @complaint = too_long
    return
  }

  draft.replace_with(text)
  @keeps_knots = false
}

// Every paste on the page comes here. It goes to the dialog, unless the field that has the focus
// can take it.
pub fn hear_paste(paste: TextEvent) {
  if paste.text.is_blank() { return }

  // A spreadsheet copies a picture of the cells with their text, and the drop zone would open that.
  paste.stop_propagation()

  // The only field that takes several lines is the dialog's.
  fits_field = @is_open or paste.text.trim().lines().size == 1
  if paste.in_text_field and fits_field and not is_too_long(paste.text) {
    if @is_open { draft.before_paste(paste) }
    return
  }

  paste.prevent_default()
  show_text(paste.text)
}

pub action show_file(files: List<File>) {
  restart if running

  file = files.first() else return
  show()
  if Files.size(file) > most_bytes {
    @complaint = too_long
  } else if await Files.read_text(file) is some(text) {
    show_text(text)
  } else {
    @complaint = "That file isn't UTF-8 text. Paste its cells instead."
  }
}

pub fn edit_current() {
  show_text(session.dataset.to_text())
  @keeps_knots = true
}

pub fn bring_back() {
  draft.bring_back()
  drop_complaint()
}

pub fn drop_complaint() { @complaint = "" }

pub fn set_keeps_knots(keeps_knots: Bool) { @keeps_knots = keeps_knots }

pub fn accept(setup: Setup) {
  session.open(setup)
  draft.clear()
  (@keeps_knots, @is_open) = (false, false)
}
