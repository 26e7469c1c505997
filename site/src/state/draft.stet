// The text in the data dialog. It outlasts the dialog, so neither a stray click outside it nor a
// reload loses anything.
import storage
import extra/code_view
import ../text/notation { DecimalMark }

live saved_text = storage.slot<Text>("draft", "", area: :session)
pub var text = @saved_text.value

// The decimal mark that was picked for this text. Any text that replaces it starts with none.
live saved_pick = storage.slot<DecimalMark?>("draft-mark", none, area: :session)
pub live pick = @saved_pick.value

// The texts that a paste or a file has replaced, with the latest last.
var earlier_texts: List<Text> = []
pub live can_bring_back = not @earlier_texts.is_empty()

task save_text {
  restart on @text

  if @text != @saved_text.value { @saved_text.set(@text) }
}

// This view is here because only a var's own file can tie a field to it.
pub view Field(...textarea) {<code_view.CodeField indent="" value={edit @text} .../>}

pub fn pick_mark(mark: DecimalMark) { @saved_pick.set(mark) }

// The text that this replaces can be brought back.
pub fn replace_with(next: Str) {
  if not @text.is_blank() and @text != next { @earlier_texts.push(@text) }
  start_from(next)
}

// The texts take turns, so this loses none either.
pub fn bring_back() {
  earlier = @earlier_texts.pop() else return
  if not @text.is_blank() { @earlier_texts.insert(0, @text) }
  start_from(earlier)
}

pub fn clear() {
  start_from("")
  @earlier_texts.clear()
}

fn start_from(next: Str) {
  @text = next
  @saved_pick.set(none)
}

// A paste into the field is only an edit, and so keeps the pick, if some of the text is left.
pub fn before_paste(paste: TextEvent) {
  (start, end) = paste.selection else return

  // The selection counts the field's bytes, and a field writes every line break as one.
  shown = @text.replace("\r\n", "\n")
  covers_all = start <= shown.size - shown.trim_start().size and end >= shown.trim_end().size
  if covers_all { @saved_pick.set(none) }
}
