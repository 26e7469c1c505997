import uploads
import widgets/shortcuts { Command }
import widgets/toasts
import widgets/tooltips
import ./panels/data_dialog { DataDialog }
import ./panels/formula_panel { FormulaPanel }
import ./panels/masthead { Masthead }
import ./panels/method { Method }
import ./panels/rows_panel { RowsPanel }
import ./panels/scoreboard { Scoreboard }
import ./panels/split_panel { SplitPanel }
import ./panels/workbench { Workbench }
import ./state/intake
import ./state/session
import ./state/workspace { Workspace }

// The split changes only as the page opens, or by new data, Reshuffle, Undo or Redo. Ignoring a row
// makes a workspace too, but keeps the split.
claim never uses Workspace.new except [
  Workspace.ignoring,
  session.first_workspace,
  session.open,
  session.reshuffle,
  session.step_back,
  session.step_forward,
]

type Shortcut = undo | redo

const commands = [
  Command { id: Shortcut.undo, label: "Undo", keys: "mod+z" },
  Command { id: Shortcut.redo, label: "Redo", keys: "mod+shift+z" },
]

var listener = shortcuts.Listener()

fn hear_key(press: KeyEvent) {
  if press.key == "Escape" { session.cancel_drag() }
  match @listener.press(press, commands) {
    some(:undo) => session.step_back()
    some(:redo) => session.step_forward()
    none => {}
  }
}

// The outer element hears a paste when nothing has the focus. The inner one hears any other before
// the drop zone does.
view Page() {
  <div on.keydown={hear_key(event)} on.paste={intake.hear_paste(event)}>
    <uploads.DropZone on.files={intake.show_file(value)}>
      <div on.paste={intake.hear_paste(event)}><Desk/><DataDialog/></div>
    </uploads.DropZone>
    <toasts.ToastList/>
    <tooltips.Tooltips/>
  </div>
}

view Desk() {
  <main>
    <Masthead/>
    <div class="desk">
      <div class="column"><Workbench/><FormulaPanel/><RowsPanel/></div>
      <div class="column"><Scoreboard/><SplitPanel/></div>
    </div>
    <Method/>
  </main>
}
