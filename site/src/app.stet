import uploads
import widgets/toasts
import ./state/session
import ./panels/scoreboard { Scoreboard }
import ./panels/split_panel { SplitPanel }
import ./panels/workbench { Workbench }
import ./panels/data_dialog { DataDialog }
import ./panels/formula_panel { FormulaPanel }
import ./panels/masthead { Masthead }

view Page() {
  <div
    on.keydown.escape={session.cancel_drag()}
    on.paste={
      if not event.in_text_field and not event.text.is_blank() { data_dialog.show_text(event.text) }
    }
  >
    <uploads.DropZone on.files={data_dialog.show_file(value)}>
      <main>
        <Masthead/>
        <div class="desk">
          <div class="column"><Workbench/><FormulaPanel/></div>
          <div class="column"><Scoreboard/><SplitPanel/></div>
        </div>
      </main>
      <DataDialog/>
      <toasts.ToastList/>
    </uploads.DropZone>
  </div>
}
