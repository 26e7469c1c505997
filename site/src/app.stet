import uploads
import widgets/toasts
import ./state/session
import ./chart/charts { Charts }
import ./panels/data_dialog { DataDialog }
import ./panels/masthead { Masthead }

view Page() {
  <div
    on.keydown.escape={session.cancel_drag()}
    on.paste={
      if not event.in_text_field and not event.text.is_blank() { data_dialog.show_text(event.text) }
    }
  >
    <uploads.DropZone on.files={data_dialog.show_file(value)}>
      <main>
        <Masthead/>
        <section class="panel workbench" aria-label="Charts"><Charts/></section>
      </main>
      <DataDialog/>
      <toasts.ToastList/>
    </uploads.DropZone>
  </div>
}
