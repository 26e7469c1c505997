import browser
import csv
import fields
import icons { Icon }
import extra/data_table
import ../rules/study { Study }
import ../state/session
import ../text/numbers { exact, magnitude, padded }

data Entry {
  row: Int,
  x: F64,
  y: F64,
  fitted: F64,
  fitting_error: F64,
  fold: Int,
  withheld_error: F64,
}

Entry is fields.Fields
Entry is csv.Csv

fn entries(study: Study, withheld_errors: [F64]) -> List<Entry> {
  List.filled_by(study.rows.size, i => {
    point = study.rows[i].point
    fitted = study.curve.at(point.x)
    Entry {
      row: i + 1,
      x: point.x,
      y: point.y,
      fitted,
      fitting_error: point.y - fitted,
      fold: study.rows[i].fold + 1,
      withheld_error: withheld_errors[i],
    }
  })
}

fn download() {
  var writer = csv.Writer.for_programs(',')
  writer.write_header<Entry>()
  for entry in entries(session.study, session.shown_round.errors) { writer.write_record(entry) }
  Files.download(File([writer.take_text()], "trend.csv"))
}

pub view RowsPanel() {
  var is_open = false

  <section class="panel">
    <div class="bar">
      <h2>"The {session.study.rows.size.with_commas()} rows"</h2>
      <div class="row">
        <button class="small" aria-expanded={@is_open} on.click={@is_open = not @is_open}>
          if @is_open { "Hide the table" } else { "Show the table" }
        </button>
        <button class="small" on.click={download()}>
          <Icon name={icons.download}/>"Download CSV"
        </button>
      </div>
    </div>
    if @is_open { <RowsTable/> }
  </section>
}

view RowsTable() {
  live columns = [
    data_table.column("row", "Row", width: 80),
    data_table.column("x", session.dataset.x_name),
    data_table.column("y", session.dataset.y_name),
    data_table.column("fitted", "Fitted"),
    data_table.column("fitting_error", "Fitting error"),
    data_table.column("fold", "Fold", width: 80),
    data_table.column("withheld_error", "Withheld error"),
  ]
  live table = data_table.table(
    entries(session.study, session.shown_round.errors),
    entry => "{entry.row}",
    @columns,
    is_paged: false,
  )

  // Digits far below the line's own error would mean nothing.
  live power = magnitude(max(session.shown_round.error(), session.noise * 1000.0)) - 2

  <data_table.Table table={@table} label="Rows" cards={false} class="rows">
    view cell(entry, field) {
      match field {
        "x" => "{exact(entry.x)}"
        "y" => "{exact(entry.y)}"
        "fitted" => "{padded(entry.fitted, @power)}"
        "fitting_error" => "{padded(entry.fitting_error, @power)}"
        "withheld_error" => "{padded(entry.withheld_error, @power)}"
        else => "{@table.cell_text(entry, field)}"
      }
    }
  </data_table.Table>
}
