import browser
import csv
import fields
import icons { Icon }
import extra/data_table
import ../rules/split { Row, positions_in_use }
import ../state/session
import ../text/cells { Cells }
import ../text/numbers { exact }

// An ignored row has no fitted value and no errors.
data Entry {
  row: Int,
  x: F64,
  y: F64,
  fitted: F64? = none,
  fitting_error: F64? = none,
  fold: Int,
  withheld_error: F64? = none,
}

Entry is fields.Fields
Entry is csv.Csv

fn entries() -> List<Entry> {
  (rows, curve, withheld_errors) =
    (session.all_rows, session.study.curve, session.shown_round.errors)
  var found = List.filled_by(rows.size, position => {
    Row { point, fold } = rows[position]
    Entry { row: position + 1, x: point.x, y: point.y, fold: fold + 1 }
  })

  for i, position in positions_in_use(rows.size, session.ignored) {
    entry = found[position]
    fitted = curve.at(entry.x)
    found[position] = Entry {
      ..entry,
      fitted,
      fitting_error: entry.y - fitted,
      withheld_error: withheld_errors[i],
    }
  }

  found
}

fn heading() -> Text {
  rows = "The {session.dataset.points.size.with_commas()} rows"
  ignored = session.dataset.points.size - session.study.rows.size
  if ignored == 0 { rows } else { "{rows}, {ignored.with_commas()} ignored" }
}

fn download() {
  var writer = csv.Writer.for_programs(',')
  writer.write_header<Entry>()
  for entry in entries() { writer.write_record(entry) }
  Files.download(File([writer.take_text()], "trend.csv"))
}

pub view RowsPanel() {
  var is_open = false

  <section class="panel">
    <div class="bar">
      <h2>{heading()}</h2>
      <div class="row">
        <button class="small" aria-expanded={@is_open} on.click={@is_open = not @is_open}>
          if @is_open { "Hide the table" } else { "Show the table" }
        </button>
        <button class="small" on.click={download()}>
          <Icon name={icons.download}/>"Download CSV"
        </button>
      </div>
    </div>
    if @is_open { <RowsTable/> }
  </section>
}

view RowsTable() {
  live columns = [
    data_table.column("ignore", "Ignore", sortable: false, width: 56, has_data: false),
    data_table.column("row", "Row", width: 80),
    data_table.column("x", session.dataset.x_name),
    data_table.column("y", session.dataset.y_name),
    data_table.column("fitted", "Fitted"),
    data_table.column("fitting_error", "Fitting error"),
    data_table.column("fold", "Fold", width: 72),
    data_table.column("withheld_error", "Withheld error"),
  ]
  live table = data_table.table(entries(), entry => "{entry.row}", @columns, is_paged: false)

  live cells = Cells {
    withheld_error: session.shown_round.error(),
    allowance: session.allowance,
    rounding: session.rounding,
  }

  <data_table.Table table={@table} label="Rows" cards={false} class="rows">
    view cell(entry, field) {
      match field {
        "ignore" => <IgnoreBox row={entry.row}/>
        "x" => "{exact(entry.x)}"
        "y" => "{exact(entry.y)}"
        "fitted" => if entry.fitted is some(value) { "{@cells.fitted(value, entry.y)}" }
        "fitting_error" => if entry.fitting_error is some(error) {
          "{@cells.fitting(error, entry.y)}"
        }
        "withheld_error" => if entry.withheld_error is some(error) {
          "{@cells.withheld(error, entry.y)}"
        }
        else => "{@table.cell_text(entry, field)}"
      }
    }
  </data_table.Table>
}

view IgnoreBox(row: Int) {
  <input
    type="checkbox"
    aria-label="Ignore row {row}"
    checked={session.ignored.has(row - 1)}
    on.change={
      session.set_ignored(row - 1, checked)
      session.repeat_refusal()
    }
  />
}
