import ../text/numbers { exact }
import ../text/reading { Reading }

const most_lines_listed = 4

fn range_of(values: [F64]) -> Text {
  "{exact(values.min() else 0.0)} to {exact(values.max() else 0.0)}"
}

// What the data dialog has read from its text, and what it will leave out.
pub view ReadingSummary(reading: Reading) {
  (dataset, skipped) = (reading.dataset, reading.skipped)

  if not dataset.points.is_empty() {
    <p>
      <b>"{dataset.points.size.with_noun("row", "rows")}: "</b>
      "{dataset.x_name} from {range_of(dataset.points.map(point => point.x))}, "
      "{dataset.y_name} from {range_of(dataset.points.map(point => point.y))}."
    </p>
  }
  if reading.has_commas_in_numbers {
    meaning = if reading.mark == :comma { "decimal marks" } else { "thousands separators" }
    <p>"Commas inside numbers are read as {meaning}."</p>
  }
  if reading.doubt is some(doubt) {
    <p class="warning">
      "“{doubt.written}” could be {doubt.with_comma} or {doubt.with_point}. "
      "Pick Comma for the first, or Point for the second."
    </p>
  }
  for line in skipped[..min(skipped.size, most_lines_listed)] {
    <p class="warning">"Line {line.line} will be left out: {line.reason}."</p>
  }
  if skipped.size > most_lines_listed {
    <p class="warning">"In all, {skipped.size.with_commas()} lines will be left out."</p>
  }
}
