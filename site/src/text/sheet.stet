// Splits lines into cells.
import csv
import ./notation { DecimalMark }

// If several separators split a text equally well, the earliest wins.
pub type Separator = tab | semicolon | comma | spaces

// There's a list of cells for each line, even a blank one.
pub data Sheet { separator: Separator, lines: List<List<Text>> }

// Text that isn't tabbed gets the separator that reads the most pairs, or failing that, splits the
// most lines.
pub fn split(lines: [Str]) -> Sheet {
  at_tabs = split_at(:tab, lines)
  if at_tabs.splits_most_lines() { return at_tabs.without_empty_columns() }

  sheets = [at_tabs, split_at(:semicolon, lines), split_at(:comma, lines), split_at(:spaces, lines)]
  sheets.min_by(sheet => {
    pairs = max(sheet.pair_count(:point), sheet.pair_count(:comma))
    (-pairs, -sheet.lines.count(cells => cells.size > 1))
  }) else panic("there are no separators")
}

fn split_at(separator: Separator, lines: [Str]) -> Sheet {
  Sheet { separator, lines: lines.map(line => separator.cells(line)) }
}

fn Separator.cells(self, line: Str) -> List<Text> {
  between: csv.Separator = match self {
    :tab => '\t'
    :semicolon => ';'
    :comma => ','
    :spaces => return line.words().list().map(word => Text(word))
  }

  rows = csv.rows(line, between) catch _ {
    if self != :tab { return [line] }

    // A stray quote mustn't move a line's cells into the first column.
    [line.split('\t').list().map(cell => Text(cell))]
  }

  var cells = rows.flat_map(row => row.map(cell => Text(cell.trim())))

  // A spreadsheet pads its rows with empty cells.
  while cells.size > 2 and cells[cells.size - 1].is_empty() { cells.truncate(cells.size - 1) }
  cells
}

pub fn value_count(cells: [Text]) -> Int { cells.count(cell => not cell.is_empty()) }

// In "1, 2.5" it's the comma that separates, and the space or tab after it is only padding.
fn is_split_at_padding(cells: [Text]) -> Bool { cells[0].ends_with(",") or cells[0].ends_with(";") }

// Whether more than half of the lines that aren't blank have a separator between two values.
fn Sheet.splits_most_lines(self) -> Bool {
  split_count = @lines.count(cells => value_count(cells) > 1 and not is_split_at_padding(cells))
  2 * split_count > @lines.count(cells => value_count(cells) > 0)
}

fn Sheet.without_empty_columns(self) -> Sheet {
  var is_used = List.filled(@lines.map(cells => cells.size).max() else 0, false)
  for cells in @lines {
    for column, cell in cells {
      if not cell.is_empty() { is_used[column] = true }
    }
  }

  lines = @lines.map(cells => {
    var kept = List<Text>()
    for column, cell in cells {
      if is_used[column] { kept.push(cell) }
    }

    kept
  })

  Sheet { separator: @separator, lines }
}

fn Sheet.pair_count(self, mark: DecimalMark) -> Int {
  @lines.count(cells => {
    cells.size == 2
      and not is_split_at_padding(cells)
      and cells.all(cell => mark.number(cell) is not none)
  })
}
