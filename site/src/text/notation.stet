// The ways in which people write a pair of numbers on a line.
import csv

pub type Separator = tab | semicolon | comma | spaces

// What a comma inside a number stands for.
pub table Comma | meaning: Str {
  thousands     | "thousands separators"
  decimal       | "decimal marks"
}

pub data Notation { separator: Separator, comma: Comma }

// If several notations read a text equally well, the earliest wins. Spreadsheets use semicolons in
// the countries that write a decimal comma.
const notations = [
  Notation { separator: :tab, comma: :thousands },
  Notation { separator: :tab, comma: :decimal },
  Notation { separator: :semicolon, comma: :decimal },
  Notation { separator: :semicolon, comma: :thousands },
  Notation { separator: :comma, comma: :thousands },
  Notation { separator: :comma, comma: :decimal },
  Notation { separator: :spaces, comma: :thousands },
  Notation { separator: :spaces, comma: :decimal },
]

// The notation that reads the most pairs, or failing that, splits the most lines. Every line has a
// say, since the first fraction may come at the very end.
pub fn guess(lines: [Str]) -> Notation {
  best = notations.min_by(notation => {
    var pairs = 0, splits = 0
    for line in lines {
      cells = notation.cells(line)
      if cells.size > 1 { splits += 1 }
      if cells.size == 2 and cells.all(cell => notation.number(cell) is not none) { pairs += 1 }
    }

    (-pairs, -splits)
  })

  best else panic("there are no notations")
}

pub fn Notation.cells(self, line: Str) -> List<Text> {
  separator: csv.Separator = match @separator {
    :tab => '\t'
    :semicolon => ';'
    :comma => ','
    :spaces => return line.words().list().map(word => Text(word))
  }

  rows = csv.rows(line, separator) catch _ { return [line] }
  var cells = rows.flat_map(row => row.map(cell => Text(cell.trim())))

  // A spreadsheet pads its rows with empty cells.
  while cells.size > 2 and cells[cells.size - 1].is_empty() { cells.truncate(cells.size - 1) }
  cells
}

pub fn Notation.number(self, cell: Str) -> F64? {
  text = cell.replace("−", "-")
  (grouper, mark) = if @comma == :thousands { (",", ".") } else { (".", ",") }
  (whole, fraction) = text.cut_text(mark)
  if whole.contains(grouper) {
    // Without a decimal comma after it, 1.500 is far likelier to mean one and a half.
    if not is_grouped(whole, grouper) or (@comma == :decimal and fraction is none) { return none }
  }

  digits = whole.replace(grouper, "")
  if fraction is some(decimals) { "{digits}.{decimals}".to_float() } else { digits.to_float() }
}

fn is_grouped(whole: Str, grouper: Str) -> Bool {
  groups =
    (whole.strip_prefix("-") else whole.strip_prefix("+") else whole).split_text(grouper).list()
  1 <= groups[0].size <= 3
    and not groups[0].starts_with("0")
    and groups[1..].all(group => group.size == 3 and group.bytes.all(byte => byte.is_digit()))
}
