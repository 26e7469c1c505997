// Turns pasted text into points, and accounts for every line that it can't use.
import csv
import unicode
import ../rules/curve { Point }
import ./notation { DecimalMark }
import ./sheet { Sheet, split, value_count }

// Scoring takes fourth powers of the errors, which would overflow not far beyond this.
const largest_number = 1e60

// The formula divides by the cube of a distance in x, which would do the same below this.
const smallest_x = 1e-60

// Far more than this would freeze the tab.
pub const most_lines = 25_000
pub const most_bytes = 3_000_000

pub data Dataset { x_name: Text = "x", y_name: Text = "y", points: List<Point> = [] }
pub data Skipped { key line: Size, reason: Text }

// A value that each decimal mark reads as a different number.
pub data Doubt { written: Text, with_comma: F64, with_point: F64 }

pub data Reading {
  mark: DecimalMark,
  dataset: Dataset = Dataset {},
  skipped: List<Skipped> = [],
  has_commas_in_numbers: Bool = false,
  // This is set when the mark is only a guess, and the other would have done as well.
  doubt: Doubt? = none,
}

type Unreadable { reason: Text }

fn tidy(text: Str) -> Text {
  text.replace("\u{feff}", "").replace("\r\n", "\n").replace("\r", "\n")
}

pub fn is_too_long(text: Str) -> Bool {
  text.size > most_bytes or tidy(text).lines().size > most_lines
}

// Some line has just this x and this y, in that order, and both are written with this mark.
pub spec fn is_in(pasted: Sheet, point: Point, mark: DecimalMark) -> Bool {
  any cells in pasted.lines {
    cells.size == 2
      and identical(mark.number(cells[0]), some(point.x))
      and identical(mark.number(cells[1]), some(point.y))
  }
}

// Each of these lines that isn't blank gives a row or is reported, except for a first one of names.
spec fn accounts_for(found: Reading, lines: [List<Text>]) -> Bool {
  filled = lines.filter(cells => value_count(cells) > 0)
  names = if filled.size > 0 and is_header(filled[0]) { 1 } else { 0 }
  found.dataset.points.size + found.skipped.size + names == filled.size
}

// With no pick, this takes the mark that reads more lines.
pub fn read_pairs(text: Str, pick: DecimalMark? = none) -> Reading {
  claim is_too_long(text) or result.dataset.points.size + result.skipped.size <= most_lines
  claim accounts_for(result, split(tidy(text).lines()).lines)
  claim if pick is some(mark) { result.mark == mark and result.doubt is none }
  claim every point in result.dataset.points {
    is_in(split(tidy(text).lines()), point, result.mark)
  }

  tidied = tidy(text)
  pasted = split(tidied.lines())
  if pick is some(mark) { return read_sheet(pasted, mark) }

  by_point = read_sheet(pasted, :point)
  by_comma = read_sheet(pasted, :comma)
  if by_point.dataset.points.size > by_comma.dataset.points.size { return by_point }
  if by_comma.dataset.points.size > by_point.dataset.points.size { return by_comma }

  // Spreadsheets use semicolons in the countries that write a decimal comma.
  var guessed = if pasted.separator == :semicolon { by_comma } else { by_point }
  if pasted.separator != :comma { guessed.doubt = first_doubt(pasted) }
  guessed
}

fn first_doubt(pasted: Sheet) -> Doubt? {
  for cells in pasted.lines {
    for cell in cells {
      with_comma = DecimalMark.comma.number(cell) else continue
      with_point = DecimalMark.point.number(cell) else continue
      if with_comma != with_point and DecimalMark.all.any(mark => is_row(cells, mark)) {
        return Doubt { written: cell, with_comma, with_point }
      }
    }
  }

  none
}

fn is_row(cells: [Text], mark: DecimalMark) -> Bool {
  _ = read_point(cells, mark) catch _ { return false }
  true
}

fn read_sheet(pasted: Sheet, mark: DecimalMark) -> Reading {
  var found = Reading { mark }, is_first = true
  for index, cells in pasted.lines {
    invariant found.dataset.points.size + found.skipped.size <= index
    invariant accounts_for(found, pasted.lines[..index])
    invariant is_first == (pasted.lines[..index].filter(line => value_count(line) > 0).size == 0)

    if value_count(cells) == 0 { continue }
    if replace(edit is_first, false) and is_header(cells) {
      found.dataset = Dataset { x_name: cells[0], y_name: cells[1] }
      continue
    }

    point = read_point(cells, mark) catch problem {
      found.skipped.push(Skipped { line: index + 1, reason: problem.reason })
      continue
    }

    found.dataset.points.push(point)
    if cells.any(cell => cell.has(',')) { found.has_commas_in_numbers = true }
  }

  found
}

// A first row that's only damaged, such as "3, n/a", has to be reported and not taken for names.
fn is_header(cells: [Text]) -> Bool {
  cells.size == 2 and cells.all(cell => not cell.is_empty() and not starts_like_number(cell))
}

fn starts_like_number(cell: Str) -> Bool {
  if ["-", "−", "+", "."].any(sign => cell.starts_with(sign)) { return true }
  for char in cell.chars {
    if unicode.is_letter(char) { return false }
    if unicode.category(char) is :decimal_number | :other_number { return true }
  }

  false
}

fn read_point(cells: [Text], mark: DecimalMark) -> Point {
  [x, y] = cells else {
    count = value_count(cells)
    if count == 2 {
      fail Unreadable { reason: "its values aren't in the first two columns" }
    }

    fail Unreadable { reason: "it has {count.with_noun("value", "values")}, not two" }
  }

  point = Point { x: read_number(x, mark), y: read_number(y, mark) }
  if 0.0 < point.x.abs() < smallest_x { fail Unreadable { reason: "its x is too close to zero" } }
  point
}

fn read_number(cell: Str, mark: DecimalMark) -> F64 {
  if cell.is_empty() { fail Unreadable { reason: "a value is missing" } }
  number = mark.number(cell) else {
    fits_other = DecimalMark.all.any(other => other.number(cell) is not none)
    how = if fits_other { " with a decimal {mark.name}" } else { "" }
    fail Unreadable { reason: "“{cell.first_bytes(24)}” isn't a number{how}" }
  }

  if number.abs() > largest_number { fail Unreadable { reason: "a number is too large" } }
  number
}

pub fn Dataset.to_text(self) -> Text {
  var writer = csv.Writer.for_programs(',', line_ending: :lf)

  // A line of names that was never pasted could take the text over the limit.
  if (@x_name, @y_name) != ("x", "y") { writer.write_row([@x_name, @y_name]) }
  for point in @points { writer.write_row(["{point.x}", "{point.y}"]) }
  writer.take_text()
}
