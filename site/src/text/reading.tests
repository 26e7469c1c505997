import random

fn pairs_in(text: Str) -> List<(F64, F64)> {
  read_pairs(text).dataset.points.map(point => (point.x, point.y))
}

test "any pairs read back, however they're separated" (pairs: List<(i32, i32)>) {
  between = each("\t", ",", ", ", ";", " ", "   ")
  ending = each("\n", "\r\n", "\r")
  numbers = pairs.map(((x, y)) => (F64(x) / 1000.0, F64(y) / 8.0))
  text = numbers.map(((x, y)) => "{x}{between}{y}").join(ending)
  expect read_pairs(text, :point).dataset.points.map(point => (point.x, point.y)) == numbers

  // Between semicolons, 1.001 is guessed to be a thousand and one, with a warning.
  if between != ";" or read_pairs(text).doubt is none { expect pairs_in(text) == numbers }
}

test "a comma inside a number groups thousands or marks decimals, as the text suggests" {
  expect pairs_in("1\t1,200\n2\t12,300.5") == [(1.0, 1200.0), (2.0, 12300.5)]
  expect pairs_in("1\t1,200\n2\t1,25") == [(1.0, 1.2), (2.0, 1.25)]
  expect pairs_in("1\t0,125") == [(1.0, 0.125)]
  expect pairs_in("1;1,200\n2;1.300,5") == [(1.0, 1.2), (2.0, 1300.5)]
  expect pairs_in("1,\"1,200\"") == [(1.0, 1200.0)]
  expect pairs_in("1,200") == [(1.0, 200.0)]
  expect read_pairs("1\t1,200").mark == :point and read_pairs("1\t1,200").has_commas_in_numbers
  expect not read_pairs("1,200").has_commas_in_numbers
}

test "a plus sign or an exponent doesn't change what a comma means" {
  expect pairs_in(each("1\t+0,125", "1\t1,25e-1")) == [(1.0, 0.125)]
  expect pairs_in("1\t+123,456") == [(1.0, 123456.0)]
  expect pairs_in("1\t1,2e3") == [(1.0, 1200.0)]
}

test "decimal commas are recognized after hundreds of whole numbers" {
  pairs = pairs_in("1\t0\n".repeat(300) + "2\t1,25\n3\t1,375")
  expect pairs[300..] == [(2.0, 1.25), (3.0, 1.375)]
}

test "a number that can be read only one way is, however far down it comes" (digits: u16) {
  (between, grouper, mark) =
    each(("\t", ",", "."), ("\t", ".", ","), (";", ",", "."), (";", ".", ","), (" ", ".", ","))
  (sign, factor) = each(("", 1.0), ("+", 1.0), ("−", -1.0))
  three = 100 + Int(digits) % 900
  (written, value) = each(
    ("0{mark}{three}", F64(three) / 1000.0),
    ("{three}{grouper}{three}{mark}5", F64(three * 1001) + 0.5),
    ("{three}{mark}5e1", F64(three * 10 + 5)),
  )

  plain_lines = if digits % 16 == 0 { 400 } else { 0 }
  pairs = pairs_in("1{between}0\n".repeat(plain_lines) + "2{between}{sign}{written}")
  expect pairs[plain_lines..] == [(2.0, factor * value)]
}

test "signs and exponents are read, and empty cells at the end of a line are padding" {
  expect pairs_in("−1.5e3,+2,,\n,,,\n.5,3.,,") == [(-1500.0, 2.0), (0.5, 3.0)]
}

test "a first line of words names the axes" {
  found = read_pairs("\u{feff}\nWeek no.,Sales (€)\n1,2")
  expect found.dataset.x_name == "Week no." and found.dataset.y_name == "Sales (€)"
  expect found.skipped == []
}

test "each line that's left out is reported by its number" {
  found = read_pairs("3,n/a\n1,2\n\n4\n5,6,7\n8,\n9,NaN\n1e99,1\n2024-01-05,3\n2,3")
  expect found.dataset.points.size == 2
  expect found.skipped.map(skipped => "{skipped.line}: {skipped.reason}") == [
    "1: “n/a” isn't a number",
    "4: it has 1 value, not two",
    "5: it has 3 values, not two",
    "6: a value is missing",
    "7: “NaN” isn't a number",
    "8: a number is too large",
    "9: “2024-01-05” isn't a number",
  ]
}

test "reading any text gives finite numbers, and never panics" (text: Text) {
  expect read_pairs(text).dataset.points.all(point => point.x.is_finite() and point.y.is_finite())
}

test "a dataset reads back from its own text" {
  dataset = read_pairs("Day, local\tSize (\")\n1,5\t1e-9\n-2\t0,1").dataset
  expect dataset.points.size == 2 and read_pairs(dataset.to_text()).dataset == dataset
}

test "a dataset's own text has no more lines than were pasted" (pairs: List<(i32, i32)>) {
  text = each("", "x y\n", "Week y\n") + pairs.map(((x, y)) => "{x} {y}").join("\n")
  dataset = read_pairs(text).dataset
  expect dataset.to_text().lines().size <= text.lines().size
  expect read_pairs(dataset.to_text()).dataset == dataset
}

test "an x that would overflow the formula is left out, though a tiny y is fine" {
  expect pairs_in("1e-300 1\n0 1e-300") == [(0.0, 1e-300)]
}

test "numbers are taken right up to the limits, and no further" {
  expect pairs_in("1e60 -1e60\n1.1e60 1\n1 -1.1e60\n-1e-60 1\n-9e-61 1")
    == [(1e60, -1e60), (-1e-60, 1.0)]
}

fn reported_in(text: Str) -> List<Int> { read_pairs(text).skipped.map(skipped => skipped.line) }

test "a gap in tabbed columns doesn't pull in the next column" {
  text = "1\t10\t\n2\t\t700\n3\t12\t\n\t13\t710\n5\t14\t\n6\t15\t"
  expect pairs_in(text) == [(1.0, 10.0), (3.0, 12.0), (5.0, 14.0), (6.0, 15.0)]
  expect reported_in(text) == [2, 4]
}

test "a space separates nothing in tabbed text" {
  text = "1\t10\n2\t11\n\t1 200\n4\t13\n5\t14"
  expect pairs_in(text) == [(1.0, 10.0), (2.0, 11.0), (4.0, 13.0), (5.0, 14.0)]
  expect reported_in(text) == [3]
}

test "a tabbed column that's empty on every line is ignored" {
  text = each("\t1\t2\n\t2\t3\n\t3\t5", "1\t\t2\n2\t\t3\n3\t\t5")
  expect pairs_in(text) == [(1.0, 2.0), (2.0, 3.0), (3.0, 5.0)]
  expect reported_in(text) == []
}

test "a header or a stray quote keeps its place beside an empty column" {
  text = "\tYear\tSales\t\n\t1\t2\n\t2\t\"3\n\t3\t5"
  expect read_pairs(text).dataset.y_name == "Sales"
  expect pairs_in(text) == [(1.0, 2.0), (3.0, 5.0)] and reported_in(text) == [3]
}

test "text is tabbed only if more than half of the lines that aren't blank are" {
  expect reported_in("1\t2\n2 3\n3\t4\n4 5\t") == []
  expect reported_in("1\t2\n2 3\n\n \t\n\n3\t4") == [2]
}

test "a tab or a space after a comma or a semicolon is only padding" {
  between = each(",\t", ", ")
  text = "1{between}1.125\n2{between}2.375" + each("", "\n3 4")
  expect pairs_in(text) == [(1.0, 1.125), (2.0, 2.375)]
  expect pairs_in("1;\t1,125\n2;\t2,375") == [(1.0, 1.125), (2.0, 2.375)]
}

test "a gap isn't counted as a value" {
  expect read_pairs("1\t\t2\n1\t2\t\t3\n\t\t1").skipped.map(skipped => skipped.reason) == [
    "its values aren't in the first two columns",
    "it has 3 values, not two",
    "it has 1 value, not two",
  ]
}

// Each number says where it is in the sheet, so one from the wrong cell shows.
fn number_at(line: Int, column: Int) -> F64 { F64(10 * line + column) }

// Two columns are mostly full, and the others are empty or nearly so.
fn draw_sheet(edit rng: random.Rng) -> List<List<Text>> {
  var tenths_full: List<Int> = [9, 9, rng.below(4), 0, 0]
  rng.shuffle(edit tenths_full)
  List.filled_by(1 + rng.below(8), line => List.filled_by(5, column => {
    if rng.below(10) >= tenths_full[column] { return " ".repeat(rng.below(2)) }
    "{number_at(line, column)}{if rng.below(10) == 0 { " 200" } else { "" }}"
  }))
}

test "tabbed rows all come from the same two columns, and any other line is reported" (seed: u16) {
  var rng = random.new(seed)
  for _ in 0..20 {
    sheet = draw_sheet(edit rng)
    filled = sheet.map(cells => [0, 1, 2, 3, 4].filter(column => not cells[column].is_blank()))
    if filled.count(it => it.size > 1) <= filled.count(it => it.size == 1) { continue }

    used = [0, 1, 2, 3, 4].filter(column => filled.any(columns => columns.has(column)))
    var pairs = List<(F64, F64)>(), reported = List<Int>()
    for line, columns in filled {
      if columns == used[..2] and columns.all(column => not sheet[line][column].has(' ')) {
        pairs.push((number_at(line, used[0]), number_at(line, used[1])))
      } else if not columns.is_empty() {
        reported.push(line + 1)
      }
    }

    text = sheet.map(cells => cells.join("\t")).join("\n")
    expect (pairs_in(text), reported_in(text)) == (pairs, reported)
  }
}

// Numbers of every size, in thousandths. Most are whole, since those are the easiest to misread.
fn draw_thousandths(edit rng: random.Rng) -> List<Int> {
  List.filled_by(1 + rng.below(3), _ => {
    whole = rng.below(Int(10).pow(1 + rng.below(8)))
    (1000 * whole + if rng.below(4) == 0 { rng.below(1000) } else { 0 }) * (2 * rng.below(2) - 1)
  })
}

fn written(thousandths: Int, grouper: Str, mark: Str) -> Text {
  sign = if thousandths < 0 { "-" } else { "" }
  whole = (thousandths.abs() / 1000).with_commas().replace(",", grouper)
  fraction = thousandths.abs() % 1000
  if fraction == 0 { "{sign}{whole}" } else { "{sign}{whole}{mark}{fraction.zero_pad(3)}" }
}

// Such a number is written with one to three digits, one mark, and three more digits.
fn fits_both_marks(thousandths: Int) -> Bool {
  digits = if thousandths % 1000 == 0 { thousandths / 1000 } else { thousandths }
  1000 <= digits.abs() < 1_000_000
}

test "numbers are read as they were meant, or else the first that may not be is doubted" (
  seed: u16,
) {
  (grouper, mark, meant) = each((",", ".", DecimalMark.point), (".", ",", DecimalMark.comma))
  between = each("\t", ";", " ")
  var rng = random.new(seed)
  ys = draw_thousandths(edit rng)
  text = ys.map(y => "7{between}{written(y, grouper, mark)}").join("\n")
  picked = read_pairs(text, meant)
  expect picked.dataset.points == ys.map(y => Point { x: 7.0, y: F64(y) / 1000.0 })
  expect picked.doubt is none

  guessed = read_pairs(text)
  if ys.any(y => written(y, grouper, mark).to_int() is none and not fits_both_marks(y)) {
    expect guessed == picked
  } else {
    expect (guessed.mark == :comma) == (between == ";")
    expect guessed.dataset == read_pairs(text, guessed.mark).dataset
    expect guessed.doubt?.written
      == ys.first_where(fits_both_marks).map(y => written(y, grouper, mark))
  }
}

test "an x that each mark reads differently is in doubt, as a y would be" {
  expect read_pairs("1\t5\n2,500\t1,250").doubt
    == Doubt { written: "2,500", with_comma: 2.5, with_point: 2500.0 }
}

test "nothing is in doubt between commas, or on a line that neither mark reads" {
  expect read_pairs(each("1,1.200\n2,1.350", "1,\"1,200\"", "1;5\nTotal;1.200")).doubt is none
}

test "a pick never changes where the lines are split" {
  expect read_pairs("1 2,5\n2 3,5\n4,5", :point).dataset.points == []
}

test "a first line of numbers in a form that isn't read is reported, and names nothing" {
  found = read_pairs(each("(5)\t(3)", "$1\t$5", "–5\t–3") + "\n1\t2\n2\t3\n3\t5")
  expect found.skipped.map(skipped => skipped.line) == [1] and found.dataset.points.size == 3
  expect (found.dataset.x_name, found.dataset.y_name) == ("x", "y")
}

test "a name may have a digit after a letter of any alphabet, or have neither" {
  (x_name, y_name) = each(("Q1", "CO2"), ("#", "%"), ("Год", "Цена1"))
  found = read_pairs("{x_name}\t{y_name}\n1\t2\n2\t3\n3\t5")
  expect (found.dataset.x_name, found.dataset.y_name) == (x_name, y_name)
  expect found.skipped == [] and found.dataset.points.size == 3
}

fn pick(edit rng: random.Rng, choices: Str) -> Text {
  words = choices.split('|').list()
  words[rng.below(words.size)]
}

// A digit of some kind, with anything but a letter before it.
fn draw_figure(edit rng: random.Rng) -> Text {
  lead =
    List.filled_by(rng.below(3), _ => pick(edit rng, ",|.|(|$|€|–|−|~|<|#|'|*|\u{a0}|\u{200e}"))
  lead.join("") + pick(edit rng, "0|5|25|٣|５|½") + pick(edit rng, "||)|%| kg|e2|,5|年")
}

test "a line with a digit before any letter fares the same first as further down" (seed: u16) {
  between = each("\t", ";")
  var rng = random.new(seed)
  var cells = [draw_figure(edit rng), if rng.chance(0.7) { draw_figure(edit rng) } else { "y" }]
  rng.shuffle(edit cells)
  (line, others) = (cells.join(between), "1{between}2\n2{between}3\n3{between}5")

  (first, last) = (read_pairs("{line}\n{others}"), read_pairs("{others}\n{line}"))
  expect first.dataset.points.size + first.skipped.size == 4
  expect first.dataset.points.sorted_by(it => (it.x, it.y))
    == last.dataset.points.sorted_by(it => (it.x, it.y))
}
