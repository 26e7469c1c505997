// The two ways in which people write a number.
import json { Json }

// Whichever sign isn't the decimal mark can only group thousands.
pub table DecimalMark | label: Str | sign: Str | grouper: Str {
  point               | "Point"    | "."       | ","
  comma               | "Comma"    | ","       | "."
}

pub DecimalMark is Json

pub fn DecimalMark.number(self, cell: Str) -> F64? {
  text = cell.replace("−", "-")
  (whole, fraction) = text.cut_text(@sign)
  if whole.contains(@grouper) and not is_grouped(whole, @grouper) { return none }
  digits = whole.replace(@grouper, "")
  if fraction is some(decimals) { "{digits}.{decimals}".to_float() } else { digits.to_float() }
}

fn is_grouped(whole: Str, grouper: Str) -> Bool {
  groups =
    (whole.strip_prefix("-") else whole.strip_prefix("+") else whole).split_text(grouper).list()
  1 <= groups[0].size <= 3
    and not groups[0].starts_with("0")
    and groups[1..].all(group => group.size == 3)
    and groups.all(group => group.bytes.all(byte => byte.is_digit()))
}

expect ["1.200", "1.100.000", "−1.100,5"].map(cell => DecimalMark.comma.number(cell))
  == [1200.0, 1_100_000.0, -1100.5]

expect DecimalMark.comma.number(each("0.500", "1.25", "1234.567", "1,200.5", "1e0.001")) is none
expect DecimalMark.point.number(each("0,500", "1,25", "1234,567", "1.200,5", "1.100.000")) is none
