// The ways in which people write a number.

// What a comma inside a number stands for.
pub table Comma | meaning: Str {
  thousands     | "thousands separators"
  decimal       | "decimal marks"
}

pub fn Comma.number(self, cell: Str) -> F64? {
  text = cell.replace("−", "-")
  (grouper, mark) = if self == :thousands { (",", ".") } else { (".", ",") }
  (whole, fraction) = text.cut_text(mark)
  if whole.contains(grouper) {
    // Without a decimal comma after it, 1.500 is far likelier to mean one and a half.
    if not is_grouped(whole, grouper) or (self == :decimal and fraction is none) { return none }
  }

  digits = whole.replace(grouper, "")
  if fraction is some(decimals) { "{digits}.{decimals}".to_float() } else { digits.to_float() }
}

fn is_grouped(whole: Str, grouper: Str) -> Bool {
  groups =
    (whole.strip_prefix("-") else whole.strip_prefix("+") else whole).split_text(grouper).list()
  1 <= groups[0].size <= 3
    and not groups[0].starts_with("0")
    and groups[1..].all(group => group.size == 3 and group.bytes.all(byte => byte.is_digit()))
}
