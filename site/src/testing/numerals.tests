// Reads a number as the page writes it, with a true minus sign and commas between thousands.
pub fn number(text: Str) -> F64 {
  text.replace("−", "-").replace(",", "").to_float() else panic("that isn't a number")
}
