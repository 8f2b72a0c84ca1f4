// Numbers as people type them.

// Drops the spaces around a number, and puts back the zero that ".5" leaves out.
pub fn as_decimal(typed: Str) -> Text {
  number = typed.trim()
  if number.starts_with(".") and number != "." { "0{number}" } else { number }
}
