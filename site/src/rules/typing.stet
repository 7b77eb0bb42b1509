// Reads the numbers that people type.
import unicode

// Commas may part the thousands, as the page itself writes them. Anything else that isn't a digit
// is refused, so nothing is ever rounded.
pub fn whole_number(typed: Str) -> Int? {
  claim if result is some(number) { number >= 0 }

  text = unicode.trim(typed)
  number = try text.replace(",", "").bytes.parse_digits(10)
  if text.has(',') and text != number.with_commas() { return none }
  number
}
