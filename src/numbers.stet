// Reads numbers above zero. Each function reads all of its text, exactly, or returns none.

pub type Positive = Int where it > 0

pub fn parse_positive(text: Str) -> Positive? { Positive.of(try text.parse_digits(10)) }

// Returns the digits and the power of ten that divides them, so "29.970" gives (2997, 100).
pub fn parse_decimal(text: Str) -> (Positive, Positive)? {
  (whole, after_point) = text.cut('.')
  places = after_point else "0"
  if whole.is_empty() or places.is_empty() { return none }

  // Zeros at the end change nothing, so they mustn't make the number too long to read.
  var size = places.size
  while size > 0 and places[size - 1] == '0' { size -= 1 }

  (try parse_positive(whole + places[..size]), try 10.checked_pow(size))
}
