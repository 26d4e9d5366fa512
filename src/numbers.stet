// Reads numbers above zero. Each function reads all of its text, exactly, or returns none.
import ./notation { decimal_of, is_digits }

part proofs/numbers

pub type Positive = Int where it > 0

pub fn parse_positive(text: Str) -> Positive? { Positive.of(try text.parse_digits(10)) }

// Returns the digits and the power of ten that divides them, so "29.970" gives (2997, 100).
pub fn parse_decimal(text: Str) -> (Positive, Positive)? {
  claim if result is some((units, scale)) {
    decimal_of(text) is some(written) and written.denominator > 0 and written.equals(units, scale)
  }

  claim if result is some((units, scale)) {
    is_power_of_ten(scale) and (scale == 1 or units % 10 != 0)
  }

  claim if decimal_of(text) is some(written) and written.is_readable() { result is not none }

  (whole, after_point) = text.cut('.')
  places = after_point else "0"
  if whole.is_empty() or places.is_empty() { return none }

  // Zeros at the end change nothing, so they mustn't make the number too long to read.
  var size = places.size
  while size > 0 and places[size - 1] == '0' { size -= 1 }

  proof powers_are_powers(size)
  proof zeros_change_nothing(whole, places, size)
  (try parse_positive(whole + places[..size]), try 10.checked_pow(size))
}

pub spec fn is_power_of_ten(number: Int) -> Bool {
  decreases max(number, 0)

  number == 1 or (number > 1 and number % 10 == 0 and is_power_of_ten(number / 10))
}
