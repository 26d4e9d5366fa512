// What the values in an option string mean, as README.md gives them, for claims to use. It shares
// no code with the readers, so that a slip in one of those can't change both.

// A number as it was written, which may not be in lowest terms.
pub spec data Fraction { numerator: Int, denominator: Int }

pub spec fn Fraction.equals(self, numerator: Int, denominator: Int) -> Bool {
  @numerator * denominator == numerator * @denominator
}

// Whether it's above zero, and has few enough digits that a reader has to accept it.
pub spec fn Fraction.is_readable(self) -> Bool {
  0 < @numerator <= 1_000_000_000_000_000_000 and 0 < @denominator <= 1_000_000_000_000_000_000
}

pub spec fn is_digits(text: [u8]) -> Bool {
  text.size > 0 and every byte in text { '0' <= byte <= '9' }
}

// Digits, which may have one point among them, and nothing else.
pub spec fn decimal_of(text: [u8]) -> Fraction? {
  (whole, after_point) = text.cut('.')
  if not is_digits(whole) { return none }
  places = after_point
    else return Fraction { numerator: value_of_digits(whole, 10), denominator: 1 }
  if not is_digits(places) { return none }
  Fraction { numerator: value_of_digits(whole + places, 10), denominator: 10.power(places.size) }
}

pub spec fn rate_of(text: [u8]) -> Fraction? {
  if text == "film" { return Fraction { numerator: 24, denominator: 1 } }
  if text == "pal" { return Fraction { numerator: 25, denominator: 1 } }
  if text == "ntsc" { return Fraction { numerator: 30_000, denominator: 1001 } }
  if text == "ntsc-film" { return Fraction { numerator: 24_000, denominator: 1001 } }
  number_of(text)
}

// A decimal, or one whole number over another.
pub spec fn number_of(text: [u8]) -> Fraction? {
  (above, some(below)) = text.cut('/') else return decimal_of(text)
  if not is_digits(above) or not is_digits(below) { return none }
  Fraction { numerator: value_of_digits(above, 10), denominator: value_of_digits(below, 10) }
}
