part of numbers

// Each zero that's dropped from the end divides both the digits and their divisor by ten.
proof fn zeros_change_nothing(whole: [u8], places: [u8], kept: Int) {
  require 0 <= kept <= places.size, every at in kept..places.size { places[at] == '0' }

  spec all = value_of_digits(whole + places, 10)
  spec short = value_of_digits(whole + places[..kept], 10)

  claim all * 10.power(kept) == short * 10.power(places.size)
  claim short <= all and (short > 0) == (all > 0) and 0 < 10.power(kept) <= 10.power(places.size)

  decreases places.size

  if kept < places.size { zeros_change_nothing(whole, places[..places.size - 1], kept) }
}

proof fn powers_are_powers(exponent: Size) { claim is_power_of_ten(10.power(exponent)) }
