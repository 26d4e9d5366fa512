part of steps

// A decimal whose last digit isn't 0 stays fractional until its point has moved past that digit.
proof fn only_whole_if_places_fit(digits: Positive, divisor: Positive, unit: Int) {
  require unit == 1 or unit == 1000 or unit == 1_000_000
  require numbers.is_power_of_ten(divisor), divisor == 1 or digits % 10 != 0
  claim every number: Positive {
    if digits * unit == number * divisor { unit % divisor == 0 }
  }

  prove unit % divisor == 0 or divisor % (unit * 10) == 0 by {
    unfold numbers.is_power_of_ten(divisor) 8
  }
}
