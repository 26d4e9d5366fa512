part of frame_rate

proof fn exact_rates_match(first: FrameRate, second: FrameRate, x: Fraction, y: Fraction) {
  require first.is_exactly(x), second.is_exactly(y)
  claim (first == second) == x.equals(y.numerator, y.denominator)

  if x.equals(y.numerator, y.denominator) {
    lowest_terms_are_unique(
      first.numerator, first.denominator, second.numerator, second.denominator,
    )
  }
}

proof fn limit_is_the_same(rate: FrameRate, spelled: Fraction?, limit: Int) {
  claim if spelled is some(written) and rate.is_exactly(written) {
    (rate.numerator <= limit * rate.denominator)
      == (written.numerator <= limit * written.denominator)
  }
}

// A whole part, a point and zero-padded places spell the number that they're meant to.
proof fn point_reads_back(whole: Int, after_point: Int, places: Int) {
  require whole >= 0, 1 <= places <= 3, 0 <= after_point < 10.power(places)

  spec digits = zero_padded(after_point, places)

  claim digits.size == places and (digits.last() == '0') == (after_point % 10 == 0)
  claim value_of_digits(decimal(whole) + digits, 10) == whole * 10.power(places) + after_point
}

proof fn parts_add_up(numerator: Positive, denominator: Positive, scale: Positive) {
  require scale % denominator == 0

  spec after_point = numerator % denominator * (scale / denominator)

  claim after_point < scale
  claim (numerator / denominator * scale + after_point) * denominator == numerator * scale
}

// If the last place were 0, the rate would either fit in fewer places or have a factor to cancel.
proof fn last_place_counts(numerator: Positive, denominator: Positive, scale: Positive) {
  require scale == 10 or scale == 100 or scale == 1000
  require scale % denominator == 0, scale / 10 % denominator != 0
  claim if is_in_lowest_terms(numerator, denominator) {
    numerator % denominator * (scale / denominator) % 10 != 0
  }

  if is_in_lowest_terms(numerator, denominator) {
    factor_stays_out(numerator, denominator, scale, 2)
    factor_stays_out(numerator, denominator, scale, 5)
    prove scale / denominator % 10 != 0
  }
}

// A prime that doesn't divide the multiplier is in the denominator, and so not in the numerator.
proof fn factor_stays_out(numerator: Positive, denominator: Positive, scale: Positive, prime: Int) {
  require prime == 2 or prime == 5, scale % 10 == 0, scale % denominator == 0
  require numerator % prime != 0 or denominator % prime != 0
  claim if scale / denominator % prime != 0 {
    numerator % denominator * (scale / denominator) % prime != 0
  }

  if scale / denominator % prime != 0 {
    prime_divides_a_factor(scale / denominator, denominator, prime)
    prime_divides_a_factor(numerator % denominator, scale / denominator, prime)
  }
}

proof fn prime_divides_a_factor(a: Int, b: Int, prime: Int) {
  require a >= 0, b >= 0, prime == 2 or prime == 5
  claim (a * b % prime == 0) == (a % prime == 0 or b % prime == 0)
}
