part of frame_rate

proof fn exact_rates_match(first: FrameRate, second: FrameRate, x: Fraction, y: Fraction) {
  require first.is_exactly(x), second.is_exactly(y)
  claim (first == second) == x.equals(y.numerator, y.denominator)

  if x.equals(y.numerator, y.denominator) {
    lowest_terms_are_unique(
      first.numerator, first.denominator, second.numerator, second.denominator,
    )
  }
}

proof fn limit_is_the_same(rate: FrameRate, spelled: Fraction?, limit: Int) {
  claim if spelled is some(written) and rate.is_exactly(written) {
    (rate.numerator <= limit * rate.denominator)
      == (written.numerator <= limit * written.denominator)
  }
}

// A whole part, a point and zero-padded places spell the number that they're meant to.
proof fn point_reads_back(whole: Int, after_point: Int, places: Int) {
  require whole >= 0, 1 <= places <= 3, 0 <= after_point < 10.power(places)

  spec digits = zero_padded(after_point, places)

  claim digits.size == places
  claim value_of_digits(decimal(whole) + digits, 10) == whole * 10.power(places) + after_point
}

proof fn parts_add_up(numerator: Positive, denominator: Positive, scale: Positive) {
  require scale % denominator == 0

  spec after_point = numerator % denominator * (scale / denominator)

  claim after_point < scale
  claim (numerator / denominator * scale + after_point) * denominator == numerator * scale
}
