part of frame_rate

proof fn exact_rates_match(first: FrameRate, second: FrameRate, x: Fraction, y: Fraction) {
  require first.is_exactly(x), second.is_exactly(y)
  claim (first == second) == x.equals(y.numerator, y.denominator)

  if x.equals(y.numerator, y.denominator) {
    lowest_terms_are_unique(
      first.numerator, first.denominator, second.numerator, second.denominator,
    )
  }
}

proof fn limit_is_the_same(rate: FrameRate, spelled: Fraction?, limit: Int) {
  claim if spelled is some(written) and rate.is_exactly(written) {
    (rate.numerator <= limit * rate.denominator)
      == (written.numerator <= limit * written.denominator)
  }
}
