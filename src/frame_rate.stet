// Frame rates as exact fractions. No float is used, so 29.97 can't be taken for 30000/1001.
import ./notation { Fraction, is_short_decimal, number_of, rate_of }
import ./numbers { Positive }

part proofs/frame_rate

// This keeps the estimates' arithmetic in range.
const max_frames_per_second = 1_000_000

// The most digits that a printed rate has after its point.
const max_places = 3

pub type FrameRate { pub readonly numerator: Positive, pub readonly denominator: Positive }

pub fn FrameRate.new(frames: Positive, seconds: Positive) -> FrameRate {
  // Reducing a rate doesn't change it.
  claim result.numerator * seconds == frames * result.denominator
  claim is_in_lowest_terms(result.numerator, result.denominator)

  divisor = frames.gcd(seconds)

  // A factor of both quotients would give a common divisor that's greater than the greatest.
  prove every factor: Int {
    if factor > 1 {
      (frames / divisor) % factor != 0 or (seconds / divisor) % factor != 0
    }
  } by {
    factor_of_quotient(frames, divisor, factor)   // Suppose that it divides both quotients.
    factor_of_quotient(seconds, divisor, factor)  // So divisor * factor would divide both.

    // It would then have to divide their greatest common divisor, which is smaller.
    prove divisor % (divisor * factor) != 0
  }

  FrameRate { numerator: frames / divisor, denominator: seconds / divisor }
}

// The rates a/b and c/d match if they're the same number, and stay distinct however close they are.
pub proof fn rates_match_exactly(a: Positive, b: Positive, c: Positive, d: Positive) {
  claim (FrameRate(a, b) == FrameRate(c, d)) == (a * d == c * b)

  first = FrameRate(a, b)
  second = FrameRate(c, d)
  if a * d == c * b {
    lowest_terms_are_unique(
      first.numerator, first.denominator, second.numerator, second.denominator,
    )
  }
}

spec fn is_in_lowest_terms(a: Int, b: Int) -> Bool {
  every factor: Int {
    if factor > 1 { a % factor != 0 or b % factor != 0 }
  }
}

proof fn factor_of_quotient(n: Int, divisor: Int, factor: Int) {
  require n > 0, divisor > 0, factor > 0, n % divisor == 0
  claim if (n / divisor) % factor == 0 { n % (divisor * factor) == 0 }
}

// This follows Euclid's algorithm down both fractions at once.
proof fn lowest_terms_are_unique(a: Int, b: Int, c: Int, d: Int) {
  require a > 0, b > 0, c > 0, d > 0, a * d == c * b
  require is_in_lowest_terms(a, b), is_in_lowest_terms(c, d)
  claim a == c and b == d
  decreases a + b

  if a > b {
    lowest_terms_are_unique(a - b, b, c - d, d)
  } else if a < b {
    lowest_terms_are_unique(a, b - a, c, d - c)
  } else {
    // Each fraction is a number over itself, and only 1/1 is in lowest terms.
    prove c == d and a % a == 0 and c % c == 0
  }
}

// A rate is printed as a short decimal if one equals it, and otherwise as a fraction.
pub FrameRate is Shown {
  fn text(self) -> Text {
    // The text is never rounded, so it can't be taken for another rate.
    claim rate_of(result) is some(written)
      and written.denominator > 0
      and written.equals(@numerator, @denominator)

    // In lowest terms, a rate fits in three places just if its denominator divides 1000.
    claim if @is_reduced() and 1000 % @denominator == 0 { is_short_decimal(result) }
    claim if 1000 % @denominator != 0 { result == "{@numerator}/{@denominator}" }
    claim if @denominator == 1 { result == "{@numerator}" }

    if @denominator == 1 { return "{@numerator}" }

    // The fewest places that hold the rate have no zero at their end.
    for places in 1..=max_places {
      invariant 10.power(places - 1) % @denominator != 0

      scale = 10.pow(places)
      if scale % @denominator == 0 {
        after_point = @numerator % @denominator * (scale / @denominator)
        proof point_reads_back(@numerator / @denominator, after_point, places)
        proof parts_add_up(@numerator, @denominator, scale)
        proof last_place_counts(@numerator, @denominator, scale)
        return "{@numerator / @denominator}.{after_point.zero_pad(places)}"
      }
    }

    "{@numerator}/{@denominator}"
  }
}

// Reads a whole number, a decimal, a fraction or a standard's name.
pub fn FrameRate.parse(text: Str) -> FrameRate? {
  // The rate is exactly the number that all of the text spells.
  claim if result is some(rate) { rate_of(text) is some(written) and rate.is_exactly(written) }

  // Any rate that's within the limits is accepted.
  claim if rate_of(text) is some(written) and written.is_readable() {
    (result is not none) == (written.numerator <= 1_000_000 * written.denominator)
  }

  rate = try (named_rate(text) else parse_number(text))
  proof limit_is_the_same(rate, rate_of(text), max_frames_per_second)
  if rate.numerator.ceil_div(rate.denominator) > max_frames_per_second { return none }
  rate
}

pub spec fn FrameRate.is_reduced(self) -> Bool { is_in_lowest_terms(@numerator, @denominator) }

pub spec fn FrameRate.is_exactly(self, written: Fraction) -> Bool {
  written.denominator > 0
    and written.equals(@numerator, @denominator)
    and is_in_lowest_terms(@numerator, @denominator)
}

// Two texts are read as one rate if and only if they spell the same number.
pub proof fn spellings_match_exactly(a: Str, b: Str) {
  claim if FrameRate.parse(a) is some(first) and FrameRate.parse(b) is some(second) {
    rate_of(a) is some(x)
      and rate_of(b) is some(y)
      and (first == second) == x.equals(y.numerator, y.denominator)
  }

  if FrameRate.parse(a) is some(first)
      and FrameRate.parse(b) is some(second)
      and rate_of(a) is some(x)
      and rate_of(b) is some(y) {
    exact_rates_match(first, second, x, y)
  }
}

fn named_rate(name: Str) -> FrameRate? {
  match name {
    "film" => FrameRate(24, 1)
    "pal" => FrameRate(25, 1)
    "ntsc" => FrameRate(30_000, 1001)
    "ntsc-film" => FrameRate(24_000, 1001)
    else => none
  }
}

fn parse_number(text: Str) -> FrameRate? {
  claim if result is some(rate) {
    number_of(text) is some(written) and rate.is_exactly(written)
  }

  claim if number_of(text) is some(written) and written.is_readable() { result is not none }

  if text.cut('/') is (frames, some(seconds)) {
    return FrameRate(try numbers.parse_positive(frames), try numbers.parse_positive(seconds))
  }

  (units, scale) = try numbers.parse_decimal(text)
  FrameRate(units, scale)
}
