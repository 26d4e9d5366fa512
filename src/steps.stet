// The steps that a job can ask for. Two spellings of the same work give equal Steps.
import ./frame_rate { FrameRate }
import ./notation {
  bitrate_of, decimal_of, is_within_limits, option_spells, spells_bitrate, spells_size, spells_step,
}
import ./numbers { Positive }
import ./options { Mistake, Option }

part proofs/steps

pub type Dimension = Int where 1 <= it <= 65_536
pub type Strength = Int where 1 <= it <= 10
pub type Codec = h264 | h265 | av1
pub data FrameSize { width: Dimension, height: Dimension }

pub type Step =
  | deinterlace
  | denoise(Strength)
  | crop(FrameSize)
  | scale(FrameSize)
  | fps(FrameRate)
  | encode(Codec, bits_per_second: Positive)
  | unknown(Text, largest: FrameSize?)  // an option as it was written, and its job's `largest`

pub type StepKey = deinterlace | denoise | crop | scale | fps | h264 | avc | h265 | hevc | av1

pub fn read_step<K>(key: StepKey, option: Option<K>) -> Step {
  // The step is the one that the option's key and all of its value ask for.
  claim if succeeds { spells_step(key.name, option.value, result) }

  // An option that asks for a step isn't refused, unless it's beyond the limits.
  claim every step: Step {
    if spells_step(key.name, option.value, step) and is_within_limits(option.value, step) {
      succeeds
    }
  }

  match key {
    :deinterlace => {
      if option.value is not none { fail Mistake { message: "{option.text}: expected no value" } }
      :deinterlace
    }
    :denoise => :denoise(read_strength(option))
    :crop => :crop(read_size(option))
    :scale => :scale(read_size(option))
    :fps => :fps(read_rate(option))
    :h264 | :avc => :encode(:h264, read_bitrate(option))
    :h265 | :hevc => :encode(:h265, read_bitrate(option))
    :av1 => :encode(:av1, read_bitrate(option))
  }
}

pub fn read_size<K>(option: Option<K>) -> FrameSize {
  option.parse_value("a size such as 1280x720 or 720p, up to 65536 each way", parse_size)
}

pub fn read_rate<K>(option: Option<K>) -> FrameRate {
  option.parse_value("a frame rate such as 24, 29.97 or 30000/1001, up to 1000000", FrameRate.parse)
}

fn read_strength<K>(option: Option<K>) -> Strength {
  option.parse_value("a strength from 1 to 10", text => Strength.of(try text.parse_digits(10)))
}

fn read_bitrate<K>(option: Option<K>) -> Positive {
  option.parse_value("a bitrate such as 800k or 2.5M", parse_bitrate)
}

table expand_size_name(text: Str) -> Str {
  "360p"          => "640x360"
  "720p"          => "1280x720"
  "1080p"         => "1920x1080"
  "2160p" or "4k" => "3840x2160"
  else            => text
}

fn parse_size(text: Str) -> FrameSize? {
  claim every size: FrameSize { (result == size) == spells_size(text, size) }

  (width, height) = expand_size_name(text).cut('x')
  FrameSize { width: try parse_dimension(width), height: try parse_dimension(try height) }
}

fn parse_dimension(text: Str) -> Dimension? { Dimension.of(try text.parse_digits(10)) }

fn parse_bitrate(text: Str) -> Positive? {
  claim if result is some(bits) { spells_bitrate(text, bits) }
  claim if bitrate_of(text) is (some(written), _) and written.is_readable() and result is none {
    every bits: Positive { not spells_bitrate(text, bits) }
  }

  if text.strip_suffix("k") is some(number) { return parse_multiple(number, 1000) }
  if text.strip_suffix("M") is some(number) { return parse_multiple(number, 1_000_000) }
  parse_multiple(text, 1)
}

// Returns a decimal times `unit`, if that's a whole number.
fn parse_multiple(text: Str, unit: Positive) -> Positive? {
  proved require unit == 1 or unit == 1000 or unit == 1_000_000
  claim if result is some(number) {
    decimal_of(text) is some(written) and written.equals(number, unit)
  }

  claim if decimal_of(text) is some(written) and written.is_readable() and result is none {
    every number: Positive { not written.equals(number, unit) }
  }

  (digits, divisor) = try numbers.parse_decimal(text)
  prove every number: Positive {
    if decimal_of(text) is some(written) and written.equals(number, unit) {
      digits * unit == number * divisor
    }
  }

  proof only_whole_if_places_fit(digits, divisor, unit)
  if unit % divisor != 0 { return none }
  Positive.of(try digits.checked_mul(unit / divisor))
}

pub FrameSize is Shown {
  fn text(self) -> Text {
    claim spells_size(result, self)

    "{@width}x{@height}"
  }
}

// A step is printed as an option that asks for it.
pub Step is Shown {
  fn text(self) -> Text {
    claim self is :unknown(_, _)
      or (self is :fps(rate) and not rate.is_reduced())
      or option_spells(result, self)

    match self {
      :deinterlace => "deinterlace"
      :denoise(strength) => "denoise={strength}"
      :crop(size) => "crop={size}"
      :scale(size) => "scale={size}"
      :fps(rate) => "fps={rate}"
      :encode(codec, bitrate) if bitrate % 1000 == 0 => "{codec.name}={bitrate / 1000}k"
      :encode(codec, bitrate) => "{codec.name}={bitrate}"
      :unknown(option, _) => option
    }
  }
}

// The size of the frames that a step makes. Without `largest`, an unknown step keeps the size.
pub fn Step.output_size(self, input: FrameSize) -> FrameSize {
  match self {
    :crop(size) | :scale(size) => size
    :unknown(_, largest) => largest else input
    :deinterlace | :denoise(_) | :fps(_) | :encode(_, _) => input
  }
}

pub fn Step.with_largest(self, largest: FrameSize?) -> Step {
  if self is :unknown(option, _) { :unknown(option, largest) } else { self }
}
