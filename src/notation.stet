// What the values in an option string mean, as README.md gives them, for claims to use. It shares
// no code with the readers, so that a slip in one of those can't change both.
import settings
import ./jobs { Job, Source, Worker }
import ./steps { FrameSize, Step }

// A number as it was written, which may not be in lowest terms.
pub spec data Fraction { numerator: Int, denominator: Int }

pub spec fn Fraction.equals(self, numerator: Int, denominator: Int) -> Bool {
  @numerator * denominator == numerator * @denominator
}

// Whether it's above zero, and has few enough digits that a reader has to accept it.
pub spec fn Fraction.is_readable(self) -> Bool {
  0 < @numerator <= 1_000_000_000_000_000_000 and 0 < @denominator <= 1_000_000_000_000_000_000
}

pub spec fn is_digits(text: [u8]) -> Bool {
  text.size > 0 and every byte in text { '0' <= byte <= '9' }
}

// Digits, which may have one point among them, and nothing else.
pub spec fn decimal_of(text: [u8]) -> Fraction? {
  (whole, after_point) = text.cut('.')
  if not is_digits(whole) { return none }
  places = after_point
    else return Fraction { numerator: value_of_digits(whole, 10), denominator: 1 }
  if not is_digits(places) { return none }
  Fraction { numerator: value_of_digits(whole + places, 10), denominator: 10.power(places.size) }
}

// A decimal with three places at most, and no zero that could be left out.
pub spec fn is_short_decimal(text: [u8]) -> Bool {
  (whole, after_point) = text.cut('.')
  if not is_digits(whole) or (whole.size > 1 and whole[0] == '0') { return false }
  places = after_point else return true
  is_digits(places) and places.size <= 3 and places.last() != '0'
}

pub spec fn rate_of(text: [u8]) -> Fraction? {
  if text == "film" { return Fraction { numerator: 24, denominator: 1 } }
  if text == "pal" { return Fraction { numerator: 25, denominator: 1 } }
  if text == "ntsc" { return Fraction { numerator: 30_000, denominator: 1001 } }
  if text == "ntsc-film" { return Fraction { numerator: 24_000, denominator: 1001 } }
  number_of(text)
}

// A decimal, or one whole number over another.
pub spec fn number_of(text: [u8]) -> Fraction? {
  (above, some(below)) = text.cut('/') else return decimal_of(text)
  if not is_digits(above) or not is_digits(below) { return none }
  Fraction { numerator: value_of_digits(above, 10), denominator: value_of_digits(below, 10) }
}

// A width and a height.
pub spec fn size_of(text: [u8]) -> (Int, Int)? {
  if text == "360p" { return (640, 360) }
  if text == "720p" { return (1280, 720) }
  if text == "1080p" { return (1920, 1080) }
  if text == "2160p" or text == "4k" { return (3840, 2160) }

  (width, some(height)) = text.cut('x') else return none
  if not is_digits(width) or not is_digits(height) { return none }
  (value_of_digits(width, 10), value_of_digits(height, 10))
}

pub spec fn spells_size(text: [u8], size: FrameSize) -> Bool {
  size_of(text) is some((width, height)) and width == size.width and height == size.height
}

// A decimal, and the number that its suffix multiplies it by.
pub spec fn bitrate_of(text: [u8]) -> (Fraction?, Int) {
  if text.last() == 'k' { return (decimal_of(text[..text.size - 1]), 1000) }
  if text.last() == 'M' { return (decimal_of(text[..text.size - 1]), 1_000_000) }
  (decimal_of(text), 1)
}

pub spec fn spells_bitrate(text: [u8], bits_per_second: Int) -> Bool {
  bitrate_of(text) is (some(written), unit) and written.equals(bits_per_second, unit)
}

// Whether the text is whole hours, minutes and seconds, in that order, that add up to `total`
// seconds. Any of the three can be left out.
pub spec fn spells_time(text: [u8], total: Int) -> Bool {
  count_of(text, 'h') is some((hours, after_hours))
    and count_of(after_hours, 'm') is some((minutes, after_minutes))
    and count_of(after_minutes, 's') is some((seconds, rest))
    and rest.size == 0
    and (hours * 60 + minutes) * 60 + seconds == total
}

// How many of a unit the text starts with, and the rest of the text.
spec fn count_of(text: [u8], unit: u8) -> (Int, [u8])? {
  (count, some(rest)) = text.cut(unit) else return (0, text)
  if is_digits(count) { (value_of_digits(count, 10), rest) } else { none }
}

// Whether an option with this key and value asks for `step`, which is one that the planner knows.
pub spec fn spells_step(key: [u8], value: [u8]?, step: Step) -> Bool {
  opaque

  text = value else return key == "deinterlace" and step is :deinterlace
  match step {
    :denoise(strength) =>
      key == "denoise" and is_digits(text) and value_of_digits(text, 10) == strength
    :crop(size) => key == "crop" and spells_size(text, size)
    :scale(size) => key == "scale" and spells_size(text, size)
    :fps(rate) => key == "fps" and rate_of(text) is some(written) and rate.is_exactly(written)
    :encode(:h264, bits) => (key == "h264" or key == "avc") and spells_bitrate(text, bits)
    :encode(:h265, bits) => (key == "h265" or key == "hevc") and spells_bitrate(text, bits)
    :encode(:av1, bits) => key == "av1" and spells_bitrate(text, bits)
    :deinterlace | :unknown(_, _) => false
  }
}

// Whether a value that spells `step` is within the limits on digits and on rates.
pub spec fn is_within_limits(value: [u8]?, step: Step) -> Bool {
  text = value else return true
  match step {
    :fps(_) => rate_of(text) is some(rate)
      and rate.is_readable()
      and rate.numerator <= 1_000_000 * rate.denominator
    :encode(_, _) => bitrate_of(text) is (some(written), _) and written.is_readable()
    :deinterlace | :denoise(_) | :crop(_) | :scale(_) | :unknown(_, _) => true
  }
}

// Whether an option asks for `step`. One with an unknown key stands for itself.
pub spec fn option_spells(option: [u8], step: Step) -> Bool {
  opaque

  (key, value) = option.cut('=')
  if is_step_key(key) {
    spells_step(key, value, step)
  } else {
    step is :unknown(kept, _) and kept == option
  }
}

pub spec fn is_step_key(key: [u8]) -> Bool {
  key == "deinterlace"
    or key == "denoise"
    or key == "crop"
    or key == "scale"
    or key == "fps"
    or key == "h264"
    or key == "avc"
    or key == "h265"
    or key == "hevc"
    or key == "av1"
}

// Whether a known step ends at a comma that's between two digits, so it may have half its number.
pub spec fn may_cut_a_step(options: [[u8]]) -> Bool {
  any at in 1..options.size {
    is_step_key(options[at - 1].cut('=').0)
      and options[at - 1].last() is some('0'..='9')
      and options[at].first() is some('0'..='9')
  }
}

// Whether `largest` ends at a comma that's between two digits, so it may have part of its size.
pub spec fn may_cut_largest(options: [[u8]]) -> Bool {
  any at in 1..options.size {
    options[at - 1].cut('=').0 == "largest"
      and options[at - 1].last() is some('0'..='9')
      and options[at].first() is some('0'..='9')
  }
}

// Whether a digit follows the comma after a `due`, so it may have part of its time.
pub spec fn may_cut_due(options: [[u8]]) -> Bool {
  any at in 1..options.size {
    options[at - 1].cut('=').0 == "due" and options[at].first() is some('0'..='9')
  }
}

// Whether these options ask for just the steps in `path`, in order, with each preset's steps in its
// place.
pub spec fn ask_for(options: [[u8]], presets: Map<Text, List<Step>>, path: [Step]) -> Bool {
  decreases options.size

  last = options.last() else return path.size == 0
  earlier = options[..options.size - 1]
  (key, value) = last.cut('=')
  if key == "source" or key == "largest" or key == "due" { return ask_for(earlier, presets, path) }
  if key == "preset" {
    preset = declared_as(presets, value) else return false
    start = path.size - preset.size
    return start >= 0
      and (every at, step in preset { is_same_request(path[start + at], step) })
      and ask_for(earlier, presets, path[..start])
  }

  step = path.last() else return false
  option_spells(last, step) and ask_for(earlier, presets, path[..path.size - 1])
}

// Whether two steps are equal, apart from the size that a job gives its unknown options.
spec fn is_same_request(a: Step, b: Step) -> Bool {
  if a is :unknown(option, _) { b is :unknown(other, _) and option == other } else { a == b }
}

// Whether the options give just this size as `largest`, or don't have that key if it's none.
pub spec fn state_largest(options: [[u8]], largest: FrameSize?) -> Bool {
  is_given = any option in options { option.cut('=').0 == "largest" }
  size = largest else return not is_given
  is_given and every option in options {
    if option.cut('=').0 == "largest" {
      option.cut('=').1 is some(text) and spells_size(text, size)
    }
  }
}

// Whether each unknown step in `path` has the largest size that the options state, if they do.
pub spec fn size_unknown_steps(options: [[u8]], path: [Step]) -> Bool {
  every step in path {
    if step is :unknown(_, largest) { state_largest(options, largest) }
  }
}

// Whether the options give just this time as `due`, or don't have that key if it's none.
pub spec fn state_due(options: [[u8]], due: Int?) -> Bool {
  is_given = any option in options { option.cut('=').0 == "due" }
  seconds = due else return not is_given
  is_given and every option in options {
    if option.cut('=').0 == "due" {
      option.cut('=').1 is some(text) and spells_time(text, seconds)
    }
  }
}

// Whether the job is due when its options say, or when its source is if they don't.
pub spec fn give_due(options: [[u8]], job: Job) -> Bool {
  if state_due(options, none) { job.due == job.source.due } else { state_due(options, job.due) }
}

// Whether one of the options names a source, and each that does names this one.
pub spec fn names_source(options: [[u8]], sources: Map<Text, Source>, source: Source) -> Bool {
  (any option in options { option.cut('=').0 == "source" }) and every option in options {
    if option.cut('=').0 == "source" { declared_as(sources, option.cut('=').1) == source }
  }
}

// Whether the options give the source's size, rate and length, any due time, and nothing else.
pub spec fn describe_source(options: [[u8]], source: Source) -> Bool {
  options.size == (if source.due is none { 3 } else { 4 })
    and (if source.due is some(due) {
      any option in options {
        value_for(option, "due") is some(text) and spells_time(text, due)
      }
    })
    and (any option in options {
      value_for(option, "size") is some(text) and spells_size(text, source.size)
    })
    and (any option in options {
      value_for(option, "fps") is some(text)
        and rate_of(text) is some(written)
        and source.rate.is_exactly(written)
    })
    and any option in options {
      value_for(option, "seconds") is some(text)
        and is_digits(text)
        and value_of_digits(text, 10) == source.seconds
    }
}

// Whether the options give the worker's memory, rounded down to a MiB, any cores that it states,
// and nothing else.
pub spec fn describe_worker(options: [[u8]], worker: Worker) -> Bool {
  has_memory = any option in options {
    value_for(option, "memory") is some(text)
      and is_text(text)
      and settings.SizeBase.decimal.parse_size(text) is some(bytes)
      and 0 <= bytes - worker.memory_mib * 1_048_576 < 1_048_576
  }

  cores = worker.stated_cores else return has_memory and options.size == 1
  has_memory and options.size == 2 and any option in options {
    value_for(option, "cores") is some(text)
      and is_digits(text)
      and value_of_digits(text, 10) == cores
  }
}

pub spec fn is_blank_or_comment(line: [u8]) -> Bool {
  (every char in utf8_chars(line) { is_blank_char(char) })
    or (line.word_list().first() is some(word) and word.first() == '#')
}

// Whether it has any of the characters at which Unicode requires a new line.
pub spec fn has_line_break(text: [u8]) -> Bool {
  any char in utf8_chars(text) { char is 0x0a..=0x0d | 0x85 | 0x2028 | 0x2029 }
}

pub spec fn value_for(option: [u8], key: [u8]) -> [u8]? {
  (name, value) = option.cut('=')
  if name == key { value } else { none }
}

spec fn is_text(bytes: [u8]) -> Bool { bytes.size <= Size.max_items() and is_utf8(bytes) }

spec fn declared_as<T: Copy>(declared: Map<Text, T>, name: [u8]?) -> T? {
  bytes = try name
  if is_text(bytes) { declared.get(bytes) } else { none }
}
