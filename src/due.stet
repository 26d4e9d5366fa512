// Reads a due time, such as "1h30m".
import ./notation { spells_time }
import ./options { Option }

// The seconds from the start of a plan by which an output should be ready.
pub type Due = Int where 1 <= it <= 1_000_000 * 3600

pub fn read<K>(option: Option<K>) -> Due {
  option.parse_value("a time such as 36h, 90m or 1h30m5s, from 1s to 1000000h", parse)
}

fn parse(text: Str) -> Due? {
  // A time is read just if all of its text spells one that's in range.
  claim every due: Due { (result == due) == spells_time(text, due) }

  (hours, after_hours) = try cut_part(text, 'h')
  (minutes, after_minutes) = try cut_part(after_hours, 'm')
  (seconds, rest) = try cut_part(after_minutes, 's')
  if not rest.is_empty() { return none }
  Due.of(i128(hours) * 3600 + i128(minutes) * 60 + seconds)
}

// Returns the number before `unit` and the text after it. A part that's left out counts as zero.
fn cut_part(text: Str, unit: u8) -> (Int, Str)? {
  require unit < 128

  (digits, some(rest)) = text.cut(unit) else return (0, text)
  (try digits.parse_digits(10), rest)
}
