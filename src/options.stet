// Splits an option string, such as "deinterlace,fps=24", into known and unknown options.
import ./getsubopt { Getsubopt }

pub type Option<K> {
  pub readonly text: Text,    // the whole option, as it was written
  pub readonly key: K?,       // none if the key is unknown
  pub readonly value: Text?,  // what follows a known key's "="
}

// The C library does the splitting. Nothing is proved about it, so its answer is only used if it
// spells the same string again.
pub fn split<K: Copy>(text: Str, keys: [K], name_of: fn(K) -> Text) -> List<Option<K>> {
  require not text.has(0)

  names = keys.map(key => name_of(key))
  var options = List<Option<K>>()
  for found in Getsubopt.split(text, names) {
    if found.key_index is some(index) {
      written = if found.value is some(value) { "{names[index]}={value}" } else { names[index] }
      options.push(Option { text: written, key: keys[index], value: found.value })
    } else {
      written = found.value else panic("glibc's getsubopt gives the text of an unknown option")
      options.push(Option { text: written, key: none, value: none })
    }
  }

  // getsubopt reports an empty option anywhere but at the end.
  if text.ends_with(",") { options.push(Option { text: "", key: none, value: none }) }

  if options.map(option => option.text).join(",") != text {
    panic("getsubopt lost or changed an option")
  }

  options
}

// Something that's wrong with the input, worded for the person who wrote it.
pub data Mistake { message: Text }

// Reads the value with `parse`. If it's missing or refused, the failure says what was `expected`.
pub fn Option.parse_value<K, T>(self, expected: Str, parse: fn(Str) -> T?) -> T {
  if @value is some(value) and parse(value) is some(parsed) { return parsed }
  fail Mistake { message: "{@text}: expected {expected}" }
}
