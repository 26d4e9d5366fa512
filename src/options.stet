// Splits an option string, such as "deinterlace,fps=24", into known and unknown options.
import ./getsubopt { Getsubopt }

pub type Option<K> {
  pub readonly text: Text,    // the whole option, as it was written
  pub readonly key: K?,       // none if the key is unknown
  pub readonly value: Text?,  // what follows a known key's "="
}

// The C library does the splitting. Nothing is proved about it, so its answer is only used if it
// spells the same string again, has split it at every comma and has found every known key.
pub fn split<K: Copy>(text: Str, keys: [K], name_of: fn(K) -> Text) -> List<Option<K>> {
  require not text.has(0)

  claim if text.size > 0 or result.size > 0 {
    result.map(option => option.text.bytes) == text.bytes.parts(',')
  }

  claim every option in result {
    if option.key is some(key) {
      option.text.bytes.cut('=') is (name, value) and name == name_of(key) and value == option.value
    } else {
      option.text.is_empty() or every key in keys { name_of(key) != option.text.bytes.cut('=').0 }
    }
  }

  names = keys.map(key => name_of(key))
  var options = List<Option<K>>()
  for found in Getsubopt.split(text, names) {
    option = if found.key_index is some(index) {
      written = if found.value is some(value) { "{names[index]}={value}" } else { names[index] }
      Option<K> { text: written, key: keys[index], value: found.value }
    } else {
      written = found.value else panic("glibc's getsubopt gives the text of an unknown option")
      Option<K> { text: written, key: none, value: none }
    }

    (name, _) = option.text.cut('=')
    if option.text.has(',') or names.find_where(known => known == name) != found.key_index {
      panic("getsubopt missed a comma or a key")
    }

    options.push(option)
  }

  // getsubopt reports an empty option anywhere but at the end.
  if text.ends_with(",") { options.push(Option { text: "", key: none, value: none }) }

  if options.map(option => option.text).join(",") != text {
    panic("getsubopt lost or changed an option")
  }

  proof joined_parts_split_again(options.map(option => option.text.bytes))
  options
}

proof fn joined_parts_split_again(parts: [[u8]]) {
  require every part in parts { not part.has(',') }
  claim if parts.size > 0 { parts.join(",").parts(',') == parts }
  decreases parts.size

  if parts.last() is some(last) { joined_parts_split_again(parts[..parts.size - 1]) }
}

// Something that's wrong with the input, worded for the person who wrote it.
pub data Mistake { message: Text }

// Reads the value with `parse`. If it's missing or refused, the failure says what was `expected`.
pub fn Option.parse_value<K, T>(self, expected: Str, parse: fn(Str) -> T?) -> T {
  if @value is some(value) and parse(value) is some(parsed) { return parsed }
  fail Mistake { message: "{@text}: expected {expected}" }
}
