// These tests call the real glibc, unless they set its answer.
import sim
import tasks
import ./getsubopt { Suboption }

type TestKey = fps | fast

fn split_pairs(text: Str) -> List<(TestKey?, Text?)> {
  split(text, TestKey.all, key => key.name).map(option => (option.key, option.value))
}

test "a value may be missing, empty or hold an equals sign" {
  expect split_pairs("").is_empty()
  expect split_pairs("fast,fps=,fps=a=b") == [(:fast, none), (:fps, ""), (:fps, "a=b")]
}

test "a key has to match exactly" {
  expect split_pairs(each("fp=1", "fpss=1", "FPS=1", " fps=1", "=1", "é")) == [(none, none)]
}

test "an empty option is reported wherever it is" {
  expect split_pairs(",fast,,") == [(none, none), (:fast, none), (none, none), (none, none)]
}

table Fragment | text: Str {
  fps          | "fps"
  fast         | "fast"
  letter       | "é"
  equals       | "="
  comma        | ","
}

test "it agrees with a plain split at the commas" (first: Fragment, rest: List<Fragment>) {
  text = first.text + rest.map(fragment => fragment.text).join("")
  options = split(text, TestKey.all, key => key.name)
  parts = text.split(',').list()
  expect options.size == parts.size
  for index, part in parts {
    (name, value) = part.cut('=')
    expect options[index].text == part and options[index].key == TestKey.from_name(name)
    if options[index].key is not none { expect options[index].value == value }
  }
}

test "a wrong answer from C is never used" {
  sim.allow_panics(1)
  Getsubopt.split.answer_next([Suboption { key_index: 0, value: "30" }])
  expect tasks.isolated(() => split_pairs("fps=30x").size) fails
}

test "an answer from C that misses a comma or a known key is never used" {
  sim.allow_panics(1)
  missed_comma: List<Suboption> = [Suboption { key_index: 0, value: "30,fast" }]
  missed_key: List<Suboption> = [
    Suboption { key_index: 0, value: "30" },
    Suboption { key_index: none, value: "fast" },
  ]
  Getsubopt.split.answer_next(each(missed_comma, missed_key))
  expect tasks.isolated(() => split_pairs("fps=30,fast").size) fails
}
