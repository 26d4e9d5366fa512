part of manifest

spec fn texts_of(given: [Option<JobKey>]) -> [[u8]] { given.map(option => option.text.bytes) }

// Whether an option's key and value are those that its text has.
spec fn has_right_key(option: Option<JobKey>) -> Bool {
  (name, value) = option.text.bytes.cut('=')
  match option.key {
    some(:source) => name == "source" and value == option.value
    some(:preset) => name == "preset" and value == option.value
    some(:largest) => name == "largest" and value == option.value
    some(:due) => name == "due" and value == option.value
    some(:step(key)) => name == key.name and value == option.value
    none => name != "source"
      and name != "preset"
      and name != "largest"
      and name != "due"
      and not notation.is_step_key(name)
  }
}

// Whether an option is one of those in `text`, where it has this key and its own value.
spec fn is_written<K>(option: Option<K>, key: Str, text: Str) -> Bool {
  any written in text.bytes.parts(',') { notation.value_for(written, key) == option.value }
}

proof fn each_worker_option_has_one_key(given: [Option<WorkerKey>]) {
  require every option in given { option.key is not none }
  claim given.size
    == given.count(each => each.key == :memory) + given.count(each => each.key == :cores)
}

proof fn each_source_option_has_one_key(given: [Option<SourceKey>]) {
  require every option in given { option.key is not none }
  claim given.size
    == given.count(each => each.key == :size)
      + given.count(each => each.key == :fps)
      + given.count(each => each.key == :seconds)
      + given.count(each => each.key == :due)
}
