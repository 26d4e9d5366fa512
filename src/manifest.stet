// Reads the input, in which each line declares a worker, a source, a preset or a job.
import settings
import ./cost_model { size_after }
import ./due { Due }
import ./frame_rate { FrameRate }
import ./jobs { Cores, Job, Seconds, Source, Worker }
import ./notation {
  ask_for, describe_source, describe_worker, give_due, may_cut_a_step, may_cut_due, may_cut_largest,
  names_source, size_unknown_steps, state_due, state_largest,
}
import ./numbers { Positive }
import ./options { Mistake, Option }
import ./steps { FrameSize, Step, StepKey }

part proofs/manifest

pub type Manifest {
  pub readonly workers: Map<Text, Worker> = Map(),
  pub readonly jobs: Map<Text, Job> = Map(),
  sources: Map<Text, Source> = Map(),
  presets: Map<Text, List<Step>> = Map(),
}
  // One option can hold all of a source's or a preset's name, so it's never taken for another's.
  claim every name, _ in @sources { name.bytes.parts(',').size == 1 }
  claim every name, _ in @presets { name.bytes.parts(',').size == 1 }

type WorkerKey = memory | cores
type SourceKey = size | fps | seconds | due
type JobKey = source | preset | largest | due | step(StepKey)

const job_keys: List<JobKey> =
  StepKey.all.map(key => JobKey.step(key)) + [:source, :preset, :largest, :due]

fn JobKey.text(self) -> Text {
  match self {
    :source => "source"
    :preset => "preset"
    :largest => "largest"
    :due => "due"
    :step(key) => key.name
  }
}

pub fn Manifest.new() -> Manifest { Manifest {} }

// Whether any line gives `cores` or `due`.
pub fn Manifest.is_timed(self) -> Bool {
  @workers.any((_, worker) => worker.stated_cores is not none)
    or @sources.any((_, source) => source.due is not none)
    or @jobs.any((_, job) => job.due is not none)
}

// Adds a line such as "job web source=dune.mov,scale=720p". It can refer to the lines before it.
pub fn Manifest.add_line(edit self, line: [u8]) {
  // Only a blank line or a comment is skipped. Any other adds what its three words declare.
  claim if fails or notation.is_blank_or_comment(line) {
    identical(self, old self)
  } else {
    line.word_list() is [kind, name, written]
      and @has_added(old self, kind, name, written.parts(','))
  }

  // No line changes or removes what an earlier one declared.
  claim keeps(@workers, old @workers) and keeps(@sources, old @sources)
  claim keeps(@presets, old @presets) and keeps(@jobs, old @jobs)

  // What an editor may show as two lines is never taken for one, so a comment can't hide a job.
  claim if succeeds { not notation.has_line_break(line) }

  text = line.utf8() else fail Mistake { message: "the line isn't UTF-8" }
  if text.char_list().any(char => char != '\t' and char.is_unsafe_to_print()) {
    fail Mistake { message: "the line has a control character" }
  }

  if text.is_blank() or text.trim_start().starts_with("#") { return }
  [kind, name, option_string] = text.words().list()
    else fail Mistake { message: "expected KIND NAME OPTIONS, with no spaces among the options" }

  @add_declaration(kind, name, option_string)
}

fn Manifest.add_declaration(edit self, kind: Str, name: Str, option_string: Str) {
  require not option_string.is_empty()
  claim if succeeds {
    @has_added(old self, kind, name, option_string.bytes.parts(','))
  }

  // A job names these among its options, where a comma would end the name.
  if (kind == "source" or kind == "preset") and name.has(',') {
    fail Mistake { message: "{name}: a {kind}'s name can't have a comma" }
  }

  // A plan prints these among its steps, where "=>" leads to an output.
  if (kind == "source" or kind == "job") and name == "=>" {
    fail Mistake { message: "{name}: a {kind}'s name can't be the plan's arrow" }
  }

  match kind {
    "worker" => declare(edit @workers, name, read_worker(name, option_string))
    "source" => declare(edit @sources, name, read_source(name, option_string))
    "preset" => {
      preset = @read_preset(option_string)
      declare(edit @presets, name, preset)
    }
    "job" => {
      job = @read_job(name, option_string)
      declare(edit @jobs, name, job)
    }
    else => fail Mistake { message: "{kind}: expected worker, source, preset or job" }
  }
}

// Whether this is `before` with one more declaration, which is the one that these words ask for.
spec fn Manifest.has_added(
  self,
  before: Manifest,
  kind: [u8],
  name: [u8],
  written: [[u8]],
) -> Bool {
  if kind == "job" {
    job = added_as(@jobs, before.jobs, name) else return false
    identical(self, Manifest { ..before, jobs: @jobs })
      and job.name == name
      and names_source(written, before.sources, job.source)
      and ask_for(written, before.presets, job.steps)
      and size_unknown_steps(written, job.steps)
      and give_due(written, job)
      and not may_cut_a_step(written)
      and not may_cut_largest(written)
      and not may_cut_due(written)
      and every at in 0..job.steps.size { not is_impossible_crop(job, at) }
  } else if kind == "preset" {
    preset = added_as(@presets, before.presets, name) else return false
    identical(self, Manifest { ..before, presets: @presets })
      and ask_for(written, before.presets, preset)
      and state_largest(written, none)
      and state_due(written, none)
      and not may_cut_a_step(written)
  } else if kind == "source" {
    source = added_as(@sources, before.sources, name) else return false
    identical(self, Manifest { ..before, sources: @sources })
      and source.name == name
      and describe_source(written, source)
  } else {
    worker = added_as(@workers, before.workers, name) else return false
    kind == "worker"
      and identical(self, Manifest { ..before, workers: @workers })
      and worker.name == name
      and describe_worker(written, worker)
  }
}

// The value of `name`, if `after` is `before` with just that entry added at its end.
spec fn added_as<T: Copy + Equal>(after: Map<Text, T>, before: Map<Text, T>, name: [u8]) -> T? {
  added = try after.entry_list().last()
  if after.entry_list() == before.entry_list() + [added] and added.key == name {
    added.value
  } else {
    none
  }
}

spec fn keeps<T>(after: Map<Text, T>, before: Map<Text, T>) -> Bool {
  before.entry_list().is_prefix_of(after.entry_list())
}

fn declare<T>(edit declared: Map<Text, T>, name: Str, take value: T) {
  if declared.has(name) { fail Mistake { message: "{name} is already declared" } }
  declared[name] = value
}

fn read_worker(name: Str, text: Str) -> Worker {
  claim if succeeds {
    result.name == name and describe_worker(text.bytes.parts(','), result)
  }

  given = split_known(text, WorkerKey.all, key => key.name)
  memory = only_one(given, :memory, "memory")
  memory_mib = memory.parse_value("1MiB or more, such as 8GiB", parse_mebibytes)
  prove is_written(memory, "memory", text)
  prove every option in given {
    if option.key == :cores { is_written(option, "cores", text) }
  }

  proof each_worker_option_has_one_key(given)
  Worker { name, memory_mib, stated_cores: read_cores(given) }
}

fn read_cores(given: [Option<WorkerKey>]) -> Cores? {
  claim if succeeds {
    given.count(each => each.key == :cores) == if result is none { 0 } else { 1 }
  }

  claim if succeeds and result is some(cores) {
    any option in given {
      option.key == :cores
        and option.value is some(text)
        and notation.is_digits(text)
        and value_of_digits(text, 10) == cores
    }
  }

  stated = try at_most_one(given, :cores, "cores")
  stated.parse_value("a whole number from 1 to 65536", n => Cores.of(try n.parse_digits(10)))
}

// This rounds down, so that a worker is never thought to have more than it does.
fn parse_mebibytes(text: Str) -> Positive? {
  Positive.of((try settings.SizeBase.decimal.parse_size(text)) / (1024 * 1024))
}

fn read_source(name: Str, text: Str) -> Source {
  claim if succeeds {
    result.name == name and describe_source(text.bytes.parts(','), result)
  }

  given = split_known(text, SourceKey.all, key => key.name)
  size = steps.read_size(only_one(given, :size, "size"))
  rate = steps.read_rate(only_one(given, :fps, "fps"))
  seconds = only_one(given, :seconds, "seconds")
    .parse_value("a whole number from 1 to 1000000000", n => Seconds.of(try n.parse_digits(10)))
  prove every option in given {
    option.key is some(key) and is_written(option, key.name, text)
  }

  proof each_source_option_has_one_key(given)
  Source { name, size, rate, seconds, due: read_due(given, :due) }
}

fn Manifest.read_preset(self, text: Str) -> List<Step> {
  claim if succeeds and not text.is_empty() { ask_for(text.bytes.parts(','), @presets, result) }
  claim if succeeds and not text.is_empty() { state_largest(text.bytes.parts(','), none) }
  claim if succeeds and not text.is_empty() { state_due(text.bytes.parts(','), none) }

  given = split_steps(text)
  if given.any(option => option.key is some(:source | :preset | :largest | :due)) {
    fail Mistake { message: "a preset can only list steps" }
  }

  @read_steps(given, none)
}

fn Manifest.read_job(self, name: Str, text: Str) -> Job {
  claim if succeeds {
    result.name == name and ask_for(text.bytes.parts(','), @presets, result.steps)
  }

  claim if succeeds { names_source(text.bytes.parts(','), @sources, result.source) }
  claim if succeeds { size_unknown_steps(text.bytes.parts(','), result.steps) }
  claim if succeeds { give_due(text.bytes.parts(','), result) }

  given = split_steps(text)
  source = look_up(@sources, only_one(given, :source, "source"))
  requested = @read_steps(given, read_largest(given))
  job = Job { name, source, steps: requested, due: read_due(given, :due) else source.due }
  check_crops(job)
  job
}

fn read_largest(given: [Option<JobKey>]) -> FrameSize? {
  proved require every option in given { has_right_key(option) }
  claim if succeeds { state_largest(texts_of(given), result) }

  steps.read_size(try at_most_one(given, :largest, "largest"))
}

fn read_due<K: Equal + Copy>(given: [Option<K>], key: K) -> Due? {
  claim if succeeds {
    given.count(each => each.key == key) == if result is none { 0 } else { 1 }
  }

  claim if succeeds and result is some(seconds) {
    every option in given {
      if option.key == key {
        option.value is some(text) and notation.spells_time(text, seconds)
      }
    }
  }

  due.read(try at_most_one(given, key, "due"))
}

spec fn is_impossible_crop(job: Job, at: Int) -> Bool {
  some(:crop(kept)) = job.steps.get(at) else return false
  picture = size_after(job.source, job.steps[..at])
  kept.width > picture.width or kept.height > picture.height
}

fn check_crops(job: Job) {
  // A job is refused just if one of its crops is larger than the picture that's paid for.
  claim succeeds == every at in 0..job.steps.size { not is_impossible_crop(job, at) }

  var size = job.source.size
  var is_assumed = false  // whether an unknown option has had the last word on the size
  for done, step in job.steps {
    invariant size == size_after(job.source, job.steps[..done])

    if step is :crop(kept) and (kept.width > size.width or kept.height > size.height) {
      var message = "{step}: the picture is only {size} at that point"
      if is_assumed {
        message.add("; if an unknown option makes it larger, say how large with largest=SIZE")
      }

      fail Mistake { message }
    }

    size = step.output_size(size)
    if step is :unknown(_, _) { is_assumed = true }
    if step is :crop(_) | :scale(_) { is_assumed = false }
  }
}

// Returns the steps in the order that they're written, with each preset's steps in its place.
fn Manifest.read_steps(self, given: [Option<JobKey>], largest: FrameSize?) -> List<Step> {
  proved require every option in given { has_right_key(option) }
  claim if succeeds { ask_for(texts_of(given), @presets, result) }
  claim if succeeds {
    every step in result {
      if step is :unknown(_, size) { size == largest }
    }
  }

  var requested = List<Step>()
  for done, option in given {
    invariant ask_for(texts_of(given)[..done], @presets, requested)

    match option.key {
      some(:source | :largest | :due) => {}
      some(:preset) =>
        requested.append(look_up(@presets, option).map(step => step.with_largest(largest)))
      some(:step(key)) => requested.push(steps.read_step(key, option))
      none => requested.push(:unknown(option.text, largest))
    }
  }

  requested
}

fn look_up<K, T: Copy + Owned>(declared: Map<Text, T>, option: Option<K>) -> T {
  option.parse_value<T>("a name that a valid line above declares", name => declared.get(name))
}

// This is at_most_one for a key that's required. It has one message for both mistakes.
fn only_one<K: Equal + Copy>(given: [Option<K>], key: K, name: Str) -> Option<K> {
  claim succeeds == (given.count(each => each.key == key) == 1)
  claim if succeeds { is_alone_with_key(result, given, key) }

  stated = at_most_one(given, key, name) catch Mistake(_) { none }
  stated else fail Mistake { message: "{name} has to be given exactly once" }
}

fn at_most_one<K: Equal + Copy>(given: [Option<K>], key: K, name: Str) -> Option<K>? {
  claim succeeds == (given.count(each => each.key == key) <= 1)
  claim if succeeds and result is some(option) { is_alone_with_key(option, given, key) }
  claim if succeeds {
    given.count(each => each.key == key) == if result is none { 0 } else { 1 }
  }

  stated = given.filter(each => each.key == key)
  if stated.size > 1 { fail Mistake { message: "{name} can only be given once" } }
  stated.first()
}

// Whether `option` was given with this key, and no other was.
spec fn is_alone_with_key<K: Equal + Copy>(option: Option<K>, given: [Option<K>], key: K) -> Bool {
  option.key == key and (any each in given { identical(each, option) }) and every each in given {
    if each.key == key { identical(each, option) }
  }
}

fn split_steps(text: Str) -> List<Option<JobKey>> {
  claim if succeeds and (text.size > 0 or result.size > 0) {
    texts_of(result) == text.bytes.parts(',')
  }

  claim if succeeds {
    every option in result { has_right_key(option) }
  }

  claim if succeeds { not may_cut_a_step(texts_of(result)) }
  claim if succeeds { not may_cut_largest(texts_of(result)) }
  claim if succeeds { not may_cut_due(texts_of(result)) }

  given = split_nonempty(text, job_keys, JobKey.text)
  check_numbers_are_whole(given)
  given
}

// getsubopt splits "fps=29,97" into a rate of 29 and an unknown option, which nobody means.
fn check_numbers_are_whole(given: [Option<JobKey>]) {
  for at in 1..given.size {
    option = given[at - 1]
    next = given[at].text
    if could_go_on(option) and next.get(0) is some('0'..='9') {
      fail Mistake { message: "{option.text},{next}: a number can't have a comma" }
    }
  }
}

// Whether a digit after this option and a comma could be more of its value.
fn could_go_on(option: Option<JobKey>) -> Bool {
  match option.key {
    some(:step(_) | :largest) => option.text.bytes.last() is some('0'..='9')
    some(:due) => true  // as in "due=1h,30m"
    some(:source | :preset) | none => false
  }
}

fn split_known<K: Copy>(text: Str, keys: [K], name_of: fn(K) -> Text) -> List<Option<K>> {
  given = split_nonempty(text, keys, name_of)
  if given.first_where(option => option.key is none) is some(unknown) {
    fail Mistake { message: "{unknown.text}: unknown option" }
  }

  given
}

fn split_nonempty<K: Copy>(text: Str, keys: [K], name_of: fn(K) -> Text) -> List<Option<K>> {
  given = options.split(text, keys, name_of)
  if given.any(option => option.text.is_empty()) { fail Mistake { message: "an option is empty" } }
  given
}
