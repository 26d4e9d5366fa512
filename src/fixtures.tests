// Inputs that several modules' tests share.
import ./jobs { Job, Worker }
import ./manifest { Manifest }

// The sources a and b differ only in their names.
pub const declarations = """
  source a size=1080p,fps=24,seconds=100
  source b size=1080p,fps=24,seconds=100
  preset small scale=360p,fps=24
  preset tuned tune=film
  """

pub fn manifest_of(lines: Str) -> Manifest {
  var read = Manifest()
  for line in "{declarations}\n{lines}".lines() { read.add_line(line) }
  read
}

// Returns jobs named j0, j1 and so on.
pub fn jobs_of(option_strings: [Text]) -> List<Job> {
  var lines = ""
  for index, text in option_strings { lines.add("job j{index} {text}\n") }
  manifest_of(lines).jobs.values()
}

// Generated jobs use a few options, so that they often overlap. `steps` is how a plan prints each.
pub table Spelling | option: Str     | steps: Str {
  denoise          | "denoise=3"     | "denoise=3"
  size_by_name     | "scale=360p"    | "scale=640x360"
  size_by_number   | "scale=640x360" | "scale=640x360"
  film             | "fps=48/2"      | "fps=24"
  ntsc             | "fps=ntsc"      | "fps=30000/1001"
  nearly_ntsc      | "fps=29.97"     | "fps=29.97"
  preset           | "preset=small"  | "scale=640x360,fps=24"
  encode           | "avc=1M"        | "h264=1000k"
  unknown          | "preset=tuned"  | "tune=film (unknown option)"
}

pub type SourceName = a | b
pub data Request { source: SourceName, spellings: List<Spelling>, states_largest: Bool }

pub fn Request.options(self) -> Text {
  largest = if @states_largest { ",largest=2048x1080" } else { "" }
  "source={@source.name}{largest}" + @spellings.map(spelling => ",{spelling.option}").join("")
}

// Returns what the request should get, as in "decode a,fps=24".
pub fn Request.path(self) -> Text {
  "decode {@source.name}" + @spellings.map(spelling => ",{spelling.steps}").join("")
}

// Returns workers named w0, w1 and so on.
pub fn workers_of(memories_mib: [Int]) -> List<Worker> {
  List.filled_by(memories_mib.size, at => Worker { name: "w{at}", memory_mib: memories_mib[at] })
}

// Returns workers named w0, w1 and so on, each with this memory in MiB and these cores.
pub fn fleet_of(sizes: [(Int, Int)]) -> List<Worker> {
  var workers = workers_of(sizes.map(size => size.0))
  for at, size in sizes { workers[at].stated_cores = size.1 }
  workers
}
