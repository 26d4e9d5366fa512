// Inputs that several modules' tests share.
import ./jobs { Job }
import ./manifest { Manifest }

// The sources a and b differ only in their names.
pub const declarations = """
  source a size=1080p,fps=24,seconds=100
  source b size=1080p,fps=24,seconds=100
  preset small scale=360p,fps=24
  preset tuned tune=film
  """

pub fn manifest_of(lines: Str) -> Manifest {
  var read = Manifest()
  for line in "{declarations}\n{lines}".lines() { read.add_line(line) }
  read
}

// Returns jobs named j0, j1 and so on.
pub fn jobs_of(option_strings: [Text]) -> List<Job> {
  var lines = ""
  for index, text in option_strings { lines.add("job j{index} {text}\n") }
  manifest_of(lines).jobs.values()
}
