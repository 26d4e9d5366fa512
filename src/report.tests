// Decoding the source takes 9.95 s, and encoding it 199.07 s.
import ./fixtures { Request, SourceName, jobs_of, workers_of }
import ./plan_model
import ./scenes { Scene }
import ./tree { Tree }

fn two_encodings(memories_mib: [Int]) -> Text {
  workers = workers_of(memories_mib)
  render(Plan(jobs_of(["source=a,h264=1M", "source=a,h264=2M"]), workers), workers)
}

test "a plan lists every worker, and then the savings" {
  expect two_encodings([2048, 300]) == """
    worker w0 (2,048 MiB)
      batch 1: 452 MiB, 0h06m48s of CPU time
        decode a
        ├─ h264=1000k => j0
        └─ h264=2000k => j1

    worker w1 (300 MiB)
      idle

    Without sharing:  4 steps, 0h06m58s of CPU time
    With this plan:   3 steps, 0h06m48s of CPU time
    Estimated saving: 1 step, 0h00m09s of CPU time (2.3%)

    """
}

test "a step that's repeated for lack of memory isn't counted as saved" {
  text = two_encodings([300])
  expect text.contains("batch 2: 258 MiB")
  expect text.ends_with("Estimated saving: 0 steps, 0h00m00s of CPU time (0.0%)\n")
}

test "a job with no steps only counts its decoding" {
  workers = workers_of([64])
  expect savings(Plan(jobs_of(["source=a", "source=a", "source=b"]), workers).batches) == """
    Without sharing:  3 steps, 0h00m29s of CPU time
    With this plan:   2 steps, 0h00m19s of CPU time
    Estimated saving: 1 step, 0h00m09s of CPU time (33.3%)

    """
}

test "a worker's longest batch is listed first" {
  workers = workers_of([300])
  printed = render(Plan(jobs_of(["source=a", "source=b,h264=1M"]), workers), workers)
  expect read_outputs(printed).map(output => output.name) == ["j1", "j0"]
}

expect render(Plan([], []), []) == "There are no jobs.\n"
expect core_count(Worker { name: "w", memory_mib: 1, stated_cores: 65_536 }) == "65,536 cores"
expect cpu_time(90_061_999_999_999) == "25h01m01s of CPU time"

// An output as a reader of the plan finds it, by following the lines up from its name.
type PrintedOutput { name: Text, path: Text, decode_line: Int }

fn read_outputs(printed: Str) -> List<PrintedOutput> {
  var outputs = List<PrintedOutput>(), path = List<(Int, Text)>(), decode_line = 0
  for number, line in printed.lines() {
    if not line.starts_with("    ") { continue }
    plain = line.replace("├─", "  ").replace("└─", "  ").replace("│", " ")
    column = plain.size - plain.trim_start().size
    parts = plain.trim_start().split_text(" => ").list()

    if parts[0].starts_with("decode ") {
      path.clear()
      decode_line = number
    }

    if line.contains("─") {
      path.retain(((earlier_column, _)) => earlier_column < column)
    }

    path.push((column, parts[0]))
    for name in parts[1..] {
      outputs.push(PrintedOutput {
        name,
        path: path.map(((_, step)) => step).join(","),
        decode_line,
      })
    }
  }

  outputs
}

test "the printed plan gives each job what it asked for" (requests: List<Request>, spare: u8) {
  requested = jobs_of(requests.map(request => request.options()))
  least = requested.map(job => estimate.total(Tree.of([job])).memory_mib).max() else 1
  workers = workers_of([300, least + spare])
  outputs = read_outputs(render(Plan(requested, workers), workers))

  expect outputs.size == requests.size
  for index, request in requests {
    own = outputs.filter(output => output.name == "j{index}")
    expect own.map(output => output.path) == [request.path()]
    if request.spellings.has(:unknown) {
      expect outputs.count(output => output.decode_line == own[0].decode_line) == 1
    }
  }
}

// Each step is printed as it's written here. One that resizes the picture gives its new pixels.
table Load | option: Str       | frames_held: Int | new_pixels: Int? {
  enlarge  | "scale=3840x2160" | 4                | 3840 * 2160
  shrink   | "scale=1280x720"  | 4                | 1280 * 720
  crop     | "crop=640x360"    | 2                | 640 * 360
  speed_up | "fps=60"          | 2                | none
  h264     | "h264=1k"         | 60               | none
  h265     | "h265=1k"         | 80               | none
  unknown  | "pad=4k"          | 120              | none
}

// These leave room for the crop.
type Width = Int where 640 <= it <= 4096
type Height = Int where 360 <= it <= 2160

type LoadedJob { source: SourceName, loads: List<Load>, largest: (Width, Height)? }

fn LoadedJob.path(self) -> Text { @source.name + @loads.map(load => ",{load.option}").join("") }

fn LoadedJob.options(self) -> Text {
  (width, height) = @largest else return "source={@path()}"
  "source={@path()},largest={width}x{height}"
}

fn memory_of(frames_held: Int, pixels: Int) -> Int {
  16 + (frames_held * pixels * 3 / 2).ceil_div(1024 * 1024)
}

// The memory of each step of a printed path, by the part of the path that ends with that step.
fn memory_along(path: Str, largest: (Width, Height)?) -> Map<Text, Int> {
  var memory = Map<Text, Int>(), pixels = 1920 * 1080, so_far = ""
  for step in path.split(',') {
    so_far.add(",{step}")
    option = step.trim_suffix(" (unknown option)")
    if Load.all.first_where(each => each.option == option) is some(load) {
      var output = load.new_pixels else pixels
      if load is :unknown and largest is some((width, height)) { output = width * height }
      memory[so_far] = memory_of(load.frames_held, max(pixels, output))
      pixels = output
    } else {
      expect step.starts_with("decode ")
      memory[so_far] = memory_of(16, pixels)
    }
  }

  memory
}

type Memory = Int where 1 <= it <= 2500

test "each printed batch fits the worker that it's printed under" (
  requests: List<LoadedJob>,
  others: List<Memory>,
  spare: u8,
) {
  alone = requests.map(job => memory_along("decode {job.path()}", job.largest).values().sum())
  least = alone.max() else 1
  workers = workers_of(others.map(memory => Int(memory)) + [least + spare])
  printed = render(Plan(jobs_of(requests.map(job => job.options())), workers), workers)

  sections = printed.split_text("\n\n").list()
  var outputs_seen = 0
  for at, worker in workers {
    batches = sections[at].split_text("  batch ").list()
    expect batches[0].starts_with("worker w{at} ({worker.memory_mib.with_commas()} MiB)\n")
    for batch in batches[1..] {
      var memory = Map<Text, Int>()
      for output in read_outputs(batch) {
        outputs_seen += 1
        job = requests[output.name[1..].to_int() else panic("jobs are named by their positions")]
        for step, mib in memory_along(output.path, job.largest) { memory[step] = mib }
      }

      needed = memory.values().sum()
      expect needed <= worker.memory_mib
      expect batch.contains(": {needed.with_commas()} MiB, ")
      expect batch.lines().size == 1 + memory.size
    }
  }

  expect outputs_seen == requests.size
}

fn clock_of(seconds: Int) -> Text {
  "{seconds / 3600}h{(seconds / 60 % 60).zero_pad(2)}m{(seconds % 60).zero_pad(2)}s"
}

test "a timed plan's text gives the ends and the late jobs of the batches that it lists" (
  scene: Scene,
) {
  model = scenes.model_of(scene)
  if model.jobs.is_empty() { return }
  printed = render(Plan(model.jobs, model.workers, is_timed: true), model.workers)
  sections = printed.split_text("\n\n").list()

  var runs = List<plan_model.Run>(), headings = List<Text>()
  for worker in 0..model.workers.size {
    for batch in sections[worker].split_text("  batch ").list()[1..] {
      names = read_outputs(batch).map(output => output.name)
      own = names.map(name => name[1..].to_int() else panic("jobs are named by their positions"))
      runs.push(plan_model.Run { worker, jobs: own.map(job => Size(job)) })
      headings.push(batch.lines()[0])
    }
  }

  ready = model.ready(runs).map(ticks => ticks.ceil_div(plan_model.ticks_per_ns * 1_000_000_000))
  for at, run in runs {
    expect headings[at].ends_with(", ends at {clock_of(ready[run.jobs[0]])}")
  }

  var expected = "%)\nAll done at:      {clock_of(ready.max() else 0)}\n"
  for job, ticks in model.lateness(runs) {
    if ticks > 0 and model.jobs[job].due is some(due) {
      expected.add("Late: job j{job}, due at {clock_of(due)}, ready at {clock_of(ready[job])}\n")
    }
  }

  expect printed.ends_with(expected)
}
