// What the estimates should be, for claims to use. It works from a job's source and list of steps,
// and shares no code or figure with estimate.stet, so that a slip there can't change both.
import ./frame_rate { FrameRate }
import ./jobs { Job, Source, Worker }
import ./steps { FrameSize, Step }
import ./tree { Node, root_of, steps_to }

// The MiB that the last of `path` needs, or that decoding does if there are no steps. That's 16,
// and a byte and a half for each pixel of the frames that it holds.
pub spec fn step_memory(source: Source, path: [Step]) -> Int {
  opaque

  claim result > 16

  16 + (frames_held(path.last()) * pixels_handled(source, path) * 3).ceil_div(2 * 1024 * 1024)
}

// The nanoseconds that the same step takes.
pub spec fn step_time(source: Source, path: [Step]) -> Int {
  opaque

  frames = max(frames_after(source, before_last(path)), frames_after(source, path))
  frames * pixels_handled(source, path) * ns_per_pixel(path.last())
}

// The MiB that a job needs by itself, for decoding and for each of its steps.
pub spec fn path_memory(source: Source, path: [Step]) -> Int {
  decreases path.size
  claim result > 0

  step_memory(source, path)
    + if path.size == 0 { 0 } else { path_memory(source, before_last(path)) }
}

pub spec fn fits_on_some(workers: [Worker], job: Job) -> Bool {
  any worker in workers { path_memory(job.source, job.steps) <= worker.memory_mib }
}

pub spec fn path_time(source: Source, path: [Step]) -> Int {
  decreases path.size

  step_time(source, path) + if path.size == 0 { 0 } else { path_time(source, before_last(path)) }
}

pub spec fn node_memory(nodes: [Node], at: Int) -> Int {
  claim result >= 0

  some(:decode(source, _)) = root_of(nodes, at) else return 0
  step_memory(source, steps_to(nodes, at))
}

pub spec fn node_time(nodes: [Node], at: Int) -> Int {
  some(:decode(source, _)) = root_of(nodes, at) else return 0
  step_time(source, steps_to(nodes, at))
}

// The MiB that a node needs, together with those that lead to it.
pub spec fn memory_to(nodes: [Node], at: Int) -> Int {
  some(:decode(source, _)) = root_of(nodes, at) else return 0
  path_memory(source, steps_to(nodes, at))
}

pub spec fn time_to(nodes: [Node], at: Int) -> Int {
  some(:decode(source, _)) = root_of(nodes, at) else return 0
  path_time(source, steps_to(nodes, at))
}

// The MiB that it takes to run all of a tree's steps at once.
pub spec fn tree_memory(nodes: [Node]) -> Int {
  range_list(0, nodes.size).sum(at => node_memory(nodes, at))
}

// The nanoseconds of CPU time that all of a tree's steps take.
pub spec fn tree_time(nodes: [Node]) -> Int {
  range_list(0, nodes.size).sum(at => node_time(nodes, at))
}

spec fn frames_held(step: Step?) -> Int {
  match step {
    none => 16
    some(:crop(_) | :fps(_)) => 2
    some(:deinterlace | :scale(_)) => 4
    some(:denoise(_)) => 8
    some(:encode(:h264, _)) => 60
    some(:encode(:h265, _)) => 80
    some(:encode(:av1, _) | :unknown(_, _)) => 120
  }
}

spec fn ns_per_pixel(step: Step?) -> Int {
  match step {
    none => 2
    some(:crop(_) | :fps(_)) => 1
    some(:deinterlace | :scale(_)) => 3
    some(:denoise(_)) => 20
    some(:encode(:h264, _)) => 40
    some(:encode(:h265, _)) => 120
    some(:encode(:av1, _) | :unknown(_, _)) => 200
  }
}

// The pixels in the larger of the pictures that the last step reads and writes.
spec fn pixels_handled(source: Source, path: [Step]) -> Int {
  claim result > 0

  input = size_after(source, before_last(path))
  output = size_after(source, path)
  max(input.width * input.height, output.width * output.height)
}

spec fn frames_after(source: Source, path: [Step]) -> Int {
  rate = rate_after(source, path)
  (source.seconds * rate.numerator).ceil_div(rate.denominator)
}

pub spec fn size_after(source: Source, path: [Step]) -> FrameSize {
  decreases path.size

  step = path.last() else return source.size
  if step is :crop(size) | :scale(size) | :unknown(_, some(size)) { return size }
  size_after(source, before_last(path))
}

pub spec fn rate_after(source: Source, path: [Step]) -> FrameRate {
  decreases path.size

  step = path.last() else return source.rate
  if step is :fps(rate) { rate } else { rate_after(source, before_last(path)) }
}

spec fn before_last(path: [Step]) -> [Step] { path[..max(path.size - 1, 0)] }
