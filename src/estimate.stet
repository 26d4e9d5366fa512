// Estimates each step's memory and processor time from the video that passes through it.
// cost_model.stet says what the answers should be, so a figure has to be changed in both.
import ./cost_model {
  memory_to, node_memory, node_time, path_time, time_to, tree_memory, tree_time,
}
import ./frame_rate { FrameRate }
import ./jobs { Seconds }
import ./steps { FrameSize, Step }
import ./tree { Node, Tree, root_of, steps_to }

part proofs/estimate

pub type Nanoseconds = i128 where it >= 0
pub type Mebibytes = Int where it >= 0
pub data Cost { memory_mib: Mebibytes = 0, cpu_ns: Nanoseconds = 0 }

pub fn Cost.plus(self, other: Cost) -> Cost {
  Cost { memory_mib: @memory_mib + other.memory_mib, cpu_ns: @cpu_ns + other.cpu_ns }
}

// A total time can only overflow in Cost.plus, which is where the claims about panics allow it.
pub fn add_time(a: Nanoseconds, b: Nanoseconds) -> Nanoseconds {
  Cost { cpu_ns: a }.plus(Cost { cpu_ns: b }).cpu_ns
}

// Every step needs this much beside its frames.
const overhead_mib = 16
const bits_per_pixel = 12  // 8-bit 4:2:0
const bits_per_mib = 8 * 1024 * 1024

table Weight | frames_held: Int | ns_per_pixel: Int {
  decode     | 16               | 2
  copying    | 2                | 1
  filter     | 4                | 3
  denoise    | 8                | 20
  h264       | 60               | 40
  h265       | 80               | 120
  av1        | 120              | 200
}

table weight_of(step: Step) -> Weight {
  :crop(_) or :fps(_)                => :copying
  :deinterlace or :scale(_)          => :filter
  :denoise(_)                        => :denoise
  :encode(:h264, _)                  => :h264
  :encode(:h265, _)                  => :h265
  :encode(:av1, _) or :unknown(_, _) => :av1
}

type Video { size: FrameSize, rate: FrameRate, seconds: Seconds }

fn Video.pixels(self) -> Int { @size.width * @size.height }

// A frame that has started counts as a whole one.
fn Video.frames(self) -> i128 {
  (i128(@seconds) * @rate.numerator - 1) / @rate.denominator + 1
}

fn Video.after(self, step: Step) -> Video {
  Video {
    ..self,
    size: step.output_size(@size),
    rate: if step is :fps(rate) { rate } else { @rate },
  }
}

// A step pays for the larger of what it reads and what it writes.
fn cost_of(weight: Weight, input: Video, output: Video) -> Cost {
  // Whatever the figures are, a step has room for a frame to read and a frame to write.
  claim result.memory_mib * 1024 * 1024 * 2
    > (input.size.width * input.size.height + output.size.width * output.size.height) * 3

  pixels = max(input.pixels(), output.pixels())
  bits_held = weight.frames_held * pixels * bits_per_pixel
  Cost {
    memory_mib: overhead_mib + bits_held.ceil_div(bits_per_mib),
    cpu_ns: max(input.frames(), output.frames()) * pixels * weight.ns_per_pixel,
  }
}

// Returns the cost of each node by itself.
pub fn node_costs(tree: Tree) -> List<Cost> {
  claim result.size == tree.nodes.size
  claim every at, cost in result {
    cost.memory_mib == node_memory(tree.nodes, at) and cost.cpu_ns == node_time(tree.nodes, at)
  }

  var videos = List<Video>(), costs = List<Cost>()
  for done, node in tree.nodes {
    invariant videos.size == done and costs.size == done
    invariant every at, video in videos { is_video_at(video, tree.nodes, at) }
    invariant every at, cost in costs { cost.memory_mib == node_memory(tree.nodes, at) }
    invariant every at, cost in costs { cost.cpu_ns == node_time(tree.nodes, at) }

    match node {
      :decode(source, _) => {
        video = Video { size: source.size, rate: source.rate, seconds: source.seconds }
        costs.push(cost_of(:decode, video, video))
        videos.push(video)
      }
      :apply(input, step) => {
        video = videos[input].after(step)
        costs.push(cost_of(weight_of(step), videos[input], video))
        videos.push(video)
      }
    }
  }

  costs
}

// Returns the cost of each node together with the nodes that lead to it.
pub fn path_costs(tree: Tree) -> List<Cost> {
  claim result.size == tree.nodes.size
  claim every at, cost in result { cost.memory_mib == memory_to(tree.nodes, at) }
  claim every at, cost in result { cost.cpu_ns == time_to(tree.nodes, at) }

  var costs = node_costs(tree)
  for at, node in tree.nodes {
    invariant every done in 0..at { costs[done].memory_mib == memory_to(tree.nodes, done) }
    invariant every done in 0..at { costs[done].cpu_ns == time_to(tree.nodes, done) }
    invariant every left in at..costs.size { costs[left].cpu_ns == node_time(tree.nodes, left) }
    invariant every left in at..costs.size {
      costs[left].memory_mib == node_memory(tree.nodes, left)
    }

    if node is :apply(input, _) { costs[at] = costs[at].plus(costs[input]) }
  }

  costs
}

// A tree runs as one pipeline, so all of its steps hold their memory at once.
pub fn total(tree: Tree) -> Cost {
  claim result.memory_mib == tree_memory(tree.nodes)
  claim result.cpu_ns == tree_time(tree.nodes)

  sum(node_costs(tree))
}

// Returns what the tree's jobs would cost if they shared nothing.
pub fn total_unshared(tree: Tree) -> Cost {
  claim result.cpu_ns == tree.outputs.sum(output => path_time(output.job.source, output.job.steps))

  paths = path_costs(tree)
  sum(tree.outputs.map(output => paths[output.node]))
}

pub fn sum(costs: [Cost]) -> Cost {
  claim result.memory_mib == costs.sum(cost => cost.memory_mib)
  claim result.cpu_ns == costs.sum(cost => cost.cpu_ns)

  var so_far = Cost {}
  for cost in costs { so_far = so_far.plus(cost) }
  so_far
}
