// The tree of shared steps. Each job is a path that starts by decoding its source.
import ./jobs { Job, Source }
import ./steps { Step }

part proofs/tree

// Equal nodes are shared. A node names its input, so that takes all earlier steps to agree.
pub type Node =
  | decode(source: Source, only_for: Size?)  // only_for is the one output that may use it
  | apply(input: Size, step: Step)

pub data Output { job: Job, node: Size }

pub type Tree {
  pub readonly nodes: List<Node>,
  pub readonly outputs: List<Output>,
  positions: Map<Node, Size>,
}
  claim inputs_come_first(@nodes)
  claim is_index_of(@positions, @nodes)

  // Each output gets exactly its steps in their order.
  claim every output in @outputs {
    output.node < @nodes.size and steps_to(@nodes, output.node) == output.job.steps
  }

  // It starts from its own source, at a root that's private just if it has an unknown option.
  claim every index, output in @outputs {
    root_of(@nodes, output.node) is some(:decode(source, only_for))
      and source == output.job.source
      and only_for
        == if output.job.steps.any(step => step is :unknown(_, _)) { index } else { none }
  }

  // There's no step that no output needs.
  claim every at in 0..@nodes.size { is_needed(@nodes, @outputs, at) }

// The steps that lead to a node, including its own.
pub spec fn steps_to(nodes: [Node], at: Int) -> [Step] {
  decreases max(at, 0)

  if nodes.get(at) is some(:apply(input, step)) and input < at {
    steps_to(nodes, input) + [step]
  } else {
    []
  }
}

// The node at which the path to a node starts.
pub spec fn root_of(nodes: [Node], at: Int) -> Node? {
  decreases max(at, 0)

  if nodes.get(at) is some(:apply(input, _)) and input < at {
    root_of(nodes, input)
  } else {
    nodes.get(at)
  }
}

// Whether the path to `at` goes through `node`, or ends there.
pub spec fn depends_on(nodes: [Node], at: Int, node: Int) -> Bool {
  decreases max(at, 0)
  claim if result { node <= at }

  at == node
    or (nodes.get(at) is some(:apply(input, _)) and input < at and depends_on(nodes, input, node))
}

pub spec fn is_needed(nodes: [Node], outputs: [Output], node: Int) -> Bool {
  any output in outputs { depends_on(nodes, output.node, node) }
}

pub spec fn extends<T: Exact + Equal>(whole: [T], start: [T]) -> Bool {
  start.size <= whole.size and every at in 0..start.size { whole[at] == start[at] }
}

spec fn inputs_come_first(nodes: [Node]) -> Bool {
  every at, node in nodes {
    if node is :apply(input, _) { input < at }
  }
}

spec fn is_index_of(positions: Map<Node, Size>, nodes: [Node]) -> Bool {
  (every at, node in nodes { positions.get(node) == at })
    and every node, at in positions { at < nodes.size and nodes[at] == node }
}

pub fn Tree.new() -> Tree {
  claim result.outputs.is_empty()

  Tree { nodes: [], outputs: [], positions: Map() }
}

pub fn Tree.of(requests: [Job]) -> Tree {
  claim result.outputs.map(output => output.job) == requests

  var built = Tree()
  for job in requests { built.add(job) }
  built
}

pub fn Tree.add(edit self, job: Job) {
  claim @outputs.size == old @outputs.size + 1
  claim @outputs[..@outputs.size - 1] == old @outputs and @outputs[@outputs.size - 1].job == job

  root = root_for(job, @outputs.size)
  var node = find_or_add(edit @nodes, edit @positions, root)
  for done, step in job.steps {
    invariant inputs_come_first(@nodes) and is_index_of(@positions, @nodes)
    invariant extends(@nodes, old @nodes) and node < @nodes.size
    invariant steps_to(@nodes, node) == job.steps[..done] and root_of(@nodes, node) == root
    invariant every added in (old @nodes.size)..@nodes.size { depends_on(@nodes, node, added) }

    node = find_or_add(edit @nodes, edit @positions, :apply(node, step))
  }

  @outputs.push(Output { job, node })
}

// The nodes that lead to a node, from its root to itself.
pub fn Tree.path_to(self, node: Size) -> List<Size> {
  proved require node < @nodes.size
  claim every at in result { at < @nodes.size }

  var path: List<Size> = [node], at = node
  while @nodes[at] is :apply(input, _) {
    path.push(input)
    at = input
  }

  path.reverse()
  path
}

// An unknown option might change any step, even the decoding, so its job gets a root of its own.
fn root_for(job: Job, output: Size) -> Node {
  :decode(job.source, if job.has_unknown_option() { output } else { none })
}

fn find_or_add(edit nodes: List<Node>, edit positions: Map<Node, Size>, node: Node) -> Size {
  proved require is_index_of(positions, nodes)
  claim is_index_of(positions, nodes) and extends(nodes, old nodes)
  claim result < nodes.size and nodes[result] == node
  claim nodes == old nodes or nodes == old nodes + [node]

  if positions.get(node) is some(at) { return at }
  positions[node] = nodes.size
  nodes.push(node)
  nodes.size - 1
}

// If two outputs share a node, then their jobs have the same source, ask for the same steps as far
// as that node, and have no unknown option.
pub proof fn sharing_is_safe(tree: Tree, first: Size, second: Size, node: Size) {
  require first < second < tree.outputs.size

  spec a = tree.outputs[first]
  spec b = tree.outputs[second]
  spec shared = steps_to(tree.nodes, node)

  require depends_on(tree.nodes, a.node, node), depends_on(tree.nodes, b.node, node)

  claim a.job.source == b.job.source
  claim extends(a.job.steps, shared) and extends(b.job.steps, shared)
  claim every step in a.job.steps + b.job.steps { step is not :unknown(_, _) }

  path_goes_through(tree.nodes, a.node, node)
  path_goes_through(tree.nodes, b.node, node)
}

// No two nodes do the same work, unless an unknown option gave them different roots.
pub proof fn nothing_is_repeated(tree: Tree, a: Size, b: Size) {
  require a < tree.nodes.size, b < tree.nodes.size
  require root_of(tree.nodes, a) == root_of(tree.nodes, b)
  require steps_to(tree.nodes, a) == steps_to(tree.nodes, b)
  claim a == b
  decreases a

  if tree.nodes[a] is :apply(input_a, _) and tree.nodes[b] is :apply(input_b, _) {
    nothing_is_repeated(tree, input_a, input_b)
  }
}
