// A timed plan's jobs, in the form that its searches move them around in.
import ./due { Due }
import ./estimate { Cost }
import ./jobs { Job }
import ./tree { Tree }

// One job's way through the workload's tree, in which a step is given by its node. Steps that
// always run together count as one, which is given by the last of them, so that a long job takes no
// longer to place than a short one.
pub data JobPath {
  job: Size,  // its position in the input
  due: Due?,
  root: Size,
  steps: Map<Size, Cost>,  // in the order that they run
  cost: Cost,              // of all its steps
}

pub fn JobPath.without_due(self) -> JobPath { JobPath { ..self, due: none } }

pub type Workload {
  pub readonly tree: Tree,                    // of every job's steps
  pub readonly costs: List<Cost>,             // of each of its nodes
  pub readonly paths: List<Frozen<JobPath>>,  // to each of its outputs
}
  claim @costs.size == @tree.nodes.size and @paths.size == @tree.outputs.size

pub fn Workload.of(requests: [Job]) -> Workload {
  claim result.paths.size == requests.size

  whole = Tree.of(requests)
  costs = estimate.node_costs(whole)
  is_fork = find_forks(whole)
  var paths = List<Frozen<JobPath>>()
  for job, output in whole.outputs {
    var path = JobPath { job, due: output.job.due, root: 0, steps: Map(), cost: Cost {} }
    var stretch = Cost {}
    for node in whole.path_to(output.node) {
      stretch = stretch.plus(costs[node])
      if whole.nodes[node] is :decode(_, _) { path.root = node }
      if is_fork[node] or node == output.node {
        path.cost = path.cost.plus(stretch)
        path.steps[node] = replace(edit stretch, Cost {})
      }
    }

    paths.push(Frozen.of(path))
  }

  Workload { tree: whole, costs, paths }
}

// Returns whether each node feeds more than one step or output.
fn find_forks(tree: Tree) -> List<Bool> {
  claim result.size == tree.nodes.size

  inputs = tree.nodes.filter_map(node => if node is :apply(input, _) { input } else { none })
  var is_used = List.filled(tree.nodes.size, false), is_fork = List.filled(tree.nodes.size, false)
  for node in inputs + tree.outputs.map(output => output.node) {
    is_fork[node] = is_used[node]
    is_used[node] = true
  }

  is_fork
}
