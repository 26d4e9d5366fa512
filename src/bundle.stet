// Some jobs that run as one batch, in a form that's quick to join with another.
import ./due { Due }
import ./elapsed { Elapsed }
import ./estimate { Cost }
import ./tree { Tree }

// A job is given by its position among the whole tree's outputs, and a step by its node there.
pub type Bundle {
  pub readonly jobs: List<Size> = [],
  pub readonly steps: Map<Size, Cost> = Map(),
  pub readonly cost: Cost = Cost {},
  pub readonly root: Size = 0,  // two bundles repeat a step just if they have the same root
  pub due: Due? = none,         // the earliest of its jobs' due times
}

pub fn Bundle.empty() -> Bundle { Bundle {} }

// Returns a bundle for each of the tree's jobs.
pub fn of_each_job(tree: Tree) -> List<Bundle> {
  claim result.size == tree.outputs.size

  costs = estimate.node_costs(tree)
  var bundles = List<Bundle>()
  for job, output in tree.outputs {
    var bundle = Bundle { jobs: [job], due: output.job.due }
    for node in tree.path_to(output.node) {
      bundle.steps[node] = costs[node]
      bundle.cost = bundle.cost.plus(costs[node])
      if tree.nodes[node] is :decode(_, _) { bundle.root = node }
    }

    bundles.push(bundle)
  }

  bundles
}

pub fn Bundle.is_late_at(self, end: Elapsed) -> Bool {
  @due is some(due) and end.cpu_ns > elapsed.work_by(due, end.cores)
}

// The cost of the steps that `other` would add.
pub fn Bundle.extra_for(self, other: Bundle) -> Cost {
  var extra = Cost {}
  for node, cost in other.steps {
    if not @steps.has(node) { extra = extra.plus(cost) }
  }

  extra
}

pub fn Bundle.absorb(edit self, other: Bundle) {
  @cost = @cost.plus(@extra_for(other))
  @jobs.extend(other.jobs)
  @root = other.root
  for node, cost in other.steps { @steps[node] = cost }
  if other.due is some(due) { @due = min(@due else due, due) }
}
