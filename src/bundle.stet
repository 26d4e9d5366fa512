// Some jobs that run as one batch, in a form that's quick to join with another.
import ./due { Due }
import ./estimate { Cost, Nanoseconds, add_time }
import ./tree { Tree }

// A job is given by its position among the whole tree's outputs, and a step by its node there.
pub type Bundle {
  pub readonly jobs: Map<Size, Due?> = Map(),
  pub readonly steps: Map<Size, Cost> = Map(),
  pub readonly cost: Cost = Cost {},
  pub readonly root: Size = 0,  // two bundles repeat a step just if they have the same root
  pub due: Due? = none,         // the earliest of its jobs' due times

  // What sharing each step saves, which is its time for each job after the first that needs it.
  saved_ns: Map<Size, Nanoseconds> = Map(),
}
  claim @cost.cpu_ns == @steps.values().sum(cost => cost.cpu_ns)
  claim @cost.memory_mib == @steps.values().sum(cost => cost.memory_mib)

pub fn Bundle.empty() -> Bundle { Bundle {} }

// Returns a bundle for each of the tree's jobs. Steps that always run together count as one, which
// is given by the last of them, so that a long job takes no longer to place than a short one.
pub fn of_each_job(tree: Tree) -> List<Bundle> {
  claim result.size == tree.outputs.size

  costs = estimate.node_costs(tree)
  is_fork = find_forks(tree)
  var bundles = List<Bundle>()
  for job, output in tree.outputs {
    var bundle = Bundle { jobs: Map.of_pairs([(job, output.job.due)]), due: output.job.due }
    var stretch = Cost {}
    for node in tree.path_to(output.node) {
      stretch = stretch.plus(costs[node])
      if tree.nodes[node] is :decode(_, _) { bundle.root = node }
      if is_fork[node] or node == output.node {
        bundle.add_step(node, replace(edit stretch, Cost {}))
      }
    }

    bundles.push(bundle)
  }

  bundles
}

// Returns whether each node feeds more than one step or output.
fn find_forks(tree: Tree) -> List<Bool> {
  claim result.size == tree.nodes.size

  inputs = tree.nodes.filter_map(node => if node is :apply(input, _) { input } else { none })
  var is_used = List.filled(tree.nodes.size, false), is_fork = List.filled(tree.nodes.size, false)
  for node in inputs + tree.outputs.map(output => output.node) {
    is_fork[node] = is_used[node]
    is_used[node] = true
  }

  is_fork
}

// The cost of the steps that `other` would add.
pub fn Bundle.extra_for(self, other: Bundle) -> Cost {
  var extra = Cost {}
  for node, cost in other.steps {
    if not @steps.has(node) { extra = extra.plus(cost) }
  }

  extra
}

pub fn Bundle.absorb(edit self, other: Bundle) {
  for job, due in other.jobs { @jobs[job] = due }
  @root = other.root
  for node, cost in other.steps { @add_step(node, cost) }
  for node, saved in other.saved_ns { @add_saving(node, saved) }
  if other.due is some(due) { @due = min(@due else due, due) }
}

// Takes out one job, given by its own bundle, and the steps that no other job needs.
pub fn Bundle.release(edit self, own: Bundle) {
  for job, _ in own.jobs { _ = @jobs.swap_remove(job) }
  for node, cost in own.steps {
    if @saved_ns.get(node) is some(saved) and saved >= cost.cpu_ns {
      @saved_ns[node] = saved - cost.cpu_ns
    } else if @steps.swap_remove(node) is some(freed) {
      @cost = Cost {
        memory_mib: @cost.memory_mib - freed.memory_mib,
        cpu_ns: @cost.cpu_ns - freed.cpu_ns,
      }
    }
  }

  // This is only slow if the most urgent job leaves.
  if own.due == @due and not @jobs.any((_, due) => due == own.due) {
    @due = @jobs.filter_map((_, due) => due).min()
  }
}

fn Bundle.add_step(edit self, node: Size, cost: Cost) {
  if @steps.has(node) { return @add_saving(node, cost.cpu_ns) }

  @cost = @cost.plus(cost)
  @steps[node] = cost
}

fn Bundle.add_saving(edit self, node: Size, cpu_ns: Nanoseconds) {
  edit saved = @saved_ns.get_or_insert(node, 0)
  saved = add_time(saved, cpu_ns)
}
