// Decides which jobs run together, and on which worker. The best answer is as hard to find as a
// best bin packing, so this is greedy. plan.stet checks the answer against the memory limits.
import ./cost_model { fits_on_some, path_memory }
import ./estimate { Cost }
import ./jobs { Job, Worker }
import ./tree { Tree }

// Batches are numbered from 0, in the order that they run.
pub data Division { batch_of_job: List<Size>, worker_of_batch: List<Size> }

pub data NoWorkerFits { job: Text, memory_mib: Int }

pub spec fn NoWorkerFits.describes(self, job: Job) -> Bool {
  @job == job.name and @memory_mib == path_memory(job.source, job.steps)
}

// Some jobs that will run together, and the cost of their steps below some point in the tree.
type Group { jobs: List<Size>, cost: Cost }

// This only fails if some job is too big for every worker by itself.
pub fn divide(tree: Tree, workers: [Worker]) -> Division {
  claim succeeds == every output in tree.outputs { fits_on_some(workers, output.job) }
  claim if fails refusal {
    any output in tree.outputs {
      refusal.describes(output.job) and not fits_on_some(workers, output.job)
    }
  }

  capacity_mib = workers.map(worker => worker.memory_mib).max() else 0
  var groups = cut_to_fit(tree, capacity_mib)

  // Long batches go first, so that the short ones can even out the loads.
  groups.sort_with((a, b) => a.cost.cpu_ns > b.cost.cpu_ns)

  var batch_of_job = List<Size>.filled(tree.outputs.size, 0)
  for batch, group in groups {
    for job in group.jobs { batch_of_job[job] = batch }
  }

  Division { batch_of_job, worker_of_batch: choose_workers(groups, workers) }
}

// Works from the leaves to the roots, so the jobs that share the most are grouped first.
fn cut_to_fit(tree: Tree, capacity_mib: Int) -> List<Group> {
  claim succeeds == every output in tree.outputs {
    path_memory(output.job.source, output.job.steps) <= capacity_mib
  }

  claim if fails refusal {
    refusal.memory_mib > capacity_mib
      and any output in tree.outputs { refusal.describes(output.job) }
  }

  own_costs = estimate.node_costs(tree)
  path_costs = estimate.path_costs(tree)

  var below = List.filled(tree.nodes.size, List<Group>())
  for job, output in tree.outputs {
    memory_mib = path_costs[output.node].memory_mib
    if memory_mib > capacity_mib { fail NoWorkerFits { job: output.job.name, memory_mib } }
    below[output.node].push(Group { jobs: [job], cost: Cost {} })
  }

  var finished = List<Group>()
  for at, node in reverse tree.nodes {
    // Each group has to leave room for its own copy of the path to this node.
    var groups = pack(replace(edit below[at], []), capacity_mib - path_costs[at].memory_mib)
    for edit group in groups { group.cost = group.cost.plus(own_costs[at]) }

    match node {
      :decode(_, _) => finished.append(groups)
      :apply(input, _) => below[input].append(groups)
    }
  }

  finished
}

// Joins groups until no two of them would fit in `room_mib` together.
fn pack(take groups: List<Group>, room_mib: Int) -> List<Group> {
  groups.sort_by(group => -group.cost.memory_mib)

  var packed = Heap<Group>()
  for group in take groups {
    room_left = room_mib - group.cost.memory_mib
    if packed.peek() is some(smallest) and smallest.cost.memory_mib <= room_left {
      var joined = packed.pop(is_smaller) else panic("the heap has a smallest group")
      joined.cost = joined.cost.plus(group.cost)
      joined.jobs.extend(group.jobs)
      packed.push(joined, is_smaller)
    } else {
      packed.push(group, is_smaller)
    }
  }

  packed.into_list()
}

fn is_smaller(a: Group, b: Group) -> Bool { a.cost.memory_mib < b.cost.memory_mib }

// Gives each group to the least busy worker that can hold it. A tie goes to the smaller worker,
// which keeps the larger one free for what only it can run.
fn choose_workers(groups: [Group], workers: [Worker]) -> List<Size> {
  var loads = List.filled(workers.size, i128(0)), chosen = List<Size>()
  by_memory = List<Size>.filled_by(workers.size, at => at).sorted_by(at => workers[at].memory_mib)
  for group in groups {
    too_small = by_memory.partition_point(at => workers[at].memory_mib < group.cost.memory_mib)
    worker = by_memory[too_small..].min_by(at => loads[at]) else panic("a group was cut to fit")
    loads[worker] += group.cost.cpu_ns
    chosen.push(worker)
  }

  chosen
}
