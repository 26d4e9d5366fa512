// Decides which jobs run together, and on which worker. The best answer is as hard to find as a
// best bin packing, so this is greedy.
import ./cost_model { fits_on_some, memory_to, path_memory }
import ./estimate { Cost, Nanoseconds }
import ./group_memory { is_used_by, memory_for }
import ./jobs { Job, Worker }
import ./soonest
import ./tree { Tree }

part proofs/division

// Batches are numbered from 0, in the order that they run.
pub data Division { batch_of_job: List<Size>, worker_of_batch: List<Size> }

// Whether each job has a batch, and each batch has a worker.
pub spec fn Division.is_complete(self, job_count: Int, worker_count: Int) -> Bool {
  @batch_of_job.size == job_count
    and (every batch in @batch_of_job { batch < @worker_of_batch.size })
    and every worker in @worker_of_batch { worker < worker_count }
}

// The jobs that are in a batch, in order.
pub spec fn jobs_in(batch_of_job: [Size], batch: Int) -> [Int] {
  decreases batch_of_job.size
  claim every job in result { 0 <= job < batch_of_job.size and batch_of_job[job] == batch }
  claim result.all_distinct(job => job)
  claim every job, own in batch_of_job {
    if own == batch { result.has(job) }
  }

  last = batch_of_job.size - 1
  if last < 0 { return [] }
  earlier = jobs_in(batch_of_job[..last], batch)
  if batch_of_job[last] == batch { earlier + [last] } else { earlier }
}

pub data NoWorkerFits { job: Text, memory_mib: Int }

pub spec fn NoWorkerFits.describes(self, job: Job) -> Bool {
  @job == job.name and @memory_mib == path_memory(job.source, job.steps)
}

// A batch, or part of one, while the tree is being cut: some jobs that will run together, and the
// cost of their steps below some point in the tree.
type Group { jobs: List<Size>, cost: Cost }

pub type Method =
  | untimed  // share all that fits, and even out the workers' CPU time
  | timed    // share all that fits, and end the most urgent batches soonest
  | alone    // share nothing, and end the most urgent jobs soonest

// This only fails if some job is too big for every worker by itself.
pub fn divide(tree: Tree, workers: [Worker], method: Method = :untimed) -> Division {
  claim succeeds == every output in tree.outputs { fits_on_some(workers, output.job) }
  claim if fails refusal {
    any output in tree.outputs {
      refusal.describes(output.job) and not fits_on_some(workers, output.job)
    }
  }

  // Each job has a batch, and each batch has a worker that can hold its jobs.
  claim if succeeds {
    result.batch_of_job.size == tree.outputs.size
      and every batch in result.batch_of_job { batch < result.worker_of_batch.size }
  }

  claim if succeeds {
    every batch, worker in result.worker_of_batch {
      worker < workers.size
        and memory_for(tree, jobs_in(result.batch_of_job, batch)) <= workers[worker].memory_mib
    }
  }

  capacity_mib = workers.map(worker => worker.memory_mib).max() else 0
  var groups = if method is :alone {
    cut_apart(tree, capacity_mib)
  } else {
    cut_to_fit(tree, capacity_mib)
  }

  // Long batches go first, so that the short ones can even out the loads.
  if method is :untimed {
    groups.sort_with((a, b) => a.cost.cpu_ns > b.cost.cpu_ns)
  } else {
    groups.sort_by(group => rank(group, tree))
  }

  batch_of_job = find_groups(groups, tree.outputs.size)
  prove every batch, group in groups {
    memory_for(tree, jobs_in(batch_of_job, batch)) <= group.cost.memory_mib
  } by {
    group_memory.fewer_jobs_need_no_more(tree, jobs_in(batch_of_job, batch), group.jobs)
  }

  worker_of_batch = if method is :untimed {
    choose_workers(groups, workers)
  } else {
    choose_soonest(groups, workers)
  }

  Division { batch_of_job, worker_of_batch }
}

// A timed plan takes groups by their earliest due time, then longest first, then by their first
// job.
fn rank(group: Group, tree: Tree) -> (Int, i128, Int) {
  var due = Int.max_value(), first_job = Int.max_value()
  for job in group.jobs {
    if tree.outputs[job].job.due is some(own) { due = min(due, own) }
    first_job = min(first_job, job)
  }

  (due, -group.cost.cpu_ns, first_job)
}

// Returns the position of each job's group.
fn find_groups(groups: [Group], job_count: Size) -> List<Size> {
  proved require every job in 0..job_count { has_job(groups, job) }
  proved require every group in groups { is_within(group, job_count) }
  claim never panics
  claim result.size == job_count
  claim every job, at in result { at < groups.size and groups[at].jobs.has(job) }

  var group_of_job = List<Size>.filled(job_count, 0)
  for at, group in groups {
    invariant every job, found in group_of_job {
      if has_job(groups[..at], job) { found < groups.size and groups[found].jobs.has(job) }
    }

    spec before = group_of_job
    for job in group.jobs { group_of_job[job] = at }

    // Just this group's jobs have moved.
    prove every job, found in group_of_job {
      found == if group.jobs.has(job) { at } else { before[job] }
    }
  }

  group_of_job
}

// Gives each job a group of its own.
fn cut_apart(tree: Tree, capacity_mib: Int) -> List<Group> {
  claim succeeds == every output in tree.outputs {
    path_memory(output.job.source, output.job.steps) <= capacity_mib
  }

  claim if fails refusal {
    refusal.memory_mib > capacity_mib
      and any output in tree.outputs { refusal.describes(output.job) }
  }

  claim if succeeds {
    result.size == tree.outputs.size and every job, group in result {
      group.jobs == [job] and fits_alone(group, tree, capacity_mib)
    }
  }

  path_costs = estimate.path_costs(tree)
  var groups = List<Group>()
  for job, output in tree.outputs {
    cost = path_costs[output.node]
    if cost.memory_mib > capacity_mib {
      fail NoWorkerFits { job: output.job.name, memory_mib: cost.memory_mib }
    }

    proof group_memory.one_job_needs_its_path(tree, job)
    groups.push(Group { jobs: [job], cost })
  }

  groups
}

// Works from the leaves to the roots, so the jobs that share the most are grouped first.
fn cut_to_fit(tree: Tree, capacity_mib: Int) -> List<Group> {
  claim succeeds == every output in tree.outputs {
    path_memory(output.job.source, output.job.steps) <= capacity_mib
  }

  claim if fails refusal {
    refusal.memory_mib > capacity_mib
      and any output in tree.outputs { refusal.describes(output.job) }
  }

  claim if succeeds {
    every job in 0..tree.outputs.size { has_job(result, job) }
  }

  claim if succeeds {
    every group in result { fits_alone(group, tree, capacity_mib) }
  }

  claim never panics except [estimate.cost_of, Cost.plus]

  own_costs = estimate.node_costs(tree)
  path_costs = estimate.path_costs(tree)

  var below = List.filled(tree.nodes.size, List<Group>())
  for job, output in tree.outputs {
    invariant below.size == tree.nodes.size
    invariant every at, groups in below { all_fit_below(groups, tree, at, capacity_mib) }
    invariant every earlier in 0..job { has_job(below[tree.outputs[earlier].node], earlier) }

    memory_mib = path_costs[output.node].memory_mib
    if memory_mib > capacity_mib { fail NoWorkerFits { job: output.job.name, memory_mib } }
    proof group_memory.one_job_needs_its_path(tree, job)
    below[output.node].push(Group { jobs: [job], cost: Cost {} })
  }

  var finished = List<Group>()
  for at, node in reverse tree.nodes {
    invariant below.size == tree.nodes.size
    invariant every left in 0..at { all_fit_below(below[left], tree, left, capacity_mib) }
    invariant every group in finished { fits_alone(group, tree, capacity_mib) }

    invariant every job in 0..tree.outputs.size {
      has_job(finished, job) or any left in 0..at { has_job(below[left], job) }
    }

    // Each group has to leave room for its own copy of the path to this node.
    spec arrived = below[at]
    room_mib = capacity_mib - path_costs[at].memory_mib
    var groups = pack(replace(edit below[at], []), room_mib, proof_only(Fork { tree, node: at }))
    charge(edit groups, own_costs[at])
    prove every job in 0..tree.outputs.size {
      if has_job(arrived, job) { has_job(groups, job) }
    }

    match node {
      :decode(_, _) => finished.append(groups)
      :apply(input, _) => {
        prove memory_to(tree.nodes, at) == memory_to(tree.nodes, input) + own_costs[at].memory_mib
        prove every group in groups { is_used_by(tree, group.jobs, input) } by {
          group_memory.earlier_nodes_are_used(tree, group.jobs, at, input)
        }

        prove all_fit_below(groups, tree, input, capacity_mib)
        below[input].append(groups)
      }
    }
  }

  finished
}

// Adds `cost` to each group's.
fn charge(edit groups: [Group], cost: Cost) {
  claim every at, group in groups {
    group.jobs == (old groups)[at].jobs
      and group.cost.memory_mib == (old groups)[at].cost.memory_mib + cost.memory_mib
  }

  claim every job: Size { times_grouped(groups, job) == times_grouped(old groups, job) }

  for edit group in groups { group.cost = group.cost.plus(cost) }
}

// Joins groups until no two of them would fit in `room_mib` together.
fn pack(take groups: List<Group>, room_mib: Int, fork: ProofOnly<Fork>) -> List<Group> {
  proved require every group in groups { fits_below(group, fork, room_mib) }
  claim never panics except [Cost.plus]
  claim every group in result { fits_below(group, fork, room_mib) }
  claim every job: Size { times_grouped(result, job) == times_grouped(old groups, job) }

  groups.sort_by(group => -group.cost.memory_mib)

  var packed = Heap<Group>()
  spec sorted = groups
  for done, group in take groups {
    invariant every each in packed.items() { fits_below(each, fork, room_mib) }
    invariant every job: Size {
      times_grouped(packed.items(), job) == times_grouped(sorted[..done], job)
    }

    room_left = room_mib - group.cost.memory_mib
    if packed.peek() is some(smallest) and smallest.cost.memory_mib <= room_left {
      var joined = pop_smallest(edit packed)
      proof group_memory.joining_saves_the_path(fork.tree, joined.jobs, group.jobs, fork.node)
      joined.absorb(group)
      push_group(edit packed, joined)
    } else {
      push_group(edit packed, group)
    }
  }

  packed.into_list()
}

// This and push_group are apart from pack, since its proof needs their claims.
fn pop_smallest(edit packed: Heap<Group>) -> Group {
  claim every job: Size {
    times_grouped(packed.items(), job)
      == times_grouped((old packed).items(), job) - times_in(result, job)
  }

  packed.pop(is_smaller) else panic("the heap has a smallest group")
}

fn push_group(edit packed: Heap<Group>, take group: Group) {
  claim every job: Size {
    times_grouped(packed.items(), job)
      == times_grouped((old packed).items(), job) + times_in(old group, job)
  }

  packed.push(group, is_smaller)
}

fn Group.absorb(edit self, other: Group) {
  claim every job: Size {
    times_in(self, job) == times_in(old self, job) + times_in(other, job)
  }

  @cost = @cost.plus(other.cost)
  @jobs.extend(other.jobs)
}

fn is_smaller(a: Group, b: Group) -> Bool { a.cost.memory_mib < b.cost.memory_mib }

// Gives each group to the least busy worker that can hold it. A tie goes to the smaller worker,
// which keeps the larger one free for what only it can run.
fn choose_workers(groups: [Group], workers: [Worker]) -> List<Size> {
  proved require every group in groups {
    any worker in workers { group.cost.memory_mib <= worker.memory_mib }
  }

  claim never panics except [Cost.plus]
  claim result.size == groups.size
  claim every at, worker in result {
    worker < workers.size and groups[at].cost.memory_mib <= workers[worker].memory_mib
  }

  var loads = List.filled(workers.size, Cost {}), chosen = List<Size>()
  by_memory = List<Size>.filled_by(workers.size, at => at).sorted_by(at => workers[at].memory_mib)

  // The last worker is the largest, so the search below always leaves one.
  prove every worker in workers {
    worker.memory_mib <= workers[by_memory[by_memory.size - 1]].memory_mib
  }

  for group in groups {
    too_small = by_memory.partition_point(at => workers[at].memory_mib < group.cost.memory_mib)
    worker =
      by_memory[too_small..].min_by(at => loads[at].cpu_ns) else panic("a group was cut to fit")
    loads[worker] = loads[worker].plus(group.cost)
    chosen.push(worker)
  }

  chosen
}

// Gives each group to the worker that can hold it and would end it soonest.
fn choose_soonest(groups: [Group], workers: [Worker]) -> List<Size> {
  proved require every group in groups {
    any worker in workers { group.cost.memory_mib <= worker.memory_mib }
  }

  claim never panics except [Cost.plus]
  claim result.size == groups.size
  claim every at, worker in result {
    worker < workers.size and groups[at].cost.memory_mib <= workers[worker].memory_mib
  }

  var loads = List<Nanoseconds>.filled(workers.size, 0), chosen = List<Size>()
  for group in groups {
    (worker, end) =
      soonest.choose_worker(workers, loads, group.cost) else panic("a group was cut to fit")
    loads[worker] = end.cpu_ns
    chosen.push(worker)
  }

  chosen
}
