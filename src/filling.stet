// Cuts trees to meet due times. It takes the most urgent jobs first, and adds each to a batch that
// it can share with. A job only starts a batch if those have no memory or no time for it.
import ./bundle { Bundle }
import ./division { Division }
import ./elapsed { Elapsed }
import ./estimate { Cost, Nanoseconds, add_time }
import ./jobs { Worker }
import ./lateness { is_late }
import ./schedule { Schedule, Slot }
import ./soonest
import ./workload { JobPath, Workload }

// Which job is late, if there's no time for the next one.
pub type Loser =
  | next     // that job
  | longest  // the longest so far, by its time alone

// Takes the jobs as `by_urgency` gives them. Returns none if one fits on no worker.
pub fn fill(jobs: [Frozen<JobPath>], workers: [Worker], loser: Loser) -> List<Slot>? {
  dated_count = jobs.partition_point(job => job.due is not none)
  var loads = List<Nanoseconds>.filled(workers.size, 0)
  var on_time = Filler(workers)
  var missed =
    fill_on_time(edit on_time, jobs[..dated_count], edit loads, loser).map(at => jobs[at])

  // The jobs that are late anyway share too, unless that piles them on a few of the workers.
  var late = Filler(workers)
  even_end = end_if_spread(missed, workers, loads)
  for edit job in missed {
    job.edit_value(path => { path.due = none })
    (worker, end) = try soonest.choose_worker(workers, loads, job.cost)
    limit = if end.is_less_than(even_end) { even_end } else { end }
    if late.share(job, edit loads, limit) is none { late.start(job, worker, edit loads) }
  }

  var last = Filler(workers)
  for job in jobs[dated_count..] {
    if last.share(job, edit loads) is none {
      (worker, _) = try soonest.choose_worker(workers, loads, job.cost)
      last.start(job, worker, edit loads)
    }
  }

  interleave(on_time.planned, late.planned) + last.planned.slots
}

// Places the jobs that can be on time, and returns the positions of the others, in order. On one
// worker, losing the longest is Moore and Hodgson's rule, which has the fewest late jobs if each
// runs alone. Sharing only frees time, so this keeps at least as many on time.
fn fill_on_time(
  edit filler: Filler,
  jobs: [Frozen<JobPath>],
  edit loads: [Nanoseconds],
  loser: Loser,
) -> List<Size> {
  proved require loads.size == filler.planned.workers.size
  claim every at in result { at < jobs.size }
  claim filler.planned.workers == old filler.planned.workers
  claim never panics except [Cost.plus]

  var missed = List<Size>(), placed = List.filled(loads.size, Heap<Placed>())
  for at, job in jobs {
    invariant are_within(placed, jobs.size, filler.planned.slots.size)

    var host = filler.add_on_time(job, edit loads)

    // A job that shares its steps may free too little, and then the next longest gives way too.
    while host is none and loser is :longest {
      invariant are_within(placed, jobs.size, filler.planned.slots.size)
      decreases placed.sum(heap => heap.size)

      longer = pop_longer(edit placed, filler.planned.workers, job.cost) else break
      filler.withdraw(jobs[longer.job].job, longer.host, edit loads)
      missed.push(longer.job)
      host = filler.add_on_time(job, edit loads)
    }

    if host is some(slot) {
      entry = Placed { cpu_ns: job.cost.cpu_ns, job: at, host: slot }
      placed[filler.planned.slots[slot].worker].push(entry, is_longer)
    } else {
      missed.push(at)
    }
  }

  missed.sorted()
}

// A job that's on time so far, its time if it ran alone, and its batch.
data Placed { cpu_ns: Nanoseconds, job: Size, host: Size }

spec fn are_within(placed: [Heap<Placed>], job_count: Int, batch_count: Int) -> Bool {
  every heap in placed {
    every entry in heap.items() { entry.job < job_count and entry.host < batch_count }
  }
}

fn is_longer(a: Placed, b: Placed) -> Bool { (a.cpu_ns, a.job) > (b.cpu_ns, b.job) }

// Removes the longest job on the workers that could hold `cost`, if it's longer than that.
fn pop_longer(edit placed: [Heap<Placed>], workers: [Worker], cost: Cost) -> Placed? {
  proved require placed.size == workers.size

  var longest_ns = cost.cpu_ns, chosen: Size? = none
  for at, jobs in placed {
    if jobs.peek() is some(job)
        and job.cpu_ns > longest_ns
        and workers[at].memory_mib >= cost.memory_mib {
      longest_ns = job.cpu_ns
      chosen = at
    }
  }

  placed[try chosen].pop(is_longer)
}

// Returns the jobs by urgency. Jobs that are due together keep the first plan's order
// of batches. Within one, they follow its tree, longest step first, so that those that share the
// most are neighbors.
pub fn by_urgency(workload: Workload, first: Division) -> List<Frozen<JobPath>> {
  proved require first.batch_of_job.size == workload.paths.size

  tree = workload.tree
  costs = estimate.node_costs(tree)
  var ranked = List<((Int, Size, List<(i128, Size)>), Frozen<JobPath>)>()
  for at, job in workload.paths {
    steps = tree.path_to(tree.outputs[at].node).map(node => (-costs[node].cpu_ns, node))
    ranked.push(((job.due else Int.max_value(), first.batch_of_job[at], steps), job))
  }

  ranked.sort_with((a, b) => a.0 < b.0)
  ranked.map(entry => entry.1)
}

// When the fleet would end, if these jobs shared nothing and all work were spread over every core.
fn end_if_spread(added: [Frozen<JobPath>], workers: [Worker], loads: [Nanoseconds]) -> Elapsed {
  var work = estimate.sum(added.map(job => job.cost)).cpu_ns
  for load in loads { work = add_time(work, load) }
  cores = workers.sum(worker => i128(worker.cores()))
  Elapsed { cpu_ns: work / max(cores, 1), cores: 1 }
}

// Runs each late batch before the first on-time one that can wait for it and the earlier late ones.
fn interleave(on_time: Schedule, late: Schedule) -> List<Slot> {
  var turns = late.slots.map(slot => (late.end_of(slot).cpu_ns, slot))
    + on_time.slots.map(slot => (on_time.opening_in(slot).cpu_ns, slot))
  turns.sort_by(turn => turn.0)
  turns.map(turn => turn.1)
}

// Some batches that are being filled, and the one that most recently got each step.
type Filler { planned: Schedule, last_user: Map<Size, Size> }
  claim every _, at in @last_user { at < @planned.slots.size }

fn Filler.new(workers: [Worker]) -> Filler {
  Filler { planned: Schedule(workers), last_user: Map() }
}

// Returns the job's batch, or none if it would be late.
fn Filler.add_on_time(edit self, job: Frozen<JobPath>, edit loads: [Nanoseconds]) -> Size? {
  proved require loads.size == @planned.workers.size
  claim @planned.workers == old @planned.workers and @planned.slots.size >= old @planned.slots.size
  claim if result is some(host) { host < @planned.slots.size }

  if @share(job, edit loads) is some(host) { return host }
  (worker, end) = try soonest.choose_worker(@planned.workers, loads, job.cost)
  if is_late(job.due, end) { none } else { @start(job, worker, edit loads) }
}

// Adds a job to a batch that has room for it, if its worker would then be done by `limit`, and
// returns that batch. The job is as punctual as it, since its jobs were due no later.
fn Filler.share(
  edit self,
  job: Frozen<JobPath>,
  edit loads: [Nanoseconds],
  limit: Elapsed? = none,
) -> Size? {
  proved require loads.size == @planned.workers.size

  var hosts = job.steps.filter_map((node, _) => {
    at = try @last_user.get(node)

    // Its job may have given way.
    if @planned.slots[at].bundle.steps.has(node) { at } else { none }
  })

  hosts.dedup()
  for _, at in reverse hosts {
    host = @planned.slots[at]
    worker = host.worker
    extra = host.bundle.extra_for(job.steps)
    end = Elapsed {
      cpu_ns: add_time(loads[worker], extra.cpu_ns),
      cores: @planned.workers[worker].cores(),
    }

    if limit is some(latest) and latest.is_less_than(end) { continue }
    room = @planned.opening_in(host)
    if extra.memory_mib > room.memory_mib or extra.cpu_ns > room.cpu_ns { continue }

    loads[worker] = end.cpu_ns
    @planned.add_to(at, job)
    for node, _ in job.steps { @last_user[node] = at }
    return at
  }

  none
}

fn Filler.start(
  edit self,
  job: Frozen<JobPath>,
  worker: Size,
  edit loads: [Nanoseconds],
) -> ignorable Size {
  proved require worker < loads.size and loads.size == @planned.workers.size

  loads[worker] = add_time(loads[worker], job.cost.cpu_ns)
  var batch = Bundle.empty()
  batch.add(job)
  @planned.append(worker, batch)
  for node, _ in job.steps { @last_user[node] = @planned.slots.size - 1 }
  @planned.slots.size - 1
}

fn Filler.withdraw(edit self, job: Size, host: Size, edit loads: [Nanoseconds]) {
  proved require host < @planned.slots.size and loads.size == @planned.workers.size

  @planned.take_from(host, job)
  worker = @planned.slots[host].worker
  loads[worker] = @planned.work_of(worker)
}
