// Cuts trees to meet due times. It takes the most urgent jobs first, and adds each to a batch that
// it can share with. A job only starts a batch if those have no memory or no time for it.
import ./bundle { Bundle }
import ./division { Division }
import ./elapsed { Elapsed }
import ./estimate { Cost, Nanoseconds, add_time }
import ./jobs { Worker }
import ./lateness { is_late }
import ./schedule { Schedule, Slot }
import ./workload { JobPath, Workload }

// Which job is late, if there's no time for the next one.
pub type Loser =
  | next     // that job
  | longest  // the longest so far, by its time alone

// Takes the jobs as `by_urgency` gives them. Returns none if one fits on no worker. Each of three
// passes adds batches to one schedule, and only shares among its own.
pub fn fill(jobs: [Frozen<JobPath>], workers: [Worker], loser: Loser) -> List<Slot>? {
  dated_count = jobs.partition_point(job => job.due is not none)
  (on_time, missed) = place_on_time(jobs[..dated_count], workers, loser)
  first_late = on_time.slots.size
  dated = try place_late(on_time, missed.map(rank => jobs[rank]))
  first_undated = dated.slots.size
  all = try place_undated(dated, jobs[dated_count..])
  order = running_order(all, first_late, first_undated)
  all.into_slots(order)
}

// Places the jobs that can be on time, and returns the positions of the others, in order. On one
// worker, losing the longest is Moore and Hodgson's rule, which has the fewest late jobs if each
// runs alone. Sharing only frees time, so this keeps at least as many on time.
fn place_on_time(
  jobs: [Frozen<JobPath>],
  workers: [Worker],
  loser: Loser,
) -> (Schedule, List<Size>) {
  claim every rank in result.1 { rank < jobs.size }
  claim result.0.workers == workers
  claim never panics except [Cost.plus]

  var filler = Filler(Schedule(workers))
  var missed = List<Size>(), placed = List.filled(workers.size, Heap<Placed>())
  for rank, job in jobs {
    invariant are_within(placed, jobs.size, filler.planned.slots.size)

    var host = filler.add_on_time(job)

    // A job that shares its steps may free too little, and then the next longest gives way too.
    while host is none and loser is :longest {
      decreases placed.sum(heap => heap.size)

      longer = pop_longer(edit placed, workers, job.cost) else break
      filler.planned.take_from(longer.host, jobs[longer.rank].job)
      missed.push(longer.rank)
      host = filler.add_on_time(job)
    }

    if host is none { missed.push(rank) }
    if host is some(slot) and loser is :longest {
      entry = Placed { cpu_ns: job.cost.cpu_ns, rank, host: slot }
      placed[filler.planned.slots[slot].worker].push(entry, is_longer)
    }
  }

  (filler.planned, missed.sorted())
}

// The jobs that are late anyway share too, unless that piles them on a few of the workers.
fn place_late(take planned: Schedule, jobs: [Frozen<JobPath>]) -> Schedule? {
  claim if result is some(filled) { filled.slots.size >= old planned.slots.size }

  even_end = end_if_spread(planned, jobs)
  var filler = Filler(planned)
  for missed in jobs {
    // A schedule never makes a late job later. So with its due time, this one would stop its batch,
    // and every earlier one on its worker, from taking in another job.
    job = Frozen.of(missed.without_due())
    (worker, end) = try filler.planned.soonest_end(job.cost)
    limit = if end.is_less_than(even_end) { even_end } else { end }
    if filler.share(job, limit) is none { filler.start(job, worker) }
  }

  filler.planned
}

// Jobs with no due time share wherever there's memory for them.
fn place_undated(take planned: Schedule, jobs: [Frozen<JobPath>]) -> Schedule? {
  claim if result is some(filled) { filled.slots.size >= old planned.slots.size }

  var filler = Filler(planned)
  for job in jobs {
    if filler.share(job) is none {
      (worker, _) = try filler.planned.soonest_end(job.cost)
      filler.start(job, worker)
    }
  }

  filler.planned
}

// Returns the positions of the three passes' batches, in the order that they run. Each late batch
// goes before the first on-time one that can wait for it and the earlier late ones.
fn running_order(planned: Schedule, first_late: Size, first_undated: Size) -> List<Size> {
  proved require first_late <= first_undated <= planned.slots.size
  claim every at in result { at < planned.slots.size }

  var turns = List<(Nanoseconds, Size)>()
  var late_work = List<Nanoseconds>.filled(planned.workers.size, 0)
  for at in first_late..first_undated {
    slot = planned.slots[at]
    late_work[slot.worker] = add_time(late_work[slot.worker], slot.bundle.cost.cpu_ns)
    turns.push((late_work[slot.worker], at))
  }

  for at in 0..first_late {
    invariant every turn in turns { turn.1 < planned.slots.size }

    turns.push((planned.opening_in(planned.slots[at]).cpu_ns, at))
  }

  turns.sort_by(turn => turn.0)

  var order = turns.map(turn => turn.1)
  for at in first_undated..planned.slots.size { order.push(at) }
  order
}

// A job that's on time so far, its time if it ran alone, its position by urgency, and its batch.
data Placed { cpu_ns: Nanoseconds, rank: Size, host: Size }

spec fn are_within(placed: [Heap<Placed>], job_count: Int, batch_count: Int) -> Bool {
  every heap in placed {
    every entry in heap.items() { entry.rank < job_count and entry.host < batch_count }
  }
}

fn is_longer(a: Placed, b: Placed) -> Bool { (a.cpu_ns, a.rank) > (b.cpu_ns, b.rank) }

// Removes the longest job on the workers that could hold `cost`, if it's longer than that.
fn pop_longer(edit placed: [Heap<Placed>], workers: [Worker], cost: Cost) -> Placed? {
  proved require placed.size == workers.size

  var longest_ns = cost.cpu_ns, chosen: Size? = none
  for at, jobs in placed {
    if jobs.peek() is some(job)
        and job.cpu_ns > longest_ns
        and workers[at].memory_mib >= cost.memory_mib {
      longest_ns = job.cpu_ns
      chosen = at
    }
  }

  placed[try chosen].pop(is_longer)
}

// Returns the jobs by urgency. Jobs that are due together keep the first plan's order
// of batches. Within one, they follow its tree, longest step first, so that those that share the
// most are neighbors.
pub fn by_urgency(workload: Workload, first: Division) -> List<Frozen<JobPath>> {
  proved require first.batch_of_job.size == workload.paths.size

  tree = workload.tree
  var ranked = List<((Int, Size, List<(i128, Size)>), Frozen<JobPath>)>()
  for at, job in workload.paths {
    steps = tree.path_to(tree.outputs[at].node).map(node => (-workload.costs[node].cpu_ns, node))
    ranked.push(((job.due else Int.max_value(), first.batch_of_job[at], steps), job))
  }

  ranked.sort_with((a, b) => a.0 < b.0)
  ranked.map(entry => entry.1)
}

// When the fleet would end, if these jobs shared nothing and all work were spread over every core.
fn end_if_spread(planned: Schedule, added: [Frozen<JobPath>]) -> Elapsed {
  work = add_time(planned.work(), estimate.sum(added.map(job => job.cost)).cpu_ns)
  cores = planned.workers.sum(worker => i128(worker.cores()))
  Elapsed { cpu_ns: work / max(cores, 1), cores: 1 }
}

// One pass over a schedule, and the batch that most recently got each step in that pass.
type Filler { planned: Schedule, last_user: Map<Size, Size> }
  claim every _, at in @last_user { at < @planned.slots.size }

fn Filler.new(take planned: Schedule) -> Filler { Filler { planned, last_user: Map() } }

// Returns the job's batch, or none if it would be late.
fn Filler.add_on_time(edit self, job: Frozen<JobPath>) -> Size? {
  claim @planned.workers == old @planned.workers and @planned.slots.size >= old @planned.slots.size
  claim if result is some(host) { host < @planned.slots.size }

  if @share(job) is some(host) { return host }
  (worker, end) = try @planned.soonest_end(job.cost)
  if is_late(job.due, end) { none } else { @start(job, worker) }
}

// Adds a job to a batch that has room for it, if its worker would then be done by `limit`, and
// returns that batch. The job is as punctual as it, since its jobs were due no later.
fn Filler.share(edit self, job: Frozen<JobPath>, limit: Elapsed? = none) -> Size? {
  var hosts = job.steps.filter_map((node, _) => {
    at = try @last_user.get(node)

    // Its job may have given way.
    if @planned.slots[at].bundle.steps.has(node) { at } else { none }
  })

  hosts.dedup()
  for _, at in reverse hosts {
    host = @planned.slots[at]
    extra = host.bundle.extra_for(job.steps)
    end = Elapsed {
      cpu_ns: add_time(@planned.loads[host.worker], extra.cpu_ns),
      cores: @planned.workers[host.worker].cores(),
    }

    if limit is some(latest) and latest.is_less_than(end) { continue }
    room = @planned.opening_in(host)
    if extra.memory_mib > room.memory_mib or extra.cpu_ns > room.cpu_ns { continue }

    @planned.add_to(at, job)
    for node, _ in job.steps { @last_user[node] = at }
    return at
  }

  none
}

// Gives a job a new batch, and returns that.
fn Filler.start(edit self, job: Frozen<JobPath>, worker: Size) -> ignorable Size {
  proved require worker < @planned.workers.size

  var batch = Bundle.empty()
  batch.add(job)
  @planned.append(worker, batch)
  for node, _ in job.steps { @last_user[node] = @planned.slots.size - 1 }
  @planned.slots.size - 1
}
