// Cuts trees to meet due times. It takes the most urgent jobs first, and adds each to a batch that
// it can share with. A job only starts a batch if those have no memory or no time for it.
import ./bundle { Bundle }
import ./division { Division }
import ./elapsed { Elapsed }
import ./estimate { Cost, Nanoseconds, add_time }
import ./jobs { Worker }
import ./schedule { Schedule, Slot }
import ./soonest
import ./tree { Tree }

// Returns none if a job fits on no worker.
pub fn fill(first: Division, tree: Tree, workers: [Worker]) -> List<Slot>? {
  proved require first.is_complete(tree.outputs.size, workers.size)

  var loads = List<Nanoseconds>.filled(workers.size, 0)
  var on_time = Filler(workers), missed = List<Bundle>(), undated = List<Bundle>()
  for job in take in_order(first, tree) {
    if job.due is none {
      undated.push(job)
    } else if not on_time.share(job, edit loads) {
      (worker, end) = try soonest.choose_worker(workers, loads, job.cost)
      if job.is_late_at(end) { missed.push(job) } else { on_time.start(job, worker, edit loads) }
    }
  }

  // The jobs that are late anyway share too, unless that piles them on a few of the workers.
  var late = Filler(workers)
  even_end = end_if_spread(missed, workers, loads)
  for edit job in missed {
    job.due = none
    (worker, end) = try soonest.choose_worker(workers, loads, job.cost)
    limit = if end.is_less_than(even_end) { even_end } else { end }
    if not late.share(job, edit loads, limit) { late.start(job, worker, edit loads) }
  }

  var last = Filler(workers)
  for job in undated {
    if not last.share(job, edit loads) {
      (worker, _) = try soonest.choose_worker(workers, loads, job.cost)
      last.start(job, worker, edit loads)
    }
  }

  interleave(on_time.planned, late.planned) + last.planned.slots
}

// Jobs that are due together keep the first plan's order of batches. Within one, they follow its
// tree, longest step first, so that those that share the most are neighbors.
fn in_order(first: Division, tree: Tree) -> List<Bundle> {
  proved require first.batch_of_job.size == tree.outputs.size

  var ranked = List<((Int, Size, List<(i128, Size)>), Bundle)>()
  for at, job in take bundle.of_each_job(tree) {
    path = job.steps.map((node, cost) => (-cost.cpu_ns, node))
    ranked.push(((job.due else Int.max_value(), first.batch_of_job[at], path), job))
  }

  ranked.sort_with((a, b) => a.0 < b.0)
  ranked.map(entry => entry.1)
}

// When the fleet would end, if these jobs shared nothing and all work were spread over every core.
fn end_if_spread(added: [Bundle], workers: [Worker], loads: [Nanoseconds]) -> Elapsed {
  var work = estimate.sum(added.map(job => job.cost)).cpu_ns
  for load in loads { work = add_time(work, load) }
  cores = workers.sum(worker => i128(worker.cores()))
  Elapsed { cpu_ns: work / max(cores, 1), cores: 1 }
}

// Runs each late batch before the first on-time one that can wait for it and the earlier late ones.
fn interleave(on_time: Schedule, late: Schedule) -> List<Slot> {
  var turns = late.slots.map(slot => (late.end_of(slot).cpu_ns, slot))
    + on_time.slots.map(slot => (on_time.room_in(slot).queue_ns, slot))
  turns.sort_by(turn => turn.0)
  turns.map(turn => turn.1)
}

// Some batches that are being filled, and the one that most recently got each step.
type Filler { planned: Schedule, last_user: Map<Size, Size> }
  claim every _, at in @last_user { at < @planned.slots.size }

fn Filler.new(workers: [Worker]) -> Filler {
  Filler { planned: Schedule(workers), last_user: Map() }
}

// Adds a job to a batch that has room for it, if its worker would then be done by `limit`. The job
// is as punctual as that batch, whose jobs were due no later.
fn Filler.share(edit self, job: Bundle, edit loads: [Nanoseconds], limit: Elapsed? = none) -> Bool {
  proved require loads.size == @planned.workers.size

  var hosts = job.steps.filter_map((node, _) => @last_user.get(node))
  hosts.dedup()
  for _, at in reverse hosts {
    host = @planned.slots[at]
    worker = host.worker
    extra = host.bundle.extra_for(job)
    end = Elapsed {
      cpu_ns: add_time(loads[worker], extra.cpu_ns),
      cores: @planned.workers[worker].cores(),
    }

    if limit is some(latest) and latest.is_less_than(end) { continue }
    room = @planned.room_in(host)
    if extra.memory_mib > room.memory_mib or extra.cpu_ns > room.queue_ns { continue }

    loads[worker] = end.cpu_ns
    @planned.add_to(at, job)
    for node, _ in job.steps { @last_user[node] = at }
    return true
  }

  false
}

fn Filler.start(edit self, job: Bundle, worker: Size, edit loads: [Nanoseconds]) {
  proved require worker < loads.size and loads.size == @planned.workers.size

  loads[worker] = add_time(loads[worker], job.cost.cpu_ns)
  @planned.append(worker, job)
  for node, _ in job.steps { @last_user[node] = @planned.slots.size - 1 }
}
