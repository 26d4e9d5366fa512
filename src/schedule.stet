// A timed plan that's being worked on. It says which changes are harmless: those that exceed no
// worker's memory, make no job late and make no late one later.
import ./bundle { Bundle }
import ./division { Division }
import ./elapsed { Elapsed }
import ./estimate { Cost, Nanoseconds, add_time }
import ./jobs { Worker }
import ./lane { Lane, Span }
import ./lateness { Lateness, is_late }
import ./soonest
import ./workload { JobPath, Workload }

// A bundle in its place on a worker. It stays there, empty, if its jobs move to others.
pub data Slot { bundle: Bundle, worker: Size, position: Size }

pub fn Slot.is_empty(self) -> Bool { @bundle.jobs.is_empty() }

// What can be added to a batch, and when it ends without that.
pub data Opening { memory_mib: Int, cpu_ns: Nanoseconds, end: Elapsed }

// Returns the division that runs these slots in this order, unless it lacks a job or a worker.
pub fn division_of(slots: [Slot], job_count: Size, worker_count: Size) -> Division? {
  claim if result is some(chosen) { chosen.is_complete(job_count, worker_count) }

  var found = Map<Size, Size>(), worker_of_batch = List<Size>(), batch_of_job = List<Size>()
  for slot in slots {
    if slot.is_empty() { continue }
    if slot.worker >= worker_count { return none }
    for job, _ in slot.bundle.jobs { found[job] = worker_of_batch.size }
    worker_of_batch.push(slot.worker)
  }

  for job in 0..job_count { batch_of_job.push(try found.get(job)) }
  Division { batch_of_job, worker_of_batch }
}

pub type Schedule {
  pub readonly workers: List<Worker>,
  pub readonly slots: List<Slot>,         // in the order that each worker runs them
  pub readonly loads: List<Nanoseconds>,  // all the work of each worker
  lanes: List<Lane>,
}
  claim @loads.size == @workers.size
  claim @lanes.size == @workers.size and every slot in @slots { slot.worker < @workers.size }

pub fn Schedule.new(workers: [Worker]) -> Schedule {
  Schedule {
    workers,
    slots: [],
    loads: List.filled(workers.size, 0),
    lanes: List.filled(workers.size, Lane()),
  }
}

pub fn Schedule.of(chosen: Division, workload: Workload, workers: [Worker]) -> Schedule {
  proved require chosen.is_complete(workload.paths.size, workers.size)

  var batches = List.filled(chosen.worker_of_batch.size, Bundle.empty())
  for job, path in workload.paths { batches[chosen.batch_of_job[job]].add(path) }

  var built = Schedule(workers)
  for at, batch in take batches { built.append(chosen.worker_of_batch[at], batch) }
  built
}

// Adds a batch after all of the worker's others.
pub fn Schedule.append(edit self, worker: Size, take batch: Bundle) {
  proved require worker < @workers.size

  @slots.push(Slot { bundle: batch, worker, position: @lanes[worker].size })
  @update_lane(@slots.size - 1)
}

// Whether it's harmless to join two batches in the place of `host`.
pub fn Schedule.can_join(self, host: Slot, guest: Slot) -> Bool {
  proved require host.worker < @workers.size and guest.worker < @workers.size

  extra = host.bundle.extra_for(guest.bundle.steps)
  if host.bundle.cost.plus(extra).memory_mib > @workers[host.worker].memory_mib { return false }

  queue = @lanes[host.worker]
  if guest.worker == host.worker and guest.position < host.position {
    // Only the guest's jobs are delayed, by the batches between and the steps that they didn't
    // need.
    between = queue.between(guest.position + 1, host.position).work
    wait = add_time(between, guest.bundle.extra_for(host.bundle.steps).cpu_ns)
    return wait <= queue.slack(guest.position, guest.position + 1)
  }

  // The guest's leaving makes up for the delay to any batches after it.
  delayed_until = if guest.worker == host.worker { guest.position } else { queue.size }
  if extra.cpu_ns > queue.slack(host.position, delayed_until) { return false }

  end = @end_with(host, extra)
  not is_late(guest.bundle.due, end) or not @end_of(guest).is_less_than(end)
}

pub fn Schedule.join(edit self, host: Size, guest: Size) {
  proved require host < @slots.size and guest < @slots.size

  moved = replace(edit @slots[guest].bundle, Bundle.empty())
  @update_lane(guest)
  @slots[host].bundle.absorb(moved)
  @update_lane(host)
}

pub fn Schedule.add_to(edit self, host: Size, path: Frozen<JobPath>) {
  proved require host < @slots.size

  @slots[host].bundle.add(path)
  @update_lane(host)
}

pub fn Schedule.take_from(edit self, host: Size, job: Size) {
  proved require host < @slots.size

  @slots[host].bundle.release(job)
  @update_lane(host)
}

// Returns the slots at these positions. It moves their bundles, which would be slow to copy.
pub fn Schedule.into_slots(take self, order: [Size]) -> List<Slot> {
  proved require every at in order { at < @slots.size }

  var moved = List<Slot>()
  for at in order {
    bundle = replace(edit @slots[at].bundle, Bundle.empty())
    moved.push(Slot { ..@slots[at], bundle })
  }

  moved
}

pub fn Schedule.batch_of_each_job(self) -> Map<Size, Size> {
  claim every _, at in result { at < @slots.size }

  var found = Map<Size, Size>()
  for at, slot in @slots {
    for job, _ in slot.bundle.jobs { found[job] = at }
  }

  found
}

// Returns the worker that can hold a new batch and would end it soonest, and that end.
pub fn Schedule.soonest_end(self, cost: Cost) -> (Size, Elapsed)? {
  soonest.choose_worker(@workers, @loads, cost)
}

pub fn Schedule.work(self) -> Nanoseconds {
  estimate.sum(@slots.map(slot => slot.bundle.cost)).cpu_ns
}

pub fn Schedule.lateness(self) -> Lateness {
  var delays = List<Elapsed>()
  for slot in @slots {
    end = @end_of(slot)
    for _, path in slot.bundle.jobs {
      if lateness.delay(path.due, end) is some(delay) { delays.push(delay) }
    }
  }

  Lateness.of(delays)
}

// What can be added to a batch without harm to it or to its worker's later batches.
pub fn Schedule.opening_in(self, host: Slot) -> Opening {
  proved require host.worker < @workers.size

  queue = @lanes[host.worker]
  @opening_of(host, queue.slack(host.position, queue.size))
}

// The most that the next batch on the host's worker can add to the host's steps. Joining those two
// delays no other batch.
pub fn Schedule.opening_for_next(self, host: Slot) -> Opening {
  proved require host.worker < @workers.size

  @opening_of(host, @lanes[host.worker].slack(host.position, host.position + 1))
}

// The same for a batch that follows both the host and `passed` on their worker, if it and the host
// are joined in either place. This only shrinks as more batches are passed.
pub fn Schedule.opening_after(self, host: Slot, passed: Slot) -> Opening {
  proved require host.worker < @workers.size

  if passed.position <= host.position { return @opening_for_next(host) }

  queue = @lanes[host.worker]
  own_ns = queue.slack(host.position, host.position + 1)
  in_its_place = queue.slack(host.position, passed.position + 1)
  in_the_later = own_ns - queue.between(host.position + 1, passed.position + 1).work
  @opening_of(host, max(in_its_place, in_the_later))
}

fn Schedule.opening_of(self, host: Slot, cpu_ns: Nanoseconds) -> Opening {
  proved require host.worker < @workers.size

  memory_mib = @workers[host.worker].memory_mib - host.bundle.cost.memory_mib
  Opening { memory_mib, cpu_ns, end: @end_of(host) }
}

// The latest end that would do a batch's jobs no harm, or none if they have no due time.
pub fn Schedule.latest_end_for(self, slot: Slot) -> Elapsed? {
  proved require slot.worker < @workers.size

  due = try slot.bundle.due
  end = @end_of(slot)
  if is_late(due, end) { return end }
  Elapsed { cpu_ns: elapsed.work_by(due, 1), cores: 1 }
}

// When a batch's worker ends all of its work, rounded down to a nanosecond.
pub fn Schedule.busy_ns(self, slot: Slot) -> Nanoseconds {
  proved require slot.worker < @workers.size

  @loads[slot.worker] / @workers[slot.worker].cores()
}

pub fn Schedule.end_of(self, slot: Slot) -> Elapsed {
  proved require slot.worker < @workers.size

  @end_with(slot, Cost {})
}

// When a batch would end if it had some extra steps.
fn Schedule.end_with(self, slot: Slot, extra: Cost) -> Elapsed {
  proved require slot.worker < @workers.size

  own = slot.bundle.cost.plus(extra)
  Elapsed {
    cpu_ns: add_time(@lanes[slot.worker].work_before(slot.position), own.cpu_ns),
    cores: @workers[slot.worker].cores(),
  }
}

fn Schedule.update_lane(edit self, at: Size) {
  slot = @slots[at]
  var span = Span { work: slot.bundle.cost.cpu_ns }
  if slot.bundle.due is some(due) {
    span.latest_start = max(elapsed.work_by(due, @workers[slot.worker].cores()) - span.work, 0)
  }

  @lanes[slot.worker].set(slot.position, span)
  @loads[slot.worker] = @lanes[slot.worker].work()
}
