// Keeps the sharing that harms nobody.
import ./bundle { Bundle }
import ./estimate { Cost }
import ./listing
import ./schedule { Schedule }
import ./sieve { Guest, Needs, Opening, Sieve }
import ./workload { Workload }

// Relists outputs and joins batches that repeat a step, until no step is needless and every join
// that's left would do harm.
pub fn join_harmless(take planned: Schedule, workload: Workload) -> Schedule {
  claim never panics except [Cost.plus]

  var families = Map<Size, List<Size>>()
  for at, slot in planned.slots { families.get_or_insert(slot.bundle.root, []).push(at) }

  // Joins go first, since a late job that's relisted keeps its new batch from growing.
  for _, family in families { join_within(edit planned, family) }

  // Work that's saved makes other batches end sooner, which can allow changes that weren't
  // harmless.
  var work = planned.work()
  loop {
    invariant every _, family in families {
      every at in family { at < planned.slots.size }
    }

    decreases work

    listing.list_earliest(edit planned, workload)
    for _, family in families { join_within(edit planned, family) }

    left = planned.work()
    if left >= work { break }
    work = left
  }

  planned
}

// A step that a batch has in common with others, and the cost of the batch's rarer steps. If it's
// the rarest that a host has too, the batch would add at least that.
data Repeat { node: Size, rarer: Cost }

// The batches that repeat one step, in two orders.
data Sieves { cheapest_first: Sieve, by_worker: Sieve }

spec fn are_among(filed: Map<Size, Sieves>, batch_count: Int) -> Bool {
  every _, sieves in filed {
    sieves.cheapest_first.is_among(batch_count) and sieves.by_worker.is_among(batch_count)
  }
}

// Tries each pair of these batches that may be joined, unless one has just changed. A host only
// looks under its own steps, for guests that it can afford. Trying every pair would take minutes
// for a source with thousands of jobs.
fn join_within(edit planned: Schedule, family: [Size]) {
  proved require every at in family { at < planned.slots.size }
  claim planned.slots.size == old planned.slots.size
  claim never panics except [Cost.plus]

  batches = family.filter(at => not planned.slots[at].is_empty())
  if batches.size < 2 { return }

  users = count_users(planned, batches)
  var hosts = batches.map(at => (at, repeats_in(planned.slots[at].bundle, users)))
  var filed = sieves_by_step(planned, hosts)

  // The least busy workers choose first, so that the work doesn't gather on a few.
  hosts.sort_by(((at, _)) => planned.busy_ns(planned.slots[at]))
  for (host, repeats) in hosts {
    invariant planned.slots.size == old planned.slots.size and are_among(filed, planned.slots.size)

    if not planned.slots[host].is_empty() { try_host(edit planned, host, repeats, edit filed) }
  }
}

fn try_host(edit planned: Schedule, host: Size, repeats: [Repeat], edit filed: Map<Size, Sieves>) {
  proved require host < planned.slots.size and are_among(filed, planned.slots.size)
  claim planned.slots.size == old planned.slots.size and are_among(filed, planned.slots.size)
  claim never panics except [Cost.plus]

  var opening = planned.opening_in(planned.slots[host])
  for repeat in repeats {
    if edit filed.get(repeat.node) is some(sieves) {
      take_in(edit planned, host, edit opening, edit sieves.cheapest_first)
    }
  }

  // There's only more to find if a later batch has less time to spare than the host.
  nearby = planned.opening_after(planned.slots[host], planned.slots[host])
  if nearby == opening { return }
  for repeat in repeats {
    if edit filed.get(repeat.node) is some(sieves) {
      join_later(edit planned, host, nearby, edit sieves.by_worker)
    }
  }
}

// Returns how many of these batches have each step.
fn count_users(planned: Schedule, batches: [Size]) -> Map<Size, Int> {
  proved require every at in batches { at < planned.slots.size }
  claim never panics

  nodes = batches.flat_map(at => planned.slots[at].bundle.steps.keys())
  var users = Map<Size, Int>()
  for done, node in nodes {
    invariant every _, count in users { count <= done }

    users.increment(node)
  }

  users
}

// Returns the rarest first, and of two with as many users, the later.
fn repeats_in(batch: Bundle, users: Map<Size, Int>) -> List<Repeat> {
  var steps = batch.steps.map((node, cost) => (users.get(node), node, cost))
  steps.sort_by(((count, node, _)) => (count else 0, -node))

  var repeats = List<Repeat>(), rarer = Cost {}
  for (count, node, cost) in steps {
    if count != 1 { repeats.push(Repeat { node, rarer }) }
    rarer = rarer.plus(cost)
  }

  repeats
}

fn sieves_by_step(planned: Schedule, batches: [(Size, List<Repeat>)]) -> Map<Size, Sieves> {
  proved require every (at, _) in batches { at < planned.slots.size }
  claim are_among(result, planned.slots.size)
  claim never panics except [Cost.plus]

  var by_step = Map<Size, List<Guest>>()
  for (at, repeats) in batches {
    invariant every _, guests in by_step {
      every guest in guests { guest.at < planned.slots.size }
    }

    slot = planned.slots[at]
    latest_end = planned.latest_end_for(slot)
    for repeat in repeats {
      needs = Needs { least: repeat.rarer, latest_end }
      guest = Guest { at, worker: slot.worker, cpu_ns: slot.bundle.cost.cpu_ns, needs }
      by_step.get_or_insert(repeat.node, []).push(guest)
    }
  }

  var filed = Map<Size, Sieves>()
  for node, guests in by_step {
    invariant are_among(filed, planned.slots.size)

    filed[node] = Sieves {
      cheapest_first: Sieve.of(guests.sorted_by(guest => guest.needs.least.cpu_ns)),
      by_worker: Sieve.of(guests.sorted_by(guest => guest.worker)),
    }
  }

  filed
}

// Takes in the guests that can wait for `host`, if the rest of its worker's batches can wait too.
fn take_in(edit planned: Schedule, host: Size, edit opening: Opening, edit sieve: Sieve) {
  proved require host < planned.slots.size and sieve.is_among(planned.slots.size)
  claim planned.slots.size == old planned.slots.size and sieve.is_among(planned.slots.size)
  claim never panics except [Cost.plus]

  var from: Size = 0
  while next_guest(planned, edit sieve, from, sieve.guests.size, opening) is some(found) {
    from = found + 1
    guest = sieve.guests[found].at
    if guest != host and planned.can_join(planned.slots[host], planned.slots[guest]) {
      planned.join(host, guest)
      opening = planned.opening_in(planned.slots[host])
    }
  }
}

// Joins `host` and later batches of its worker, in either place. That delays nothing after them.
fn join_later(edit planned: Schedule, host: Size, nearby: Opening, edit sieve: Sieve) {
  proved require host < planned.slots.size and sieve.is_among(planned.slots.size)
  claim planned.slots.size == old planned.slots.size and sieve.is_among(planned.slots.size)
  claim never panics except [Cost.plus]

  if planned.slots[host].is_empty() { return }

  worker = planned.slots[host].worker
  var from = sieve.guests.partition_point(guest => (guest.worker, guest.at) <= (worker, host))
  to = sieve.guests.partition_point(guest => guest.worker <= worker)
  var opening = nearby
  while next_guest(planned, edit sieve, from, to, opening) is some(found) {
    from = found + 1
    guest = sieve.guests[found].at
    if planned.can_join(planned.slots[host], planned.slots[guest]) {
      planned.join(host, guest)
    } else if planned.can_join(planned.slots[guest], planned.slots[host]) {
      return planned.join(guest, host)
    }

    opening = planned.opening_after(planned.slots[host], planned.slots[guest])
  }
}

// A guest that has changed since it was filed has other needs, so it's left for the next round.
fn next_guest(
  planned: Schedule,
  edit sieve: Sieve,
  from: Size,
  to: Size,
  opening: Opening,
) -> Size? {
  proved require to <= sieve.guests.size and sieve.is_among(planned.slots.size)
  claim sieve.guests.size == old sieve.guests.size and sieve.is_among(planned.slots.size)
  claim if result is some(found) { from <= found < to }

  var start = from
  loop {
    found = try sieve.find(start, to, opening)
    guest = sieve.guests[found]
    if planned.slots[guest.at].bundle.cost.cpu_ns == guest.cpu_ns { return found }
    sieve.strike_out(found)
    start = found + 1
  }
}
