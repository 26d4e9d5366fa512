// Files batches under the steps that they repeat, so that joining needn't try every pair.
import ./bundle { Bundle }
import ./estimate { Cost }
import ./schedule { Schedule }
import ./sieve { Guest, Needs, Sieve }

// A step that a batch has in common with others, and the cost of the batch's rarer steps. If it's
// the rarest that a host has too, the batch would add at least that.
pub data Repeat { node: Size, rarer: Cost }

// The batches that repeat one step, in an order for each of joining's two searches. A worker's
// batches are in the order that they run.
pub data Sieves { cheapest_first: Sieve, by_worker: Sieve }

pub spec fn are_among(filed: Map<Size, Sieves>, batch_count: Int) -> Bool {
  every _, sieves in filed {
    sieves.cheapest_first.is_among(batch_count) and sieves.by_worker.is_among(batch_count)
  }
}

// Returns how many of these batches have each step.
pub fn count_users(planned: Schedule, batches: [Size]) -> Map<Size, Int> {
  proved require every at in batches { at < planned.slots.size }
  claim never panics

  nodes = batches.flat_map(at => planned.slots[at].bundle.steps.keys())
  var users = Map<Size, Int>()
  for node in nodes { users.increment(node) }

  users
}

// Returns the rarest first, and of two with as many users, the later.
pub fn repeats_in(batch: Bundle, users: Map<Size, Int>) -> List<Repeat> {
  var steps = batch.steps.map((node, cost) => (users.get(node), node, cost))
  steps.sort_by(((count, node, _)) => (count else 0, -node))

  var repeats = List<Repeat>(), rarer = Cost {}
  for (count, node, cost) in steps {
    if count != 1 { repeats.push(Repeat { node, rarer }) }
    rarer = rarer.plus(cost)
  }

  repeats
}

// Files each batch, as a guest, under each step that it repeats.
pub fn sieves_by_step(planned: Schedule, batches: [(Size, List<Repeat>)]) -> Map<Size, Sieves> {
  proved require every (at, _) in batches { at < planned.slots.size }
  claim are_among(result, planned.slots.size)
  claim never panics except [Cost.plus]

  var by_step = Map<Size, List<Guest>>()
  for (at, repeats) in batches {
    invariant every _, guests in by_step {
      every guest in guests { guest.at < planned.slots.size }
    }

    slot = planned.slots[at]
    latest_end = planned.latest_end_for(slot)
    for repeat in repeats {
      needs = Needs { least: repeat.rarer, latest_end }
      guest = Guest { at, worker: slot.worker, cpu_ns: slot.bundle.cost.cpu_ns, needs }
      by_step.get_or_insert(repeat.node, []).push(guest)
    }
  }

  var filed = Map<Size, Sieves>()
  for node, guests in by_step {
    invariant are_among(filed, planned.slots.size)

    filed[node] = Sieves {
      cheapest_first: Sieve.of(guests.sorted_by(guest => guest.needs.least.cpu_ns)),
      by_worker: Sieve.of(guests.sorted_by(guest => guest.worker)),
    }
  }

  filed
}
