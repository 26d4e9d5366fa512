// Keeps the sharing that harms nobody.
import ./bundle
import ./division { Division }
import ./estimate { Cost }
import ./jobs { Worker }
import ./listing
import ./schedule { Schedule, Slot }
import ./tree { Tree }

// Relists outputs and joins batches that repeat a step, until no step is needless and every join
// that's left would do harm.
pub fn join_harmless(chosen: Division, tree: Tree, workers: [Worker]) -> List<Slot> {
  proved require chosen.is_complete(tree.outputs.size, workers.size)
  claim never panics except [estimate.cost_of, Cost.plus]

  own = bundle.of_each_job(tree)
  var planned = Schedule.of(chosen, own, workers)
  var families = Map<Size, List<Size>>()
  for at, slot in planned.slots { families.get_or_insert(slot.bundle.root, []).push(at) }

  // Work that's saved makes other batches end sooner, which can allow changes that weren't
  // harmless.
  var work = planned.work()
  loop {
    decreases work

    listing.list_earliest(edit planned, own, tree)
    for _, family in families { join_within(edit planned, family) }

    left = planned.work()
    if left >= work { return planned.slots }
    work = left
  }
}

// A batch that may be moved, and the least that it would add to any other.
data Guest { at: Size, worker: Size, least: Cost }

// Tries each pair of these batches that may be joined.
fn join_within(edit planned: Schedule, family: [Size]) {
  proved require every at in family { at < planned.slots.size }
  claim planned.slots.size == old planned.slots.size
  claim never panics except [Cost.plus]

  guests = guests_among(planned, family)
  least_mib = guests.map(guest => guest.least.memory_mib).min() else return

  // The least busy workers choose first, so that the work doesn't gather on a few.
  hosts = guests.sorted_by(guest => planned.busy_ns(planned.slots[guest.at]))
  for host in hosts {
    invariant planned.slots.size == old planned.slots.size  // This makes the proof much quicker.

    take_in(edit planned, host.at, guests, least_mib)
  }
}

// Returns the batches that aren't empty, cheapest first. Each would add at least the steps that no
// other has, and later joins don't change that.
fn guests_among(planned: Schedule, family: [Size]) -> List<Guest> {
  proved require every at in family { at < planned.slots.size }
  claim every guest in result { guest.at < planned.slots.size }

  var is_repeated = Map<Size, Bool>()
  for at in family {
    for node, _ in planned.slots[at].bundle.steps { is_repeated[node] = is_repeated.has(node) }
  }

  var guests = List<Guest>()
  for at in family {
    slot = planned.slots[at]
    if slot.is_empty() { continue }
    own = slot.bundle.steps.filter_map((node, cost) => {
      if is_repeated.get(node) == true { none } else { cost }
    })

    guests.push(Guest { at, worker: slot.worker, least: estimate.sum(own) })
  }

  guests.sort_by(guest => guest.least.cpu_ns)
  guests
}

// Tries the guests that `host` has the memory and the time for. That misses no pair, since a join
// delays the batch whose place it takes, or the earlier of two on one worker, by all that the other
// adds. Without this sifting, a source with thousands of jobs would take minutes.
fn take_in(edit planned: Schedule, host: Size, guests: [Guest], least_mib: Int) {
  proved require host < planned.slots.size
    and every guest in guests { guest.at < planned.slots.size }
  claim planned.slots.size == old planned.slots.size
  claim never panics except [Cost.plus]

  if planned.slots[host].is_empty() { return }

  worker = planned.slots[host].worker
  var room = planned.room_in(planned.slots[host])
  for guest in guests {
    if guest.least.cpu_ns > room.own_ns or least_mib > room.memory_mib { break }
    if guest.least.memory_mib > room.memory_mib { continue }
    if guest.least.cpu_ns > room.queue_ns and guest.worker != worker { continue }
    if guest.at == host or planned.slots[guest.at].is_empty() { continue }

    if planned.can_join(planned.slots[host], planned.slots[guest.at]) {
      planned.join(host, guest.at)
      room = planned.room_in(planned.slots[host])
    } else if guest.worker == worker
        and planned.can_join(planned.slots[guest.at], planned.slots[host]) {
      planned.join(guest.at, host)
      return
    }
  }
}
