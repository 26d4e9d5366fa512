// Keeps the sharing that harms nobody. A join puts two batches in the place of one, which is its
// host, and the other is its guest. Two searches look for joins, since they delay different
// batches.
import ./estimate { Cost }
import ./listing
import ./repeats { Repeat, Sieves, are_among, count_users, repeats_in, sieves_by_step }
import ./schedule { Opening, Schedule }
import ./sieve { Sieve }
import ./workload { Workload }

// Joins batches that repeat a step and relists outputs, until no step is needless and every join
// that's left would do harm.
pub fn join_and_relist(take planned: Schedule, workload: Workload) -> Schedule {
  claim never panics except [Cost.plus]

  // A family is the batches with one root. Only those can repeat each other's steps.
  var families = Map<Size, List<Size>>()
  for at, slot in planned.slots { families.get_or_insert(slot.bundle.root, []).push(at) }

  // Joins go first, since a late job that's relisted keeps its new batch from growing.
  for _, family in families { join_within(edit planned, family) }

  // Work that's saved makes other batches end sooner, which can allow changes that weren't
  // harmless.
  var work = planned.work()
  loop {
    invariant every _, family in families {
      every at in family { at < planned.slots.size }
    }

    decreases work

    listing.list_earliest(edit planned, workload)
    for _, family in families { join_within(edit planned, family) }

    left = planned.work()
    if left >= work { break }
    work = left
  }

  planned
}

// Tries each pair of these batches that may be joined, unless one has just changed. A host only
// looks under its own steps, for guests that it can afford. Trying every pair would take minutes
// for a source with thousands of jobs.
fn join_within(edit planned: Schedule, family: [Size]) {
  proved require every at in family { at < planned.slots.size }
  claim planned.slots.size == old planned.slots.size
  claim never panics except [Cost.plus]

  batches = family.filter(at => not planned.slots[at].is_empty())
  if batches.size < 2 { return }

  users = count_users(planned, batches)
  var hosts = batches.map(at => (at, repeats_in(planned.slots[at].bundle, users)))
  var filed = sieves_by_step(planned, hosts)

  // The least busy workers choose first, so that the work doesn't gather on a few.
  hosts.sort_by(((at, _)) => planned.busy_ns(planned.slots[at]))
  for (host, repeats) in hosts {
    invariant planned.slots.size == old planned.slots.size and are_among(filed, planned.slots.size)

    if not planned.slots[host].is_empty() {
      run_both_searches(edit planned, host, repeats, edit filed)
    }
  }
}

// Runs both searches, under each step that the host repeats.
fn run_both_searches(
  edit planned: Schedule,
  host: Size,
  repeats: [Repeat],
  edit filed: Map<Size, Sieves>,
) {
  proved require host < planned.slots.size and are_among(filed, planned.slots.size)
  claim planned.slots.size == old planned.slots.size and are_among(filed, planned.slots.size)
  claim never panics except [Cost.plus]

  var opening = planned.opening_in(planned.slots[host])
  for repeat in repeats {
    if edit filed.get(repeat.node) is some(sieves) {
      take_in_from_any_worker(edit planned, host, edit opening, edit sieves.cheapest_first)
    }
  }

  // There's only more to find if a later batch has less time to spare than the host.
  nearby = planned.opening_for_next(planned.slots[host])
  if nearby == opening { return }
  for repeat in repeats {
    if edit filed.get(repeat.node) is some(sieves) {
      join_later_on_same_worker(edit planned, host, nearby, edit sieves.by_worker)
    }
  }
}

// The first search moves guests into the host's place. Their extra steps may delay all the later
// batches of the host's worker, so `opening` is what all of those can spare.
fn take_in_from_any_worker(
  edit planned: Schedule,
  host: Size,
  edit opening: Opening,
  edit sieve: Sieve,
) {
  proved require host < planned.slots.size and sieve.is_among(planned.slots.size)
  claim planned.slots.size == old planned.slots.size and sieve.is_among(planned.slots.size)
  claim never panics except [Cost.plus]

  var from: Size = 0
  while next_unchanged_guest(planned, edit sieve, from, sieve.guests.size, opening) is some(found) {
    from = found + 1
    guest = sieve.guests[found].at
    if guest != host and planned.can_join(planned.slots[host], planned.slots[guest]) {
      planned.join(host, guest)
      opening = planned.opening_in(planned.slots[host])
    }
  }
}

// The second search joins the host with later batches of its own worker, in either one's place.
// That delays nothing after the later one, so it finds joins for which the first search had no
// time.
fn join_later_on_same_worker(
  edit planned: Schedule,
  host: Size,
  nearby: Opening,
  edit sieve: Sieve,
) {
  proved require host < planned.slots.size and sieve.is_among(planned.slots.size)
  claim planned.slots.size == old planned.slots.size and sieve.is_among(planned.slots.size)
  claim never panics except [Cost.plus]

  if planned.slots[host].is_empty() { return }

  worker = planned.slots[host].worker
  var from = sieve.guests.partition_point(guest => (guest.worker, guest.at) <= (worker, host))
  to = sieve.guests.partition_point(guest => guest.worker <= worker)
  var opening = nearby
  while next_unchanged_guest(planned, edit sieve, from, to, opening) is some(found) {
    from = found + 1
    guest = sieve.guests[found].at
    if planned.can_join(planned.slots[host], planned.slots[guest]) {
      planned.join(host, guest)
    } else if planned.can_join(planned.slots[guest], planned.slots[host]) {
      return planned.join(guest, host)
    }

    opening = planned.opening_after(planned.slots[host], planned.slots[guest])
  }
}

// Returns the next guest whose needs the opening meets. One whose steps have changed since it was
// filed has other needs, so it's left for the next round, which the work that was saved ensures.
//
// The CPU time shows such a change, since a join only adds steps to a batch or empties it, and
// every step takes some time. A batch that gained jobs but no steps may be more urgent than it was
// filed as, but can_join goes by the batches as they are now.
fn next_unchanged_guest(
  planned: Schedule,
  edit sieve: Sieve,
  from: Size,
  to: Size,
  opening: Opening,
) -> Size? {
  proved require to <= sieve.guests.size and sieve.is_among(planned.slots.size)
  claim sieve.guests.size == old sieve.guests.size and sieve.is_among(planned.slots.size)
  claim if result is some(found) { from <= found < to }

  var start = from
  loop {
    found = try sieve.find(start, to, opening)
    guest = sieve.guests[found]
    if planned.slots[guest.at].bundle.cost.cpu_ns == guest.cpu_ns { return found }
    sieve.strike_out(found)
    start = found + 1
  }
}
