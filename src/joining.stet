// Keeps the sharing that harms nobody.
import ./division { Division }
import ./jobs { Worker }
import ./schedule { Schedule, Slot }
import ./tree { Tree }

// Joins batches that repeat a step, until every join that's left would do harm.
pub fn join_harmless(chosen: Division, tree: Tree, workers: [Worker]) -> List<Slot> {
  proved require chosen.is_complete(tree.outputs.size, workers.size)

  var planned = Schedule.of(chosen, tree, workers)
  positions = List<Size>.filled_by(planned.slots.size, at => at)
  families = positions.group_by(at => planned.slots[at].bundle.root).values()

  // A join makes other batches end sooner, which can allow joins that were refused. Each round but
  // the last gets rid of a batch.
  for _ in 0..positions.size {
    var has_joined = false
    for family in families {
      if join_within(edit planned, family) { has_joined = true }
    }

    if not has_joined { break }
  }

  planned.slots
}

// Tries each pair of these batches, in either one's place. Returns whether any were joined.
fn join_within(edit planned: Schedule, family: [Size]) -> Bool {
  var has_joined = false
  for host in family {
    for guest in family {
      if host == guest or planned.slots[host].is_empty() or planned.slots[guest].is_empty() {
        continue
      }

      if planned.can_join(planned.slots[host], planned.slots[guest]) {
        planned.join(host, guest)
        has_joined = true
      }
    }
  }

  has_joined
}
