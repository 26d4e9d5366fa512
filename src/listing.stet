// Lists each job in the first batch to end that makes its output, even as a step toward another.
// That adds no step to any batch, so no job is ready later and no worker needs more memory.
import ./bundle { Bundle }
import ./elapsed { Elapsed }
import ./schedule { Schedule }
import ./tree { Tree }

// A batch that has some step, and whether it needs that step for later ones.
data Maker { at: Size, end: Elapsed, goes_on: Bool }

// Of two that end together, the one that needs the step anyway lets the other drop it.
fn Maker.is_better_than(self, other: Maker) -> Bool {
  if other.end.is_less_than(@end) { return false }
  @end.is_less_than(other.end) or (@goes_on and not other.goes_on)
}

// `own` has a bundle for each job. This goes by the ends as they are now, so it needs another call
// if it saves any work.
pub fn list_earliest(edit planned: Schedule, own: [Bundle], tree: Tree) {
  claim planned.slots.size == old planned.slots.size

  makers = best_makers(planned, own, tree)
  var moves = List<(Size, Size, Size)>()
  for from, slot in planned.slots {
    for job, _ in slot.bundle.jobs {
      if makers.get(tree.outputs[job].node) is some(maker) and maker.at != from {
        moves.push((job, from, maker.at))
      }
    }
  }

  moves.sort_by(((job, _, _)) => own[job].due else Int.max_value())
  for _, (job, from, to) in reverse moves {
    planned.add_to(to, own[job])
    planned.take_from(from, own[job])
  }
}

fn best_makers(planned: Schedule, own: [Bundle], tree: Tree) -> Map<Size, Maker> {
  var makers = Map<Size, Maker>()
  for at, slot in planned.slots {
    end = planned.end_of(slot)
    for job, _ in slot.bundle.jobs {
      for node, _ in own[job].steps {
        maker = Maker { at, end, goes_on: node != tree.outputs[job].node }
        edit best = makers.get_or_insert(node, maker)
        if maker.is_better_than(best) { best = maker }
      }
    }
  }

  makers
}
