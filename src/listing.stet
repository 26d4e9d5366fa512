// Lists each job in the first batch to end that makes its output, even as a step toward another.
// That adds no step to any batch, so no job is ready later and no worker needs more memory.
import ./elapsed { Elapsed }
import ./estimate
import ./schedule { Schedule }
import ./tree { Tree }
import ./workload { Workload }

// A batch that has some step, and whether it needs that step for later ones.
data Maker { at: Size, goes_on: Bool }

// This goes by the ends as they are now, so it needs another call if it saves any work.
pub fn list_earliest(edit planned: Schedule, workload: Workload) {
  claim planned.slots.size == old planned.slots.size
  claim never panics except [estimate.Cost.plus]

  listed_in = planned.batch_of_each_job()
  makers = best_makers(workload.tree, listed_in, planned.slots.map(slot => planned.end_of(slot)))
  var moves = List<(Size, Size, Size)>()
  for job, output in workload.tree.outputs {
    if listed_in.get(job) is some(from)
        and makers[output.node] is some(maker)
        and maker.at != from {
      moves.push((job, from, maker.at))
    }
  }

  // The most urgent move last, so that a batch's due time seldom has to be found again.
  moves.sort_by(((job, _, _)) => workload.paths[job].due else Int.max_value())
  for _, (job, from, to) in reverse moves {
    planned.add_to(to, workload.paths[job])
    planned.take_from(from, job)
  }
}

// Returns the first batch to end that has each node. A batch has those that lead to its outputs.
fn best_makers(tree: Tree, listed_in: Map<Size, Size>, ends: [Elapsed]) -> List<Maker?> {
  proved require every _, at in listed_in { at < ends.size }
  claim result.size == tree.nodes.size
  claim every found in result {
    if found is some(maker) { maker.at < ends.size }
  }

  var makers = List<Maker?>.filled(tree.nodes.size, none)
  for job, output in tree.outputs {
    if listed_in.get(job) is some(at) {
      makers[output.node] = better(makers[output.node], Maker { at, goes_on: false }, ends)
    }
  }

  for at, node in reverse tree.nodes {
    if node is :apply(input, _) and makers[at] is some(maker) {
      makers[input] = better(makers[input], Maker { ..maker, goes_on: true }, ends)
    }
  }

  makers
}

// Of two that end together, one that needs the step anyway lets the other drop it.
fn better(known: Maker?, found: Maker, ends: [Elapsed]) -> Maker {
  best = known else return found
  if ends[best.at].is_less_than(ends[found.at]) { return best }
  if ends[found.at].is_less_than(ends[best.at]) or (found.goes_on and not best.goes_on) {
    found
  } else {
    best
  }
}
