// The last searches of a timed plan. They compare their own drafts, since it takes longer to build
// a plan that can be printed than to find one.
import ./bundle { Bundle }
import ./division { Division }
import ./filling
import ./jobs { Worker }
import ./joining
import ./schedule { Schedule, Slot }
import ./tree { Tree }

// `own` has a bundle for each of the tree's jobs, and `by_urgency` has them as filling takes them.
pub fn finish(
  chosen: Division,
  tree: Tree,
  own: [Bundle],
  by_urgency: [Bundle],
  workers: [Worker],
) -> List<Slot> {
  proved require chosen.is_complete(own.size, workers.size) and own.size == tree.outputs.size

  joined = joining.join_harmless(Schedule.of(chosen, own, workers), tree, own)

  // Joining can bring jobs on time, so long ones only give way if that beats the joined plan.
  lateness = joined.lateness()
  if lateness.jobs > 0
      and filling.fill(by_urgency, workers, :longest) is some(slots)
      and schedule.division_of(slots, own.size, workers.size) is some(refilled) {
    yielded = Schedule.of(refilled, own, workers)
    if yielded.lateness().is_less_than(lateness) {
      return joining.join_harmless(yielded, tree, own).slots
    }
  }

  joined.slots
}
