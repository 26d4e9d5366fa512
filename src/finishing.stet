// The last searches of a timed plan. They compare their own drafts, since it takes longer to build
// a plan that can be printed than to find one.
import ./division { Division }
import ./filling
import ./jobs { Worker }
import ./joining
import ./schedule { Schedule, Slot }
import ./workload { JobPath, Workload }

// `by_urgency` has the jobs as filling takes them.
pub fn finish(
  chosen: Division,
  workload: Workload,
  by_urgency: [Frozen<JobPath>],
  workers: [Worker],
) -> List<Slot> {
  proved require chosen.is_complete(workload.paths.size, workers.size)

  joined = joining.join_harmless(Schedule.of(chosen, workload, workers), workload)

  // Joining can bring jobs on time, so long ones only give way if that beats the joined plan.
  lateness = joined.lateness()
  if lateness.jobs > 0
      and filling.fill(by_urgency, workers, :longest) is some(slots)
      and schedule.division_of(slots, workload.paths.size, workers.size) is some(refilled) {
    yielded = Schedule.of(refilled, workload, workers)
    if yielded.lateness().is_less_than(lateness) {
      return joining.join_harmless(yielded, workload).slots
    }
  }

  joined.slots
}
