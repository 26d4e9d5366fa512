// The plan that's printed: batches, each of which is a tree of steps for one worker.
//
// A batch has another form at each stage on the way here:
// - A Group is only used in division.stet, while the tree is cut to fit in memory. Cutting returns
//   a Division, which says which batch each job is in and which worker runs each batch.
// - A Bundle is what the timed searches work on. Jobs can be moved in and out of it quickly.
// - A Slot is a Bundle's place in a Schedule: its worker, and its turn there.
// - A Batch is the final form, which is built afresh from a Division and the jobs themselves.
import ./cost_model { fits_on_some, tree_memory }
import ./division { Division, Method, jobs_in }
import ./elapsed { Elapsed }
import ./estimate
import ./filling
import ./group_memory
import ./jobs { Job, Worker }
import ./joining
import ./schedule { Schedule, Slot }
import ./timing { LateJob, are_ends_of, is_no_worse, report_of }
import ./tree { Tree }
import ./workload { JobPath, Workload }

// A batch as it's printed. A worker runs its batches one at a time.
pub data Batch { worker: Worker, tree: Tree }

pub type Plan {
  pub readonly batches: List<Batch>,
  pub readonly ends: List<Elapsed>,  // when each batch ends
  pub readonly late: List<LateJob>,  // in the order of the input
  pub readonly is_timed: Bool,       // whether it was planned by cores and due times
  chosen: Division,
}
  // No worker is given more at once than its memory holds.
  claim every batch in @batches { tree_memory(batch.tree.nodes) <= batch.worker.memory_mib }

  // A job is reported late just if its batch ends after its due time.
  claim are_ends_of(@ends, @batches) and lists_just_the_late(@late, @batches, @ends)

spec fn lists_just_the_late(late: [LateJob], batches: [Batch], ends: [Elapsed]) -> Bool {
  ends.size == batches.size
    and (every at, batch in batches {
      every output in batch.tree.outputs {
        if report_of(output.job, ends[at]) is some(report) { late.has(report) }
      }
    })
    and every report in late {
      any at, batch in batches {
        any output in batch.tree.outputs { report_of(output.job, ends[at]) == report }
      }
    }
}

pub spec fn times_planned(batches: [Batch], job: Job) -> Int {
  batches.sum(batch => batch.tree.outputs.count(output => output.job == job))
}

pub fn Plan.new(requests: [Job], workers: [Worker], is_timed: Bool = false) -> Plan {
  // There's a plan just if each job, by itself, fits on some worker.
  claim succeeds == every job in requests { fits_on_some(workers, job) }

  // Nothing else stops it, unless an estimate is too large to hold.
  claim terminates
  claim never panics except [estimate.cost_of, estimate.Cost.plus]

  // A refusal names a job that doesn't fit, and what it needs.
  claim if fails refusal {
    any job in requests { refusal.describes(job) and not fits_on_some(workers, job) }
  }

  // No job is lost, repeated, changed or made up.
  claim if succeeds {
    every job: Job {
      times_planned(result.batches, job) == requests.count(each => each == job)
    }
  }

  // Each batch is on one of the given workers.
  claim if succeeds {
    every batch in result.batches { workers.has(batch.worker) }
  }

  // A timed plan is never worse than the first plan, or than placing every job alone. So sharing
  // never costs a due time, since any late job is worse than none.
  claim if succeeds and is_timed {
    if by_method(requests, workers, :timed) returns first { is_no_worse(result.late, first.late) }
  }

  claim if succeeds and is_timed {
    if by_method(requests, workers, :alone) returns alone { is_no_worse(result.late, alone.late) }
  }

  // These are the steps of "Due times" in README.md. Step 1 makes the first plan.
  first = by_method(requests, workers, if is_timed { :timed } else { :untimed })
  if not is_timed or first.late.is_empty() { return first }

  // Step 2 tries filling batches by urgency, and placing every job alone.
  workload = Workload.of(requests)
  by_urgency = filling.by_urgency(workload, first.chosen)
  var best = first
  if filling.fill(by_urgency, workers, :next) is some(slots)
      and checked(requests, workers, slots) is some(cut) {
    best = less_late(best, cut)
  }

  if not best.late.is_empty() { best = less_late(best, by_method(requests, workers, :alone)) }

  // Step 3 wins back the sharing that harms nobody. From here on the drafts are schedules, since it
  // takes longer to build a plan that can be printed than to find one.
  var draft = joining.join_and_relist(Schedule.of(best.chosen, workload, workers), workload)

  // Step 4 lets long jobs give way. Joining can bring jobs on time, so this has to beat step 3.
  draft_lateness = draft.lateness()
  if draft_lateness.jobs > 0
      and with_long_jobs_giving_way(by_urgency, workload, workers) is some(refilled)
      and refilled.lateness().is_less_than(draft_lateness) {
    draft = joining.join_and_relist(refilled, workload)
  }

  // The last draft is only used if it passes the check, and is no worse than the best plan so far.
  shared = checked(requests, workers, draft.slots) else return best
  less_late(shared, best)
}

fn with_long_jobs_giving_way(
  by_urgency: [Frozen<JobPath>],
  workload: Workload,
  workers: [Worker],
) -> Schedule? {
  slots = try filling.fill(by_urgency, workers, :longest)
  chosen = try schedule.division_of(slots, workload.paths.size, workers.size)
  Schedule.of(chosen, workload, workers)
}

// A tie goes to `preferred`.
fn less_late(take preferred: Plan, take other: Plan) -> Plan {
  claim identical(result, old preferred) or identical(result, old other)
  claim is_no_worse(result.late, old preferred.late) and is_no_worse(result.late, old other.late)

  if timing.is_worse(preferred.late, other.late) { other } else { preferred }
}

fn by_method(requests: [Job], workers: [Worker], method: Method) -> Plan {
  claim succeeds == every job in requests { fits_on_some(workers, job) }
  claim if fails refusal {
    any job in requests { refusal.describes(job) and not fits_on_some(workers, job) }
  }

  claim if succeeds { result.is_for(requests, workers) }
  claim never panics except [estimate.cost_of, estimate.Cost.plus]

  whole = Tree.of(requests)
  chosen = division.divide(whole, workers, method)
  batches = build_batches(requests, workers, chosen)
  prove every at, batch in batches { tree_memory(batch.tree.nodes) <= batch.worker.memory_mib } by {
    group_memory.own_tree_needs_no_more(batch.tree, whole, jobs_in(chosen.batch_of_job, at))
  }

  assemble(requests, chosen, batches, method is not :untimed)
}

// Nothing is proved of what the searches propose, so this tests that it has every job and fits.
fn checked(requests: [Job], workers: [Worker], proposed: [Slot]) -> Plan? {
  claim if result is some(plan) { plan.is_for(requests, workers) }
  claim never panics except [estimate.cost_of, estimate.Cost.plus]

  chosen = try schedule.division_of(proposed, requests.size, workers.size)
  batches = build_batches(requests, workers, chosen)
  if batches.any(batch => estimate.total(batch.tree).memory_mib > batch.worker.memory_mib) {
    return none
  }

  assemble(requests, chosen, batches, true)
}

fn assemble(
  requests: [Job],
  take chosen: Division,
  take batches: List<Batch>,
  is_timed: Bool,
) -> Plan {
  proved require chosen.batch_of_job.size == requests.size
  proved require every batch in chosen.batch_of_job { batch < batches.size }
  proved require every at, batch in batches {
    tree_memory(batch.tree.nodes) <= batch.worker.memory_mib
      and has_just(batch.tree, requests, jobs_in(chosen.batch_of_job, at))
  }

  claim identical(result.batches, old batches) and result.chosen == old chosen

  ends = timing.ends_of(batches)
  late = timing.find_late(requests, chosen.batch_of_job.map(batch => ends[batch]))
  Plan { batches, ends, late, is_timed, chosen }
}

// Each batch's tree is built from the jobs themselves, so Tree's claims cover what's printed.
fn build_batches(requests: [Job], workers: [Worker], chosen: Division) -> List<Batch> {
  proved require chosen.batch_of_job.size == requests.size
  proved require every batch in chosen.batch_of_job { batch < chosen.worker_of_batch.size }
  proved require every worker in chosen.worker_of_batch { worker < workers.size }
  claim every job: Job {
    times_planned(result, job) == requests.count(each => each == job)
  }

  claim result.size == chosen.worker_of_batch.size
  claim every at, batch in result {
    batch.worker == workers[chosen.worker_of_batch[at]]
      and has_just(batch.tree, requests, jobs_in(chosen.batch_of_job, at))
  }

  var batches = chosen.worker_of_batch.map(at => Batch { worker: workers[at], tree: Tree() })
  for at, request in requests {
    invariant every job: Job {
      times_planned(batches, job) == requests[..at].count(each => each == job)
    }

    invariant batches.size == chosen.worker_of_batch.size
    invariant every number, batch in batches {
      batch.worker == workers[chosen.worker_of_batch[number]]
        and has_just(batch.tree, requests, jobs_in(chosen.batch_of_job[..at], number))
    }

    batches[chosen.batch_of_job[at]].tree.add(request)
  }

  batches
}

// Whether the plan has each request once and nothing else, on these workers.
spec fn Plan.is_for(self, requests: [Job], workers: [Worker]) -> Bool {
  (every job: Job {
    times_planned(@batches, job) == requests.count(each => each == job)
  })
    and (every batch in @batches { workers.has(batch.worker) })
    and @chosen.is_complete(requests.size, workers.size)
}

// Whether a tree's jobs are the requests at these positions.
spec fn has_just(built: Tree, requests: [Job], positions: [Int]) -> Bool {
  built.outputs.size == positions.size
    and every at, position in positions { requests.get(position) == built.outputs[at].job }
}
