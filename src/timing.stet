// Works out when each batch of a plan ends, and which jobs are late.
import ./cost_model { tree_time }
import ./due { Due }
import ./elapsed { Elapsed }
import ./estimate { Nanoseconds }
import ./jobs { Job }
import ./lateness { Lateness, is_late }
import ./plan { Batch }

part proofs/timing

pub data LateJob { name: Text, due: Due, ready: Elapsed } where is_late(due, ready)

// Each worker runs its batches back to back, so a batch ends when its worker's cores have done its
// steps and those of the worker's earlier batches.
pub spec fn are_ends_of(ends: [Elapsed], batches: [Batch]) -> Bool {
  ends.size == batches.size and every at, end in ends {
    end.cpu_ns == work_of(batches[at].worker.name, batches[..at + 1])
      and end.cores == (batches[at].worker.stated_cores else 1)
  }
}

spec fn work_of(worker: Text, batches: [Batch]) -> Int {
  batches.sum(batch => if batch.worker.name == worker { tree_time(batch.tree.nodes) } else { 0 })
}

pub fn ends_of(batches: [Batch]) -> List<Elapsed> {
  claim are_ends_of(result, batches)

  var loads = Map<Text, Nanoseconds>(), ends = List<Elapsed>()
  for done, batch in batches {
    invariant are_ends_of(ends, batches[..done])
    invariant every name: Text { (loads.get(name) else 0) == work_of(name, batches[..done]) }

    edit load = loads.get_or_insert(batch.worker.name, 0)
    load = estimate.add_time(load, estimate.total(batch.tree).cpu_ns)
    ends.push(Elapsed { cpu_ns: load, cores: batch.worker.cores() })
  }

  ends
}

// What's reported of a job that's ready at this time, which is nothing unless it's late.
pub spec fn report_of(job: Job, ready: Elapsed) -> LateJob? {
  due = try job.due
  if ready.cpu_ns <= due * 1_000_000_000 * ready.cores { return none }
  LateJob { name: job.name, due, ready }
}

// Returns the jobs that are late, in order, given when each is ready.
pub fn find_late(requests: [Job], ready: [Elapsed]) -> List<LateJob> {
  proved require ready.size == requests.size
  claim every at, job in requests {
    if report_of(job, ready[at]) is some(report) { result.has(report) }
  }

  claim every report in result {
    any at, job in requests { report_of(job, ready[at]) == report }
  }

  var late = List<LateJob>()
  for at, job in requests {
    if job.due is some(due) and is_late(due, ready[at]) {
      late.push(LateJob { name: job.name, due, ready: ready[at] })
    }
  }

  late
}

// Whether `a` has fewer late jobs than `b`, or as many and none that's later than all of `b`'s.
pub spec fn is_no_worse(a: [LateJob], b: [LateJob]) -> Bool {
  a.size < b.size
    or (a.size == b.size and every x in a {
      any y in b { is_no_later(x, y) }
    })
}

spec fn is_no_later(a: LateJob, b: LateJob) -> Bool {
  is_at_most(excess_ns(a), a.ready.cores, excess_ns(b), b.ready.cores)
}

// Whether `a` has more late jobs than `b`, or as many and a greater worst lateness.
pub fn is_worse(a: [LateJob], b: [LateJob]) -> Bool {
  claim result == not is_no_worse(a, b)
  claim if result { is_no_worse(b, a) }

  lateness_of(b).is_less_than(lateness_of(a))
}

fn lateness_of(late: [LateJob]) -> Lateness {
  claim result.jobs == late.size
  claim every job in late { is_within(job, result.worst) }
  claim if late.is_empty() {
    result.worst.cpu_ns == 0
  } else {
    any job in late {
      result.worst.cpu_ns == excess_ns(job) and result.worst.cores == job.ready.cores
    }
  }

  Lateness.of(late.map(job => lateness.delay(job.due, job.ready) else panic("the job is late")))
}
