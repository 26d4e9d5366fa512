// The plan that's printed: batches, each of which is a tree of steps for one worker.
import ./cost_model { fits_on_some, path_memory, tree_memory }
import ./division { Division }
import ./estimate
import ./jobs { Job, Worker }
import ./tree { Tree }

// A worker runs its batches one at a time.
pub data Batch { worker: Worker, tree: Tree }

pub type Plan { pub readonly batches: List<Batch> }
  claim every batch in @batches { tree_memory(batch.tree.nodes) <= batch.worker.memory_mib }

pub spec fn times_planned(batches: [Batch], job: Job) -> Int {
  batches.sum(batch => batch.tree.outputs.count(output => output.job == job))
}

pub fn Plan.new(requests: [Job], workers: [Worker]) -> Plan {
  // There's a plan just if each job, by itself, fits on some worker.
  claim succeeds == every job in requests { fits_on_some(workers, job) }

  // A refusal names a job that doesn't fit, and what it needs.
  claim if fails refusal {
    any job in requests { refusal.describes(job) and not fits_on_some(workers, job) }
  }

  // No job is lost, repeated, changed or made up.
  claim if succeeds {
    every job: Job {
      times_planned(result.batches, job) == requests.count(each => each == job)
    }
  }

  batches = build_batches(requests, workers, division.divide(Tree.of(requests), workers))
  if batches.any(batch => estimate.total(batch.tree).memory_mib > batch.worker.memory_mib) {
    panic("a batch is too big for its worker")
  }

  Plan { batches }
}

// Each batch's tree is built from the jobs themselves, so Tree's claims cover what's printed.
fn build_batches(requests: [Job], workers: [Worker], chosen: Division) -> List<Batch> {
  claim every job: Job {
    times_planned(result, job) == requests.count(each => each == job)
  }

  var batches = chosen.worker_of_batch.map(at => Batch { worker: workers[at], tree: Tree() })
  for at, request in requests {
    invariant every job: Job {
      times_planned(batches, job) == requests[..at].count(each => each == job)
    }

    batches[chosen.batch_of_job[at]].tree.add(request)
  }

  batches
}
