import ./fixtures { Request, jobs_of, workers_of }

type Memory = Int where 1 <= it <= 1500

fn memory_alone(job: Job) -> Int { estimate.total(Tree.of([job])).memory_mib }

test "there's a plan exactly when each job fits on some worker" (
  requests: List<Request>,
  memories: List<Memory>,
) {
  requested = jobs_of(requests.map(request => request.options()))
  workers = workers_of(memories.map(memory => Int(memory)))
  fitting = requested.filter(job => memories.any(memory => memory >= memory_alone(job)))
  if fitting != requested {
    expect Plan(requested, workers) fails division.NoWorkerFits { .. }
  }

  batches = Plan(fitting, workers).batches
  expect batches.sum(batch => batch.tree.outputs.size) == fitting.size
  expect batches.all(batch => workers.has(batch.worker) and not batch.tree.outputs.is_empty())
}

test "two batches only repeat a step if they wouldn't fit together" (
  requests: List<Request>,
  spare: u8,
) {
  requested = jobs_of(requests.map(request => request.options()))
  memory = (requested.map(memory_alone).max() else 1) + spare
  batches = Plan(requested, workers_of([1, memory])).batches
  for at, first in batches {
    for second in batches[..at] {
      joined = Tree.of((first.tree.outputs + second.tree.outputs).map(output => output.job))
      if joined.nodes.size < first.tree.nodes.size + second.tree.nodes.size {
        expect estimate.total(joined).memory_mib > memory
      }
    }
  }
}
