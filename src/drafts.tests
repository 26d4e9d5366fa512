// Builds the input of a timed plan's searches, for their tests.
import ./division { Division, Method }
import ./filling
import ./jobs { Job, Worker }
import ./schedule { Schedule }
import ./workload { JobPath, Workload }

// Some jobs, the batches that they start in, and those batches on their workers.
pub data Draft { workload: Workload, chosen: Division, planned: Schedule }

// The jobs are divided as one of the planner's methods would.
pub fn Draft.by_method(requests: [Job], workers: [Worker], method: Method) -> Draft {
  workload = Workload.of(requests)
  chosen = division.divide(workload.tree, workers, method)
  Draft { workload, chosen, planned: Schedule.of(chosen, workload, workers) }
}

// The test says which batch each job is in, and which worker runs each batch.
pub fn Draft.as_placed(
  requests: [Job],
  workers: [Worker],
  batches: [Size],
  on_workers: [Size],
) -> Draft {
  workload = Workload.of(requests)
  chosen = Division { batch_of_job: batches, worker_of_batch: on_workers }
  Draft { workload, chosen, planned: Schedule.of(chosen, workload, workers) }
}

// Each job runs alone on the given worker, in the input's order.
pub fn Draft.each_alone(requests: [Job], workers: [Worker], on_workers: [Size]) -> Draft {
  Draft.as_placed(requests, workers, List<Size>.filled_by(requests.size, job => job), on_workers)
}

pub fn Draft.by_urgency(self) -> List<Frozen<JobPath>> { filling.by_urgency(@workload, @chosen) }
