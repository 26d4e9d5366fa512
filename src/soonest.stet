// The rule by which a timed plan chooses a worker for a new batch.
import ./elapsed { Elapsed }
import ./estimate { Cost, Nanoseconds }
import ./jobs { Worker }

// Returns the worker that can hold a batch and would end it soonest, after the work in `loads`,
// and that end. A tie goes to less memory, and then to the earlier worker.
pub fn choose_worker(workers: [Worker], loads: [Nanoseconds], cost: Cost) -> (Size, Elapsed)? {
  proved require loads.size == workers.size
  claim (result is none) == every worker in workers { worker.memory_mib < cost.memory_mib }
  claim if result is some((at, _)) {
    at < workers.size and cost.memory_mib <= workers[at].memory_mib
  }

  var best: (Size, Elapsed)? = none
  for at, worker in workers {
    if worker.memory_mib < cost.memory_mib { continue }
    end = Elapsed { cpu_ns: estimate.add_time(loads[at], cost.cpu_ns), cores: worker.cores() }
    if best is some((chosen, best_end)) {
      if best_end.is_less_than(end) { continue }
      is_tie = not end.is_less_than(best_end)
      if is_tie and workers[chosen].memory_mib <= worker.memory_mib { continue }
    }

    best = (at, end)
  }

  best
}
