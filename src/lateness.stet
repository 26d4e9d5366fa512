// What it means for a job to be late, and for one plan to be later than another.
import ./due { Due }
import ./elapsed { Elapsed }

// Returns how late a job is if it's ready at this time, or none if it's on time.
pub fn delay(due: Due?, ready: Elapsed) -> Elapsed? {
  excess_ns = ready.cpu_ns - elapsed.work_by(try due, ready.cores)
  if excess_ns > 0 { Elapsed { cpu_ns: excess_ns, cores: ready.cores } } else { none }
}

pub fn is_late(due: Due?, ready: Elapsed) -> Bool { delay(due, ready) is not none }

// How many of a plan's jobs are late, and the longest of their delays.
pub data Lateness { jobs: Size, worst: Elapsed }

// Takes the delay of each late job.
pub fn Lateness.of(delays: [Elapsed]) -> Lateness {
  claim result.jobs == delays.size
  claim every each in delays {
    each.cpu_ns * result.worst.cores <= result.worst.cpu_ns * each.cores
  }

  claim result.worst.cpu_ns == 0 or delays.has(result.worst)

  var worst = Elapsed { cpu_ns: 0, cores: 1 }
  for each in delays {
    if worst.is_less_than(each) { worst = each }
  }

  Lateness { jobs: delays.size, worst }
}

// Fewer late jobs are better, however late those are.
pub fn Lateness.is_less_than(self, other: Lateness) -> Bool {
  if @jobs != other.jobs { @jobs < other.jobs } else { @worst.is_less_than(other.worst) }
}
