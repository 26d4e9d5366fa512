// Exact lengths of time. A worker's cores seldom divide its work evenly, so each is a fraction.
import ./due { Due }
import ./estimate { Nanoseconds }
import ./jobs { Cores }

const ns_per_second = 1_000_000_000

// How long it takes this many cores to do this much work.
pub data Elapsed { cpu_ns: Nanoseconds, cores: Cores }

// Below this, work can be multiplied by any number of cores.
const max_safe_ns: i128 = i128.max_value() / 65_536

// This is inline since choosing a worker calls it for every worker of the fleet.
pub inline fn Elapsed.is_less_than(self, other: Elapsed) -> Bool {
  claim result == (@cpu_ns * other.cores < other.cpu_ns * @cores)
  claim never panics

  if @cpu_ns <= max_safe_ns and other.cpu_ns <= max_safe_ns {
    return @cpu_ns * other.cores < other.cpu_ns * @cores
  }

  whole = @cpu_ns / @cores
  other_whole = other.cpu_ns / other.cores
  if whole != other_whole { return whole < other_whole }
  (@cpu_ns % @cores) * other.cores < (other.cpu_ns % other.cores) * @cores
}

pub fn Elapsed.seconds_rounded_up(self) -> i128 {
  // It's never earlier than the true time, and it's less than a second later.
  claim 0 <= result * 1_000_000_000 * @cores - @cpu_ns < 1_000_000_000 * @cores

  if @cpu_ns == 0 { 0 } else { (@cpu_ns - 1) / (ns_per_second * @cores) + 1 }
}

// The work that this many cores can do by a due time.
pub fn work_by(due: Due, cores: Cores) -> Nanoseconds { i128(due) * ns_per_second * cores }
