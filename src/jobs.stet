// What the planner is given: the films, the jobs that convert them, and the workers.
import ./due { Due }
import ./frame_rate { FrameRate }
import ./numbers { Positive }
import ./steps { FrameSize, Step }

// The limit keeps the estimates' arithmetic in range.
pub type Seconds = Int where 1 <= it <= 1_000_000_000

pub data Source { name: Text, size: FrameSize, rate: FrameRate, seconds: Seconds, due: Due? = none }

// A job's name is also the name of its output. Its presets have been expanded, and `due` is its own
// due time or else its source's.
pub data Job { name: Text, source: Source, steps: List<Step>, due: Due? = none }

pub type Cores = Int where 1 <= it <= 65_536

pub data Worker { name: Text, memory_mib: Positive, stated_cores: Cores? = none }

pub fn Worker.cores(self) -> Cores { @stated_cores else 1 }

pub fn Job.has_unknown_option(self) -> Bool { @steps.any(step => step is :unknown(_, _)) }
