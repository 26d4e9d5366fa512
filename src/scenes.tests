// Generates jobs and workers, for the tests that compare timed plans with the slow model.
import random
import ./estimate
import ./fixtures { Request, fleet_of, jobs_of, manifest_of }
import ./plan_model { Model }
import ./tree { Tree }

// Each of these divides the model's `ticks_per_ns`.
type FewCores = Int where 1 <= it <= 4

// A scene multiplies these by up to 20 seconds. Most jobs take minutes, so they're often tight.
type Due = Int where 1 <= it <= 200
type Memory = Int where 1 <= it <= 1500

pub data Scene {
  requests: List<(Request, Due?)>,
  others: List<(Memory, FewCores)>,
  spare: u8,  // what the last worker has beyond the largest job's needs
  seconds_per_due: Int where 1 <= it <= 20,
}

// The model is slow, and short jobs overlap more often, so this uses the start of each list.
pub fn model_of(scene: Scene) -> Model {
  requested = jobs_of(scene.requests.first_items(14).map(((request, due)) => {
    short = Request { ..request, spellings: request.spellings.first_items(3) }
    short.options() + (due.map(count => ",due={count * scene.seconds_per_due}s") else "")
  }))

  least = requested.map(job => estimate.total(Tree.of([job])).memory_mib).max() else 1
  sizes = scene.others.first_items(3).map(((memory, cores)) => (Int(memory), Int(cores)))
  Model { jobs: requested, workers: fleet_of(sizes + [(least + scene.spare, 1)]) }
}

const filters: List<Text> = ["", ",denoise=3", ",denoise=3,scale=720p"]
const endings: List<Text> = ["", ",h264=1M", ",h264=1M", ",h264=2M", ",av1=1M", ",hdr"]

// Few scenes are crowded enough to need much cutting. A night has films of different lengths, many
// equal jobs, and due times that are spread over about as long as its work takes.
pub fn night(seed: u32, worker_count: Int, job_count: Int = 10) -> Model {
  var rng = random.new(seed), lines = ""
  film_count = 1 + rng.below(3)
  for film in 0..film_count {
    lines.add("source s{film} size=1080p,fps=24,seconds={10 << rng.below(5)}\n")
  }

  for job in 0..job_count {
    steps = filters[rng.below(filters.size)] + endings[rng.below(endings.size)]
    lines.add("job j{job} source=s{rng.below(film_count)}{steps}\n")
  }

  var requested = manifest_of(lines).jobs.values()
  work_seconds = Int(estimate.total(Tree.of(requested)).cpu_ns / 1_000_000_000)
  dues = List.filled_by(1 << rng.below(5), _ => 1 + rng.below(1 + work_seconds / worker_count))
  for edit job in requested {
    if rng.below(4) > 0 { job.due = dues[rng.below(dues.size)] }
  }

  // The last worker can hold any one job.
  sizes = List.filled_by(worker_count, at => {
    ((if at == worker_count - 1 { 500 } else { 200 }) + rng.below(1000), 1 + rng.below(2))
  })

  Model { jobs: requested, workers: fleet_of(sizes) }
}
