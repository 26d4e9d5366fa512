import ./drafts { Draft }
import ./fixtures { Request, jobs_of, manifest_of, workers_of }
import ./plan_model { Model }
import ./scenes { Scene }

type Memory = Int where 1 <= it <= 1500
type FleetSize = Int where 1 <= it <= 4

fn memory_alone(job: Job) -> Int { estimate.total(Tree.of([job])).memory_mib }

test "there's a plan exactly when each job fits on some worker" (
  requests: List<Request>,
  memories: List<Memory>,
) {
  requested = jobs_of(requests.map(request => request.options()))
  workers = workers_of(memories.map(memory => Int(memory)))
  fitting = requested.filter(job => memories.any(memory => memory >= memory_alone(job)))
  if fitting != requested {
    expect Plan(requested, workers) fails division.NoWorkerFits { .. }
  }

  batches = Plan(fitting, workers).batches
  expect batches.sum(batch => batch.tree.outputs.size) == fitting.size
  expect batches.all(batch => workers.has(batch.worker) and not batch.tree.outputs.is_empty())
}

test "two batches only repeat a step if they wouldn't fit together" (
  requests: List<Request>,
  spare: u8,
) {
  requested = jobs_of(requests.map(request => request.options()))
  memory = (requested.map(memory_alone).max() else 1) + spare
  batches = Plan(requested, workers_of([1, memory])).batches
  for at, first in batches {
    for second in batches[..at] {
      joined = Tree.of((first.tree.outputs + second.tree.outputs).map(output => output.job))
      if joined.nodes.size < first.tree.nodes.size + second.tree.nodes.size {
        expect estimate.total(joined).memory_mib > memory
      }
    }
  }
}

test "a timed plan is the first plan, if that has no late job" (scene: Scene) {
  model = scenes.model_of(scene)
  first = model.first_plan()
  if model.score(first).0 == 0 {
    expect model.runs_of(Plan(model.jobs, model.workers, is_timed: true)) == first
  }
}

test "a timed plan is no worse than the first plan, or than placing jobs alone" (scene: Scene) {
  model = scenes.model_of(scene)
  planned = Plan(model.jobs, model.workers, is_timed: true)
  runs = model.runs_of(planned)
  expect model.score(runs) <= model.score(model.first_plan())
  expect model.score(runs) <= model.score(model.placed_alone())

  lateness = model.lateness(runs)
  late = List<Size>.filled_by(model.jobs.size, job => job).filter(job => lateness[job] > 0)
  expect planned.late.map(job => job.name) == late.map(job => "j{job}")
}

test "on one worker, no order of the jobs, each run alone, has fewer late" (seed: u32) {
  var model = scenes.night(seed, 1)

  // Sharing would often make up for a bad order, so this also tries jobs that can't share.
  if each(false, true) {
    for edit job in model.jobs { job.source.name = job.name }
  }

  runs = model.runs_of(Plan(model.jobs, model.workers, is_timed: true))
  expect model.score(runs).0 <= model.fewest_late_in_any_order()
}

test "two timed batches only repeat a step if joining them would do harm" (scene: Scene) {
  model = scenes.model_of(scene)
  runs = model.runs_of(Plan(model.jobs, model.workers, is_timed: true))
  expect runs.all(run => not run.jobs.is_empty()) and model.has_no_harmless_join(runs)
}

test "no batch runs a step just for outputs that another makes as soon" (
  seed: u32,
  fleet_size: FleetSize,
) {
  model = scenes.night(seed, fleet_size)
  runs = model.runs_of(Plan(model.jobs, model.workers, is_timed: each(false, true)))
  expect not model.has_needless_step(runs)
}

test "a crowded night's plan keeps the rules on lateness and on joining" (
  seed: u32,
  fleet_size: FleetSize,
) {
  model = scenes.night(seed, fleet_size, job_count: 16)
  runs = model.runs_of(Plan(model.jobs, model.workers, is_timed: true))
  expect model.score(runs) <= model.score(model.first_plan())
  expect model.score(runs) <= model.score(model.placed_alone())
  expect model.has_no_harmless_join(runs)
}

test "equal jobs never have their output made twice" (seed: u32, fleet_size: FleetSize) {
  model = scenes.night(seed, fleet_size)
  runs = model.runs_of(Plan(model.jobs, model.workers, is_timed: each(false, true)))
  expect not model.has_output_made_twice(runs)
}

test "an output is listed once, even if a later batch needs its steps anyway" {
  requests = jobs_of(["source=a", "source=a,due=1s", "source=a,fps=24"])
  model = Model { jobs: requests, workers: workers_of([100]) }
  runs = model.runs_of(Plan(model.jobs, model.workers, is_timed: true))
  expect runs.map(run => run.jobs) == [[0, 1], [2]]
}

test "a proposal is refused if it loses a job, invents a worker or overloads one" {
  requests = jobs_of(["source=a,h264=1M", "source=a,h264=2M"])
  apart = Draft.each_alone(requests, workers_of([451]), [0, 0]).planned.slots
  expect checked(requests, workers_of([451]), apart) is not none
  expect checked(requests, workers_of([451]), apart[1..]) is none
  expect checked(requests, [], apart) is none

  together = Draft.as_placed(requests, workers_of([451]), [0, 0], [0]).planned.slots
  expect checked(requests, workers_of([452]), together) is not none
  expect checked(requests, workers_of([451]), together) is none
}

test "ten films are on time on one large worker and eight small ones" {
  var lines = "worker large memory=32GiB\n"
  for at in 0..8 { lines.add("worker small{at} memory=4GiB\n") }
  for film in 0..10 {
    lines.add("source s{film} size=4k,fps=24,seconds=7200,due=240h\n")
    for rate in 1..=10 {
      lines.add("job j{film}-{rate} source=s{film},denoise=3,h264={rate}M\n")
    }
  }

  read = manifest_of(lines)
  model = Model { jobs: read.jobs.values(), workers: read.workers.values() }
  expect model.score(model.first_plan()).0 > 0
  expect Plan(model.jobs, model.workers, is_timed: true).late.is_empty()
  expect model.score(model.runs_of(Plan(model.jobs, model.workers, is_timed: true))) == (0, 0)
}

// Each worker comes with a two-hour film in AV1 and 100 five-minute clips in H.264.
fn late_among_films_and_clips(worker_count: Int) -> List<Text> {
  var lines = ""
  for at in 0..worker_count {
    lines.add("worker w{at} memory=8GiB\n")
    lines.add("source film{at} size=1080p,fps=24,seconds=7200\n")
    lines.add("job film{at} source=film{at},av1=3M,due=21h\n")
  }

  for at in 0..100 * worker_count {
    lines.add("source clip{at} size=1080p,fps=24,seconds=300\n")
    lines.add("job clip{at} source=clip{at},h264=3M,due=21h\n")
  }

  read = manifest_of(lines)
  Plan(read.jobs.values(), read.workers.values(), is_timed: true).late.map(job => job.name)
}

test "a film is late, and not the clips that it would hold up" {
  expect late_among_films_and_clips(1) == ["film0"]
}

test "on ten workers, only films are late" {
  expect late_among_films_and_clips(10).count(name => not name.starts_with("film")) == 0
}

test "the searches propose plans that pass the check" (scene: Scene) {
  Model { jobs: requests, workers } = scenes.model_of(scene)
  first = Draft.by_method(requests, workers, each(Method.timed, :alone))
  by_urgency = first.by_urgency()
  cut = filling.fill(by_urgency, workers, each(filling.Loser.all)) else panic("each job fits")
  expect checked(requests, workers, cut) is not none

  refilled =
    with_long_jobs_giving_way(by_urgency, first.workload, workers) else panic("each job fits")
  for planned in [first.planned, refilled] {
    joined = joining.join_and_relist(planned, first.workload)
    expect checked(requests, workers, joined.slots) is not none
  }
}
