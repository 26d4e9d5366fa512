import ./drafts { Draft }
import ./fixtures { jobs_of, workers_of }
import ./plan_model { Model, Run }
import ./scenes { Scene }
import ./schedule { Slot }

fn slots_after_joining(draft: Draft) -> List<Slot> {
  join_and_relist(draft.planned, draft.workload).slots
}

test "joining any plan harms no job, and leaves no harmless join" (scene: Scene, picks: List<u8>) {
  check_joining(scenes.model_of(scene), picks)
}

test "joining a crowded night harms no job, and leaves no needless work" (
  seed: u32,
  picks: [u8; 10],
) {
  check_joining(scenes.night(seed, each(1, 3)), picks)
}

fn check_joining(model: Model, picks: [u8]) {
  // The jobs run alone and in the input's order, so that an urgent one can follow any other.
  var runs = List<Run>()
  for job in 0..model.jobs.size {
    picked = Int(picks.get(job) else 0) % model.workers.size
    fits = model.workers[picked].memory_mib >= model.cost_of([job]).memory_mib
    runs.push(Run { worker: if fits { picked } else { model.workers.size - 1 }, jobs: [job] })
  }

  draft = Draft.each_alone(model.jobs, model.workers, runs.map(run => run.worker))
  after = slots_after_joining(draft)
    .map(slot => Run { worker: slot.worker, jobs: slot.bundle.jobs.keys() })

  expect after.flat_map(run => run.jobs).sorted() == runs.flat_map(run => run.jobs)
  running = after.filter(run => not run.jobs.is_empty())
  expect model.has_no_harmless_join(after)
  expect not model.has_needless_step(running) and not model.has_output_made_twice(running)
  expect running.all(
    run => model.cost_of(run.jobs).memory_mib <= model.workers[run.worker].memory_mib
  )
  lateness = model.lateness(runs)
  for job, ticks in model.lateness(after) { expect ticks <= lateness[job] }
}

// Runs each job alone on its worker, in order, and returns each place's jobs after the joins.
// Decoding takes 9.95 s, H.264 199.07 s and an unknown option 995.33 s.
fn rejoined(placed: [(Size, Text)], memories_mib: [Int]) -> List<List<Size>> {
  requests = jobs_of(placed.map(job => job.1))
  draft = Draft.each_alone(requests, workers_of(memories_mib), placed.map(job => job.0))
  slots_after_joining(draft).map(slot => slot.bundle.jobs.keys())
}

test "a late batch takes in an earlier one on its worker, since that makes it less late" {
  placed: List<(Size, Text)> = [
    (0, "source=a,h264=1M"),
    (0, "source=b,h264=1M,due=419s"),
    (0, "source=a,h264=2M,due=1s"),
  ]
  expect rejoined(placed, [1000]) == [[], [1], [2, 0]]
}

test "a join that was refused is tried again once another has made time for it" {
  placed: List<(Size, Text)> = [
    (0, "source=a,h264=1M"),
    (0, "source=b,h264=1M"),
    (0, "source=a,hdr,due=1424s"),
    (1, "source=a,h264=2M"),
    (2, "source=b,h264=2M"),
  ]
  expect rejoined(placed, [1000, 258, 1000]) == [[0, 3], [], [2], [], [4, 1]]
}

test "joins that could take either place are spread over the workers" {
  placed: List<(Size, Text)> = [
    (0, "source=a,h264=1M"),
    (1, "source=a,h264=2M"),
    (0, "source=b,h264=1M"),
    (1, "source=b,h264=2M"),
  ]
  expect rejoined(placed, [1000, 1000]) == [[0, 1], [], [], [3, 2]]
}

test "a late job isn't relisted where that would stop its whole batch from joining" {
  requests =
    jobs_of(["source=a,h264=1M,due=1h", "source=a,h264=1M,due=1s", "source=a,h264=2M,due=1s"])
  slots = slots_after_joining(Draft.as_placed(requests, workers_of([1000]), [0, 1, 1], [0, 0]))
  expect slots.map(slot => slot.bundle.jobs.keys().sorted()) == [[0, 1, 2], []]
}
