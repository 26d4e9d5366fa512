import ./plan_model { Model, Run, Scene }

test "joining any plan harms no job, and leaves no harmless join" (scene: Scene, picks: List<u8>) {
  model = Model.of(scene)
  whole = Tree.of(model.jobs)

  // The jobs run alone and in the input's order, so that an urgent one can follow any other.
  var runs = List<Run>()
  for job in 0..model.jobs.size {
    picked = Int(picks.get(job) else 0) % model.workers.size
    fits = model.workers[picked].memory_mib >= model.cost_of([job]).memory_mib
    runs.push(Run { worker: if fits { picked } else { model.workers.size - 1 }, jobs: [job] })
  }

  chosen = Division {
    batch_of_job: List<Size>.filled_by(runs.size, job => job),
    worker_of_batch: runs.map(run => run.worker),
  }

  after = join_harmless(chosen, whole, model.workers)
    .map(slot => Run { worker: slot.worker, jobs: slot.bundle.jobs })

  expect after.flat_map(run => run.jobs).sorted() == chosen.batch_of_job
  expect model.has_no_harmless_join(after)
  lateness = model.lateness(runs)
  for job, ticks in model.lateness(after) { expect ticks <= lateness[job] }
}
