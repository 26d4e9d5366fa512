import sim
import ./drafts { Draft }
import ./plan_model
import ./scenes { Scene }

test "a join is allowed just if the model finds it harmless" (scene: Scene) {
  model = scenes.model_of(scene)
  var planned = Draft.by_method(model.jobs, model.workers, :alone).planned
  var runs = model.placed_alone()
  for host in 0..runs.size {
    for guest in 0..runs.size {
      if host == guest or not model.repeat_a_step(runs[host], runs[guest]) { continue }
      is_harmless = model.is_harmless(runs, host, guest)
      expect planned.can_join(planned.slots[host], planned.slots[guest]) == is_harmless

      if is_harmless and Sim.below(2) == 0 {
        planned.join(host, guest)
        runs = plan_model.joined(runs, host, guest)
        expect planned.slots[host].bundle.cost == model.cost_of(runs[host].jobs)
      }
    }
  }
}

test "a schedule is as late as the model finds it" (seed: u32) {
  model = scenes.night(seed, each(1, 3))
  Lateness { jobs, worst } = Draft.by_method(model.jobs, model.workers, :timed).planned.lateness()
  worst_ticks = Int(worst.cpu_ns) * plan_model.ticks_per_ns / worst.cores
  expect (jobs, worst_ticks) == model.score(model.first_plan())
}
