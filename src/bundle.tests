import ./scenes
import ./workload { Workload }

type Job = Int where 0 <= it < 10

test "a bundle has the cost and the due time of the jobs that are left in it" (
  seed: u32,
  changes: List<Job>,
) {
  model = scenes.night(seed, 1)
  paths = Workload.of(model.jobs).paths
  var batch = Bundle.empty(), members = List<Size>()
  for job in changes {
    if members.has(job) {
      batch.release(job)
      members.retain(member => member != job)
    } else {
      var joined = Bundle.empty()
      joined.add(paths[job])
      joined.absorb(batch)
      batch = joined
      members.push(job)
    }

    expect batch.jobs.keys().sorted() == members.sorted()
    expect batch.cost == model.cost_of(members)
    expect batch.due == members.filter_map(member => model.jobs[member].due).min()
  }
}
