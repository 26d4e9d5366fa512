import ./scenes

type Job = Int where 0 <= it < 10

test "a bundle has the cost and the due time of the jobs that are left in it" (
  seed: u32,
  changes: List<Job>,
) {
  model = scenes.night(seed, 1)
  own = of_each_job(Tree.of(model.jobs))
  var batch = Bundle.empty(), members = List<Size>()
  for job in changes {
    if members.has(job) {
      batch.release(own[job])
      members.retain(member => member != job)
    } else {
      var joined = copy own[job]
      joined.absorb(batch)
      batch = joined
      members.push(job)
    }

    expect batch.jobs.keys().sorted() == members.sorted()
    expect batch.cost == model.cost_of(members)
    expect batch.due == members.filter_map(member => model.jobs[member].due).min()
  }
}
