// A batch in the form that the timed searches use, which is quick to add a job to or take one from.
import ./due { Due }
import ./estimate { Cost }
import ./workload { JobPath }

// Jobs and steps are numbered as in a JobPath.
pub type Bundle {
  pub readonly jobs: Map<Size, Frozen<JobPath>> = Map(),
  pub readonly steps: Map<Size, Cost> = Map(),
  pub readonly cost: Cost = Cost {},
  pub readonly root: Size = 0,    // two bundles repeat a step just if they have the same root
  pub readonly due: Due? = none,  // the earliest of its jobs' due times

  // How many jobs need each step, besides the first. Many steps have no more, and so no entry.
  extra_users: Map<Size, Size> = Map(),
}
  claim @cost.cpu_ns == @steps.values().sum(cost => cost.cpu_ns)
  claim @cost.memory_mib == @steps.values().sum(cost => cost.memory_mib)
  claim every node: Size {
    are_counted(@steps, @extra_users, node, users_among(@jobs, node))
  }

// Whether a step is kept just if it has any users, and the rest of them are counted.
spec fn are_counted(
  steps: Map<Size, Cost>,
  extra_users: Map<Size, Size>,
  node: Size,
  users: Int,
) -> Bool {
  steps.has(node) == (users > 0) and (extra_users.get(node) else 0) == max(users - 1, 0)
}

spec fn users_among(jobs: Map<Size, Frozen<JobPath>>, node: Size) -> Int {
  jobs.values().count(path => path.steps.has(node))
}

pub fn Bundle.empty() -> Bundle { Bundle {} }

// The cost of those of these steps that the bundle doesn't have.
pub fn Bundle.extra_for(self, steps: Map<Size, Cost>) -> Cost {
  var extra = Cost {}
  for node, cost in steps {
    if not @steps.has(node) { extra = extra.plus(cost) }
  }

  extra
}

// Adds a job, unless it's already here.
pub fn Bundle.add(edit self, path: Frozen<JobPath>) {
  claim never panics except [Cost.plus]

  if @jobs.has(path.job) { return }

  @jobs[path.job] = path
  @root = path.root
  if path.due is some(due) { @due = min(@due else due, due) }
  for node, cost in path.steps {
    invariant every other: Size {
      uncounted = if _rest.has(other) { 1 } else { 0 }
      are_counted(@steps, @extra_users, other, users_among(@jobs, other) - uncounted)
    }

    if @steps.has(node) {
      @extra_users.get_or_insert(node, 0) += 1
    } else {
      @cost = @cost.plus(cost)
      @steps[node] = cost
    }
  }
}

// This goes through the smaller one's jobs, so a large batch is quick to join again and again.
pub fn Bundle.absorb(edit self, take other: Bundle) {
  if other.jobs.size > @jobs.size { swap(edit self, edit other) }
  for _, path in other.jobs { @add(path) }
}

// Takes out a job, if it's here, and the steps that no other job needs.
pub fn Bundle.release(edit self, job: Size) {
  claim never panics

  path = @jobs.swap_remove(job) else return
  for node, _ in path.steps {
    invariant every other: Size {
      leaving = if _rest.has(other) { 1 } else { 0 }
      are_counted(@steps, @extra_users, other, users_among(@jobs, other) + leaving)
    }

    if @extra_users.get(node) is some(count) and count > 0 {
      @extra_users[node] = count - 1
    } else if @steps.swap_remove(node) is some(freed) {
      @cost = Cost {
        memory_mib: @cost.memory_mib - freed.memory_mib,
        cpu_ns: @cost.cpu_ns - freed.cpu_ns,
      }
    }
  }

  // This is only slow if the most urgent job leaves.
  if path.due == @due and not @jobs.any((_, other) => other.due == path.due) {
    @due = @jobs.filter_map((_, other) => other.due).min()
  }
}
