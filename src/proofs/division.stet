part of division

spec fn times_in(group: Group, job: Int) -> Int {
  opaque

  claim result >= 0
  claim (result > 0) == any member in group.jobs { member == job }

  group.jobs.count(member => member == job)
}

spec fn times_grouped(groups: [Group], job: Int) -> Int {
  groups.sum(group => times_in(group, job))
}

spec fn has_job(groups: [Group], job: Int) -> Bool {
  claim result == (times_grouped(groups, job) > 0)

  any group in groups {
    any member in group.jobs { member == job }
  }
}

spec fn is_within(group: Group, job_count: Int) -> Bool {
  every job in group.jobs { job < job_count }
}

// Whether the group's cost covers all of its steps, and fits in `capacity_mib`.
spec fn fits_alone(group: Group, tree: Tree, capacity_mib: Int) -> Bool {
  is_within(group, tree.outputs.size)
    and group.cost.memory_mib > 0
    and memory_for(tree, group.jobs) <= group.cost.memory_mib <= capacity_mib
}

// The node at which some groups meet.
data Fork { tree: Tree, node: Size }

// Whether the group goes through the fork, has a cost that covers its steps below it, and fits in
// `room_mib`.
spec fn fits_below(group: Group, fork: Fork, room_mib: Int) -> Bool {
  needed_mib = memory_for(fork.tree, group.jobs) - memory_to(fork.tree.nodes, fork.node)
  is_within(group, fork.tree.outputs.size)
    and group.cost.memory_mib >= 0
    and is_used_by(fork.tree, group.jobs, fork.node)
    and needed_mib <= group.cost.memory_mib <= room_mib
}

spec fn all_fit_below(groups: [Group], tree: Tree, node: Size, capacity_mib: Int) -> Bool {
  every group in groups {
    fits_below(group, Fork { tree, node }, capacity_mib - memory_to(tree.nodes, node))
  }
}
