part of group_memory

// The node on the path to `at` that comes after `depth` steps.
spec fn ancestor(nodes: [Node], at: Int, depth: Int) -> Int {
  decreases max(at, 0)

  if nodes.get(at) is some(:apply(input, _)) and input < at and steps_to(nodes, at).size > depth {
    ancestor(nodes, input, depth)
  } else {
    at
  }
}

proof fn ancestor_is_on_the_path(nodes: [Node], at: Size, depth: Int) {
  require 0 <= depth <= steps_to(nodes, at).size
  claim ancestor(nodes, at, depth) >= 0 and depends_on(nodes, at, ancestor(nodes, at, depth))
  claim steps_to(nodes, ancestor(nodes, at, depth)) == steps_to(nodes, at)[..depth]
  claim root_of(nodes, ancestor(nodes, at, depth)) == root_of(nodes, at)
  decreases at

  if nodes.get(at) is some(:apply(input, _)) and input < at and steps_to(nodes, at).size > depth {
    ancestor_is_on_the_path(nodes, input, depth)
  }
}

spec fn first_user(own: Tree, node: Int) -> Int {
  opaque

  claim if 0 <= node < own.nodes.size {
    0 <= result < own.outputs.size and depends_on(own.nodes, own.outputs[result].node, node)
  }

  own.outputs.find_where(output => depends_on(own.nodes, output.node, node)) else 0
}

// The node of `whole` that does the same work as this one of `own`.
spec fn counterpart(own: Tree, whole: Tree, jobs: [Int], node: Int) -> Int {
  opaque

  job = jobs.get(first_user(own, node)) else return 0
  output = whole.outputs.get(job) else return 0
  ancestor(whole.nodes, output.node, steps_to(own.nodes, node).size)
}

// Whether `other` in `whole` has the same source and steps as `node` in `own`, and is private to
// the same job or to none.
spec fn is_same_work(own: Tree, whole: Tree, jobs: [Int], node: Int, other: Int) -> Bool {
  steps_to(own.nodes, node) == steps_to(whole.nodes, other)
    and root_of(own.nodes, node) is some(:decode(source, only_for))
    and root_of(whole.nodes, other) is some(:decode(other_source, other_only_for))
    and source == other_source
    and if only_for is some(at) {
      at < jobs.size and other_only_for is some(job) and job == jobs[at]
    } else {
      other_only_for is none
    }
}

proof fn counterpart_matches(own: Tree, whole: Tree, jobs: [Int], node: Size) {
  require is_tree_of(own, whole, jobs), node < own.nodes.size

  spec other = counterpart(own, whole, jobs, node)

  claim 0 <= other < whole.nodes.size and is_same_work(own, whole, jobs, node, other)
  claim node_memory(own.nodes, node) == share_of(whole, jobs, other)

  user = first_user(own, node)
  tree.path_goes_through(own.nodes, own.outputs[user].node, node)
  ancestor_is_on_the_path(
    whole.nodes,
    whole.outputs[jobs[user]].node,
    steps_to(own.nodes, node).size,
  )
}

proof fn counterparts_differ(own: Tree, whole: Tree, jobs: [Int], a: Size, b: Size) {
  require is_tree_of(own, whole, jobs), jobs.all_distinct(job => job), b < a < own.nodes.size
  claim counterpart(own, whole, jobs, a) != counterpart(own, whole, jobs, b)

  counterpart_matches(own, whole, jobs, a)
  counterpart_matches(own, whole, jobs, b)
  if counterpart(own, whole, jobs, a) == counterpart(own, whole, jobs, b) {
    tree.nothing_is_repeated(own, a, b)
  }
}

// Some different items of a list add up to no more than all of it, if none is negative.
proof fn some_are_at_most_all(picked: [Int], amounts: [Int]) {
  require picked.all_distinct(at => at), every at in picked { 0 <= at < amounts.size }
  require every amount in amounts { amount >= 0 }
  claim picked.sum(at => amounts.get(at) else 0) <= amounts.sum()
  decreases picked.size

  if picked.last() is some(last) {
    rest = picked[..picked.size - 1]
    others = amounts.with_item_at(last, 0)
    some_are_at_most_all(rest, others)
  }
}
