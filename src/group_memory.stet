// The memory that some of a tree's jobs need if they run together, and how it adds up. This is only
// for proofs. A job is given by its position among the tree's outputs.
import ./cost_model { memory_to, node_memory, tree_memory }
import ./tree { Node, Tree, depends_on, root_of, steps_to }

part proofs/group_memory

// Each node counts once, however many of the jobs go through it.
pub spec fn memory_for(tree: Tree, jobs: [Int]) -> Int {
  opaque

  range_list(0, tree.nodes.size).sum(node => share_of(tree, jobs, node))
}

spec fn share_of(tree: Tree, jobs: [Int], node: Int) -> Int {
  if is_used_by(tree, jobs, node) { node_memory(tree.nodes, node) } else { 0 }
}

pub spec fn is_used_by(tree: Tree, jobs: [Int], node: Int) -> Bool {
  any job in jobs {
    0 <= job < tree.outputs.size and depends_on(tree.nodes, tree.outputs[job].node, node)
  }
}

// Whether `own` has just these jobs of `whole`.
pub spec fn is_tree_of(own: Tree, whole: Tree, jobs: [Int]) -> Bool {
  own.outputs.size == jobs.size and every at, job in jobs {
    0 <= job < whole.outputs.size and own.outputs[at].job == whole.outputs[job].job
  }
}

// Jobs need no more in a tree of their own, since each of its nodes matches a different one that
// they used in the whole tree.
pub proof fn own_tree_needs_no_more(own: Tree, whole: Tree, jobs: [Int]) {
  require is_tree_of(own, whole, jobs), jobs.all_distinct(job => job)
  claim tree_memory(own.nodes) <= memory_for(whole, jobs)

  matched = range_list(0, own.nodes.size).map(node => counterpart(own, whole, jobs, node))
  shares = range_list(0, whole.nodes.size).map(node => share_of(whole, jobs, node))
  prove every node, other in matched {
    0 <= other < shares.size and node_memory(own.nodes, node) == shares[other]
  } by {
    counterpart_matches(own, whole, jobs, node)
  }

  prove every a in 0..matched.size {
    every b in 0..a { matched[a] != matched[b] }
  } by {
    counterparts_differ(own, whole, jobs, a, b)
  }

  some_are_at_most_all(matched, shares)
  prove tree_memory(own.nodes) == matched.sum(at => shares.get(at) else 0)
}

pub proof fn one_job_needs_its_path(tree: Tree, job: Size) {
  require job < tree.outputs.size
  claim memory_for(tree, [job]) == memory_to(tree.nodes, tree.outputs[job].node)

  path_adds_up(tree, tree.outputs[job].node)
}

pub proof fn fewer_jobs_need_no_more(tree: Tree, fewer: [Int], more: [Int]) {
  require every job in fewer { more.has(job) }
  claim memory_for(tree, fewer) <= memory_for(tree, more)
}

// Two groups that both go through a node only need the path to it once.
pub proof fn joining_saves_the_path(tree: Tree, a: [Int], b: [Int], at: Size) {
  require at < tree.nodes.size, is_used_by(tree, a, at), is_used_by(tree, b, at)
  claim memory_for(tree, a + b) + memory_to(tree.nodes, at)
    <= memory_for(tree, a) + memory_for(tree, b)

  path_adds_up(tree, at)
  prove every node in 0..tree.nodes.size {
    share_of(tree, a + b, node) + share_of_path(tree.nodes, at, node)
      <= share_of(tree, a, node) + share_of(tree, b, node)
  } by {
    earlier_nodes_are_used(tree, a, at, node)
    earlier_nodes_are_used(tree, b, at, node)
  }
}

pub proof fn earlier_nodes_are_used(tree: Tree, jobs: [Int], at: Int, earlier: Int) {
  require is_used_by(tree, jobs, at)
  claim if depends_on(tree.nodes, at, earlier) { is_used_by(tree, jobs, earlier) }

  prove every output in tree.outputs {
    if depends_on(tree.nodes, output.node, at) and depends_on(tree.nodes, at, earlier) {
      depends_on(tree.nodes, output.node, earlier)
    }
  } by {
    paths_join(tree.nodes, output.node, at, earlier)
  }
}

proof fn paths_join(nodes: [Node], last: Int, middle: Int, first: Int) {
  require depends_on(nodes, last, middle), depends_on(nodes, middle, first)
  claim depends_on(nodes, last, first)
}

spec fn share_of_path(nodes: [Node], at: Int, node: Int) -> Int {
  if depends_on(nodes, at, node) { node_memory(nodes, node) } else { 0 }
}

proof fn path_adds_up(tree: Tree, at: Size) {
  require at < tree.nodes.size
  claim memory_to(tree.nodes, at)
    == range_list(0, tree.nodes.size).sum(node => share_of_path(tree.nodes, at, node))
  decreases at

  spec all = range_list(0, tree.nodes.size)
  if tree.nodes[at] is :apply(input, _) {
    path_adds_up(tree, input)
    sum_differs_at(
      all,
      at,
      node => share_of_path(tree.nodes, at, node),
      node => share_of_path(tree.nodes, input, node),
    )
  } else {
    sum_differs_at(all, at, node => share_of_path(tree.nodes, at, node), _ => 0)
  }
}
