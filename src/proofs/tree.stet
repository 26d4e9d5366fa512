part of tree

proof fn new_nodes_keep_steps(after: [Node], before: [Node], at: Int) {
  about extends(after, before), steps_to(before, at)

  require extends(after, before), 0 <= at < before.size

  claim steps_to(after, at) == steps_to(before, at)

  decreases at

  if before[at] is :apply(input, _) and input < at { new_nodes_keep_steps(after, before, input) }
}

proof fn new_nodes_keep_roots(after: [Node], before: [Node], at: Int) {
  about extends(after, before), root_of(before, at)

  require extends(after, before), 0 <= at < before.size

  claim root_of(after, at) == root_of(before, at)

  decreases at

  if before[at] is :apply(input, _) and input < at { new_nodes_keep_roots(after, before, input) }
}

proof fn new_nodes_keep_paths(after: [Node], before: [Node], at: Int, node: Int) {
  about extends(after, before), depends_on(before, at, node)

  require extends(after, before), 0 <= at < before.size

  claim depends_on(after, at, node) == depends_on(before, at, node)

  decreases at

  if before[at] is :apply(input, _) and input < at {
    new_nodes_keep_paths(after, before, input, node)
  }
}

pub proof fn path_goes_through(nodes: [Node], at: Size, node: Size) {
  require depends_on(nodes, at, node)
  claim root_of(nodes, at) == root_of(nodes, node)
  claim extends(steps_to(nodes, at), steps_to(nodes, node))
  decreases at

  if at != node and nodes[at] is :apply(input, _) { path_goes_through(nodes, input, node) }
}
