// Draws a tree, with a line for each step. Only a fork indents, so a long job stays narrow.
import ./tree { Node, Tree }

// A node that's yet to be drawn, with what goes before its own line and before the lines below it.
type Pending { node: Size, lead: Text, indent: Text }

pub fn draw(tree: Tree) -> List<Text> {
  var children = List.filled(tree.nodes.size, List<Size>()), stack = List<Pending>()
  for at, node in tree.nodes {
    match node {
      :decode(_, _) => stack.push(Pending { node: at, lead: "", indent: "" })
      :apply(input, _) => children[input].push(at)
    }
  }

  labels = label_nodes(tree)
  var lines = List<Text>()
  stack.reverse()
  while stack.pop() is some(next) {
    lines.push(next.lead + labels[next.node])
    siblings = children[next.node]
    for position, node in reverse siblings {
      (lead, indent) = branch_marks(position, siblings.size)
      stack.push(Pending { node, lead: next.indent + lead, indent: next.indent + indent })
    }
  }

  lines
}

fn branch_marks(position: Int, count: Int) -> (Str, Str) {
  if count == 1 { return ("", "") }
  if position == count - 1 { ("└─ ", "   ") } else { ("├─ ", "│  ") }
}

// Returns each node's step, followed by the outputs that end there.
fn label_nodes(tree: Tree) -> List<Text> {
  var labels = tree.nodes.map(describe)
  for output in tree.outputs { labels[output.node].add(" => {output.job.name}") }
  labels
}

fn describe(node: Node) -> Text {
  match node {
    :decode(source, _) => "decode {source.name}"
    :apply(_, :unknown(option, _)) => "{option} (unknown option)"
    :apply(_, step) => "{step}"
  }
}
