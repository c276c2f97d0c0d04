// Writes a tree or a block out for people to read.

part proofs/formulas

import ./terms
import ./trees { NodeId, Tree }

type Piece = node(NodeId) | text(Text)

// Returns a line for each kept operation, in which the other kept operations go by their ids, and
// no input can be taken for one of those.
pub fn write_block(tree: Tree, is_kept: [Bool]) -> Text {
  require is_kept.size == tree.nodes.size

  has_line =
    List.filled_by(is_kept.size, id => is_kept[id] and tree.nodes[id].kind is not :input(_))
  var lines = List<Text>()
  for id in 0..tree.nodes.size {
    if has_line[id] {
      lines.push("%{id} = {write(tree, id, has_line, quotes_names: true)}")
    }
  }

  lines.join("\n")
}

// Returns the expression under `root`, as in "((a + b) * neg(c))". An operation on two operands is
// written between them, and any other as a call. A fixed group has square brackets. A node
// below the root that has a line of its own is written as its id, as in "%2".
pub fn write(tree: Tree, root: NodeId, has_line: [Bool] = [], quotes_names: Bool = false) -> Text {
  require root < tree.nodes.size
  claim terminates

  var written = "", pending: List<Piece> = [:node(root)]
  while pending.pop() is some(piece) {
    invariant every later in pending {
      if later is :node(id) { id < tree.nodes.size }
    }

    // A user's project needs a measure that takes no claims, so this is the room left in the text.
    decreases (Size.max_items() - written.size, pending.size)

    spec before = pending + [piece]
    match piece {
      :text(text) => written.add(text)
      :node(id) if id != root and has_line.get(id) == true => written.add("%{id}")
      :node(id) if quotes_names and tree.nodes[id].kind is :input(input) =>
        write_listed_name(edit written, input.name)
      :node(id) => pending.append(start_node(edit written, tree, id).reversed())
    }

    // Each pass leaves less to write, so the loop would end even with unlimited memory.
    prove nodes_left(tree, pending) < nodes_left(tree, before)
      or (nodes_left(tree, pending) == nodes_left(tree, before) and pending.size < before.size)
  }

  written
}

// A name with a `%` could be taken for an id, and one with a `"` for another name in its quotes.
fn write_listed_name(edit written: Text, name: Str) {
  claim written.size >= old written.size
  claim not written.bytes[old written.size..].starts_with("%")

  if name.has('%') or name.has('"') {
    written.push('"')
    written.add(name.replace(`\`, `\\`).replace(`"`, `\"`))
    written.push('"')
  } else {
    written.add(name)
  }
}

// Writes a node as far as its first operand, and returns the pieces that are left.
fn start_node(edit written: Text, tree: Tree, id: NodeId) -> List<Piece> {
  proved require id < tree.nodes.size
  claim written.size > old written.size or (written.size == old written.size and result.is_empty())
  claim every piece in result {
    if piece is :node(operand) { operand < id }
  }

  claim nodes_left(tree, result) < nodes_left(tree, [:node(id)])

  node = tree.nodes[id]
  proof terms.term_of_node(tree.nodes, id, terms.no_labels())
  match node.kind {
    :input(input) => {
      written.add(input.name)
      []
    }
    :operation(operator) => start_operation(edit written, operator.name, node.operands, "(", ")")
    :fixed(operator) => start_operation(edit written, operator.name, node.operands, "[", "]")
  }
}

fn start_operation(
  edit written: Text,
  name: Str,
  operands: [NodeId],
  open: Str,
  close: Str,
) -> List<Piece> {
  claim written.size >= old written.size + open.size
  claim every piece in result {
    if piece is :node(id) { operands.has(id) }
  }

  claim ids_in(result) == operands

  is_infix = operands.size == 2
  if not is_infix { written.add(name) }
  written.add(open)

  var pieces = List<Piece>()
  for at, operand in operands {
    if at > 0 {
      pieces.push(:text(if is_infix { " {name} " } else { ", " }))
    }

    pieces.push(:node(operand))
  }

  pieces.push(:text(close))
  pieces
}
