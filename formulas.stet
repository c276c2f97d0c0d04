// Writes a tree or a block out for people to read.

part proofs/formulas

import ./terms
import ./trees { NodeId, Tree }

// A formula writes everything out as it is. A listing has a flag for each node that has a line of
// its own. It writes those as their ids, as in "%2", and quotes a name that could look like one.
type Style = formula | listing([Bool])

type Piece = node(NodeId) | text(Text)

// Returns the expression under `root`, as in "((a + b) * neg(c))". An operation on two operands is
// written between them, and any other as a call. A fixed group has square brackets.
pub fn write_formula(tree: Tree, root: NodeId) -> Text {
  require root < tree.nodes.size

  write(tree, root, :formula)
}

// Returns a line for each kept operation, as in "%4 = (%2 * c)".
pub fn write_listing(tree: Tree, is_kept: [Bool]) -> Text {
  require is_kept.size == tree.nodes.size

  has_line =
    List.filled_by(is_kept.size, id => is_kept[id] and tree.nodes[id].kind is not :input(_))
  var lines = List<Text>()
  for id in 0..tree.nodes.size {
    if has_line[id] { lines.push("%{id} = {write(tree, id, :listing(has_line))}") }
  }

  lines.join("\n")
}

fn write(tree: Tree, root: NodeId, style: Style) -> Text {
  require root < tree.nodes.size
  claim terminates

  var written = "", pending: List<Piece> = [:node(root)]
  while pending.pop() is some(piece) {
    invariant every later in pending {
      if later is :node(id) { id < tree.nodes.size }
    }

    // A user's project needs a measure that takes no claims, so this is the room left in the text.
    decreases (Size.max_items() - written.size, pending.size)

    spec before = pending + [piece]
    match piece {
      :text(text) => written.add(text)
      :node(id) if id != root and style is :listing(has_line) and has_line.get(id) == true =>
        written.add("%{id}")
      :node(id) => {
        var pieces = start_node(edit written, tree, id, style)
        pieces.reverse()
        pending.append(pieces)
      }
    }

    // Each pass leaves less to write, so the loop would end even with unlimited memory.
    prove nodes_left(tree, pending) < nodes_left(tree, before)
      or (nodes_left(tree, pending) == nodes_left(tree, before) and pending.size < before.size)
  }

  written
}

// Writes a node as far as its first operand, and returns the pieces that are left.
fn start_node(edit written: Text, tree: Tree, id: NodeId, style: Style) -> List<Piece> {
  proved require id < tree.nodes.size
  claim written.size > old written.size or (written.size == old written.size and result.is_empty())
  claim every piece in result {
    if piece is :node(operand) { operand < id }
  }

  claim nodes_left(tree, result) < nodes_left(tree, [:node(id)])

  node = tree.nodes[id]
  proof terms.term_of_node(tree.nodes, id, terms.no_labels())
  match node.kind {
    :input(input) => {
      write_name(edit written, input.name, style)
      []
    }
    :operation(operator) => start_operation(edit written, operator.name, node.operands, "(", ")")
    :fixed(operator) => start_operation(edit written, operator.name, node.operands, "[", "]")
  }
}

// In a listing, a name with a `%` could be taken for an id, and one with a `"` for another name in
// its quotes.
fn write_name(edit written: Text, name: Str, style: Style) {
  claim written.size >= old written.size
  claim if style is :listing(_) { not written.bytes[old written.size..].starts_with("%") }

  if style is :listing(_) and (name.has('%') or name.has('"')) {
    written.push('"')
    written.add(name.replace(`\`, `\\`).replace(`"`, `\"`))
    written.push('"')
  } else {
    written.add(name)
  }
}

fn start_operation(
  edit written: Text,
  name: Str,
  operands: [NodeId],
  open: Str,
  close: Str,
) -> List<Piece> {
  claim written.size >= old written.size + open.size
  claim every piece in result {
    if piece is :node(id) { operands.has(id) }
  }

  claim ids_in(result) == operands

  is_infix = operands.size == 2
  if not is_infix { written.add(name) }
  written.add(open)

  var pieces = List<Piece>()
  for at, operand in operands {
    if at > 0 {
      pieces.push(:text(if is_infix { " {name} " } else { ", " }))
    }

    pieces.push(:node(operand))
  }

  pieces.push(:text(close))
  pieces
}
