// Writes a tree out for people to read.

part proofs/formulas

import ./terms
import ./trees { NodeId, Tree }

type Piece = node(NodeId) | text(Text)

// Returns the expression under `root`, as in "((a + b) * neg(c))". An operation on two operands is
// written between them, and any other as a call. A fixed group has square brackets.
pub fn write(tree: Tree, root: NodeId) -> Text {
  require root < tree.nodes.size

  var written = "", pending: List<Piece> = [:node(root)]
  while pending.pop() is some(piece) {
    invariant every later in pending {
      if later is :node(id) { id < tree.nodes.size }
    }

    decreases (nodes_left(tree, pending), pending.size)

    match piece {
      :text(text) => written.add(text)
      :node(id) => pending.append(pieces_of(tree, id).reversed())
    }
  }

  written
}

fn pieces_of(tree: Tree, id: NodeId) -> List<Piece> {
  proved require id < tree.nodes.size
  claim every piece in result {
    if piece is :node(operand) { operand < id }
  }

  claim nodes_left(tree, result) < nodes_left(tree, [:node(id)])

  node = tree.nodes[id]
  proof terms.term_of_node(tree.nodes, id)
  match node.kind {
    :input(input) => [:text(input.name)]
    :operation(operator) => operation_pieces(operator.name, node.operands, "(", ")")
    :fixed(operator) => operation_pieces(operator.name, node.operands, "[", "]")
  }
}

fn operation_pieces(name: Str, operands: [NodeId], open: Str, close: Str) -> List<Piece> {
  claim every piece in result {
    if piece is :node(id) { operands.has(id) }
  }

  claim ids_in(result) == operands

  is_infix = operands.size == 2
  var pieces: List<Piece> = [:text(if is_infix { "{open}" } else { "{name}{open}" })]
  for at, operand in operands {
    if at > 0 {
      pieces.push(:text(if is_infix { " {name} " } else { ", " }))
    }

    pieces.push(:node(operand))
  }

  pieces.push(:text(close))
  pieces
}
