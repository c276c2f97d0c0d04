// The measure that shows that writing a formula comes to an end.

part of formulas

spec fn ids_in(pieces: [Piece]) -> [NodeId] {
  pieces.flat_map(piece => if piece is :node(id) { [id] } else { [] })
}

// How many inputs and operations are still to be written for these pieces.
spec fn nodes_left(tree: Tree, pieces: [Piece]) -> Int {
  claim result >= 0

  pieces.sum(piece => if piece is :node(id) { size_at(tree, id) } else { 0 })
}

spec fn size_at(tree: Tree, id: NodeId) -> Int {
  claim result >= 0

  if tree.terms(terms.no_labels()).get(id) is some(term) { terms.size_of(term) } else { 0 }
}

proof fn nodes_left_by_id(tree: Tree, pieces: [Piece]) {
  about nodes_left(tree, pieces), ids_in(pieces)

  decreases pieces.size

  claim nodes_left(tree, pieces) == ids_in(pieces).sum(id => size_at(tree, id))

  if pieces.size > 0 { nodes_left_by_id(tree, pieces[..pieces.size - 1]) }
}
