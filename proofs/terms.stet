// The lemmas about terms.

part of terms

// A node's term is made of its kind, its operands' terms and its label.
pub proof fn term_of_node(nodes: [Node], id: Int, labels: Labels) {
  require 0 <= id < nodes.size, every operand in nodes[id].operands { operand < id }
  decreases nodes.size

  spec all = terms_of(nodes, labels)

  claim all[id] == labeled(
    Term { kind: nodes[id].kind, operands: pick(all, nodes[id].operands) },
    labels.at(id),
  )

  if id < nodes.size - 1 { term_of_node(nodes[..nodes.size - 1], id, labels) }
}

// Later nodes and their labels make no difference to a term.
pub proof fn terms_stay(earlier: [Node], earlier_labels: Labels, nodes: [Node], labels: Labels) {
  require earlier.is_prefix_of(nodes),
    every id in 0..earlier.size { labels.at(id) == earlier_labels.at(id) }
  decreases nodes.size
  claim terms_of(earlier, earlier_labels).is_prefix_of(terms_of(nodes, labels))

  if nodes.size > earlier.size {
    terms_stay(earlier, earlier_labels, nodes[..nodes.size - 1], labels)
  } else if nodes.size > 0 {
    terms_stay(earlier[..nodes.size - 1], earlier_labels, nodes[..nodes.size - 1], labels)
  }
}

pub spec fn labeled_rewrite(inner: Rewrite, label: Label?) -> Rewrite {
  if label is none { return inner }
  Rewrite {
    before: labeled(inner.before, label),
    after: labeled(inner.after, label),
    of_operands: [inner],
  }
}

pub proof fn labeled_rewrite_is_allowed(inner: Rewrite, label: Label?) {
  require is_allowed(inner), if label is some(own) and own.is_fixed { inner.after == inner.before }
  claim is_allowed(labeled_rewrite(inner, label))
}

// Replacing the last two ids with that of their join leaves the same operands in the same order.
pub proof fn join_keeps_spread(
  before: [Term],
  after: [Term],
  ids: [NodeId],
  new_ids: [NodeId],
  operator: Operator,
) {
  require ids.size >= 2, every id in ids { id < before.size }
  require after
    == before + [Term { kind: :operation(operator), operands: pick(before, ids[ids.size - 2..]) }]
  require new_ids.size == ids.size - 1,
    new_ids[..ids.size - 2] == ids[..ids.size - 2],
    new_ids[ids.size - 2] == before.size
  claim spread_all(pick(after, new_ids), operator) == spread_all(pick(before, ids), operator)

  rest = pick(before, ids[..ids.size - 2])
  joined = after[before.size]
  prove pick(after, new_ids) == rest + [joined]
}

pub proof fn reordering_permutes_spread(
  terms: [Term],
  a: [NodeId],
  b: [NodeId],
  operator: Operator,
) {
  require is_permutation(a, b)
  claim is_permutation(spread_all(pick(terms, a), operator), spread_all(pick(terms, b), operator))

  (left, right) = (spread_all(pick(terms, a), operator), spread_all(pick(terms, b), operator))
  prove every operand in left + right { left.count_of(operand) == right.count_of(operand) } by {
    count_in_spread(pick(terms, a), operator, operand)
  }
}

proof fn count_in_spread(terms: [Term], operator: Operator, operand: Term) {
  claim spread_all(terms, operator).count_of(operand)
    == terms.sum(term => spread(term, operator).count_of(operand))
}

pub proof fn regrouping_keeps_pieces(before: Term, after: Term) {
  require is_regrouping(before, after)
  claim has_same_pieces(before, after)

  prove every rewrite: Rewrite {
    if is_allowed(rewrite) { has_same_pieces(rewrite.before, rewrite.after) }
  } by {
    rewrite_keeps_pieces(rewrite)
  }
}

proof fn rewrite_keeps_pieces(rewrite: Rewrite) {
  require is_allowed(rewrite)
  claim every piece: Term {
    times_used(piece, rewrite.after) == times_used(piece, rewrite.before)
  } by {
    rewrite_keeps_piece(rewrite, piece)
  }
}

proof fn rewrite_keeps_piece(rewrite: Rewrite, piece: Term) {
  require is_allowed(rewrite)
  claim times_used(piece, rewrite.after) == times_used(piece, rewrite.before)

  if rewrite.before.kind is :operation(operator) {
    prove every inner in rewrite.of_operands {
      times_used(piece, inner.after) == times_used(piece, inner.before)
    } by {
      rewrite_keeps_piece(inner, piece)
    }

    middle = Term {
      kind: rewrite.before.kind,
      operands: rewrite.of_operands.map(inner => inner.after),
    }

    prove times_used(piece, middle) == times_used(piece, rewrite.before)
    spread_keeps_piece(middle, operator, piece)
    spread_keeps_piece(rewrite.after, operator, piece)
    permutation_sum(
      spread(rewrite.after, operator),
      spread(middle, operator),
      term => times_used(piece, term),
    )
  }
}

proof fn spread_keeps_piece(term: Term, operator: Operator, piece: Term) {
  claim spread(term, operator).sum(operand => times_used(piece, operand)) == times_used(piece, term)

  prove every operand in term.operands {
    spread(operand, operator).sum(inner => times_used(piece, inner)) == times_used(piece, operand)
  } by {
    spread_keeps_piece(operand, operator, piece)
  }

  sum_over_spread(term.operands, operator, piece)
}

proof fn sum_over_spread(terms: [Term], operator: Operator, piece: Term) {
  claim spread_all(terms, operator).sum(inner => times_used(piece, inner))
    == terms.sum(term => spread(term, operator).sum(inner => times_used(piece, inner)))
}
