// The lemmas about terms.

part of terms

// A node's term is made of its kind and its operands' terms.
pub proof fn term_of_node(nodes: [Node], id: Int) {
  require 0 <= id < nodes.size, every operand in nodes[id].operands { operand < id }
  decreases nodes.size
  claim terms_of(nodes)[id].kind == nodes[id].kind
  claim terms_of(nodes)[id].operands == pick(terms_of(nodes), nodes[id].operands)

  if id < nodes.size - 1 { term_of_node(nodes[..nodes.size - 1], id) }
}

// Replacing the last two ids with that of their join leaves the same operands in the same order.
pub proof fn join_keeps_spread(
  before: [Term],
  after: [Term],
  ids: [NodeId],
  new_ids: [NodeId],
  operator: Operator,
) {
  require ids.size >= 2, every id in ids { id < before.size }
  require after
    == before + [Term { kind: :operation(operator), operands: pick(before, ids[ids.size - 2..]) }]
  require new_ids.size == ids.size - 1,
    new_ids[..ids.size - 2] == ids[..ids.size - 2],
    new_ids[ids.size - 2] == before.size
  claim spread_all(pick(after, new_ids), operator) == spread_all(pick(before, ids), operator)

  rest = pick(before, ids[..ids.size - 2])
  pair = pick(before, ids[ids.size - 2..])
  joined = after[before.size]
  prove pick(before, ids) == rest + pair
  prove pick(after, new_ids) == rest + [joined]
  prove spread(joined, operator) == spread_all(pair, operator)
}

pub proof fn reordering_permutes_spread(
  terms: [Term],
  a: [NodeId],
  b: [NodeId],
  operator: Operator,
) {
  require is_permutation(a, b)
  claim is_permutation(spread_all(pick(terms, a), operator), spread_all(pick(terms, b), operator))

  prove is_permutation(pick(terms, a), pick(terms, b))

  (left, right) = (spread_all(pick(terms, a), operator), spread_all(pick(terms, b), operator))
  prove every operand in left + right { left.count_of(operand) == right.count_of(operand) } by {
    count_in_spread(pick(terms, a), operator, operand)
    count_in_spread(pick(terms, b), operator, operand)
    permutation_sum(
      pick(terms, a),
      pick(terms, b),
      term => spread(term, operator).count_of(operand),
    )
  }
}

proof fn count_in_spread(terms: [Term], operator: Operator, operand: Term) {
  claim spread_all(terms, operator).count_of(operand)
    == terms.sum(term => spread(term, operator).count_of(operand))
}
