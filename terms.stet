// Says what it means for one expression to be a regrouping of another. All of this is for claims,
// and none of it runs.
//
// A *label* is the proofs' own name for a value. It has nothing to do with a *mark*, which is what
// a user puts on a fixed group, or with a *flag*, which is an item of any list of a Bool for each
// node.

part proofs/terms

import ./trees { Input, Kind, Node, NodeId, Operator }

// An expression with no ids or ready times, so that those of different trees can be compared.
pub spec data Term { kind: Kind, operands: List<Term> }

// Tells one of a block's values from all others, however alike they look, by a number of its own.
pub spec data Label { number: Size, is_fixed: Bool }

// A label, or none, for each of the first nodes. A tree needs no labels.
pub spec data Labels { by_id: List<Label?> }

pub spec fn no_labels() -> Labels { Labels { by_id: [] } }

pub spec fn Labels.at(self, id: Int) -> Label? {
  if 0 <= id < @by_id.size { @by_id[id] } else { none }
}

// A labeled value is wrapped in an operation of its own, as in `%2(a + b)`, which takes no time and
// has no laws. So no chain reaches through it, and only its inside can be regrouped. If the value
// is in a fixed group, the wrapper is fixed too, wherever the value is used.
pub spec fn labeled(term: Term, label: Label?) -> Term {
  some(own) = label else return term
  Term {
    kind: if own.is_fixed { :fixed(wrapper(own)) } else { :operation(wrapper(own)) },
    operands: [term],
  }
}

spec fn wrapper(label: Label) -> Operator { Operator { name: "%{label.number}", delay: 0 } }

// The expression under each node.
pub spec fn terms_of(nodes: [Node], labels: Labels) -> [Term] {
  claim result.size == nodes.size

  last = nodes.last() else return []
  earlier = terms_of(nodes[..nodes.size - 1], labels)
  term = Term { kind: last.kind, operands: pick(earlier, last.operands) }
  earlier + [labeled(term, labels.at(earlier.size))]
}

pub spec fn root_term(nodes: [Node]) -> Term {
  require nodes.size > 0

  terms_of(nodes, no_labels())[nodes.size - 1]
}

// The terms with the given ids. A Tree has no id that's out of range, so that term is arbitrary.
pub spec fn pick(terms: [Term], ids: [NodeId]) -> [Term] {
  ids.map(id => terms.get(id)
    else Term { kind: :input(Input { name: "", arrival: 0 }), operands: [] })
}

// The number of inputs and operations in some terms, which bounds the work of walking them.
pub spec fn total_size(terms: [Term]) -> Int { terms.sum(term => size_of(term)) }

pub spec fn size_of(term: Term) -> Int {
  claim result > 0

  1 + term.operands.sum(operand => size_of(operand))
}

// The operands of the chain at the top of a term, from left to right. If the term isn't an
// operation of this operator, or is fixed, it's the only one.
pub spec fn spread(term: Term, operator: Operator) -> [Term] {
  if term.kind == :operation(operator) {
    term.operands.flat_map(operand => spread(operand, operator))
  } else {
    [term]
  }
}

pub spec fn spread_all(terms: [Term], operator: Operator) -> [Term] {
  terms.flat_map(term => spread(term, operator))
}

// Whether a term would be part of the chain of an operation that has this operator.
pub spec fn is_link(term: Term, operator: Operator) -> Bool {
  operator.is_associative and term.kind == :operation(operator)
}

// Whether two terms are chains of one associative operator with the same operands, which are in
// the same order unless the operator is commutative.
pub spec fn is_same_chain(before: Term, after: Term) -> Bool {
  :operation(operator) = before.kind else return false
  operator.is_associative
    and after.kind == before.kind
    and if operator.is_commutative {
      is_permutation(spread(after, operator), spread(before, operator))
    } else {
      spread(after, operator) == spread(before, operator)
    }
}

// How one term became another: first each of its operands was rewritten, and then the term itself.
pub spec data Rewrite { before: Term, after: Term, of_operands: List<Rewrite> }

// An input or a fixed group can only stay as it is. Any other operation, once its operands have
// been rewritten, may only be replaced by the same chain in another shape.
pub spec fn is_allowed(rewrite: Rewrite) -> Bool {
  if rewrite.before.kind is not :operation(_) { return rewrite.after == rewrite.before }
  middle = Term {
    kind: rewrite.before.kind,
    operands: rewrite.of_operands.map(inner => inner.after),
  }

  rewrite.of_operands.map(inner => inner.before) == rewrite.before.operands
    and (every inner in rewrite.of_operands { is_allowed(inner) })
    and (rewrite.after == middle or is_same_chain(middle, rewrite.after))
}

pub spec fn is_regrouping(before: Term, after: Term) -> Bool {
  any rewrite: Rewrite {
    rewrite.before == before and rewrite.after == after and is_allowed(rewrite)
  }
}

// How many times an input, or a fixed group with all that's in it, is an operand in a term. Those
// that are inside a fixed group count as part of that group.
pub spec fn times_used(piece: Term, term: Term) -> Int {
  if term.kind is :operation(_) {
    term.operands.sum(operand => times_used(piece, operand))
  } else if term == piece {
    1
  } else {
    0
  }
}

// No input or fixed group is lost, repeated, altered or made up.
pub spec fn has_same_pieces(before: Term, after: Term) -> Bool {
  every piece: Term { times_used(piece, after) == times_used(piece, before) }
}
