// The lemmas about when expressions finish.

part of finishes

// Whether every associative operation in a term has two operands, as those in a Tree do.
pub spec fn is_binary(term: Term) -> Bool {
  :operation(operator) = term.kind else return true
  (not operator.is_associative or term.operands.size == 2)
    and every operand in term.operands { is_binary(operand) }
}

// A node's ready time is the finish of its term.
pub proof fn ready_is_finish(tree: Tree, id: Int, labels: Labels) {
  require 0 <= id < tree.nodes.size
  decreases id

  spec all = tree.terms(labels)

  claim finish_of(all[id]) == tree.nodes[id].ready and is_binary(all[id])

  node = tree.nodes[id]
  terms.term_of_node(tree.nodes, id, labels)
  prove every operand in node.operands {
    finish_of(all[operand]) == tree.nodes[operand].ready and is_binary(all[operand])
  } by {
    ready_is_finish(tree, operand, labels)
  }

  term = Term { kind: node.kind, operands: terms.pick(all, node.operands) }
  prove finish_of(term) == node.ready and is_binary(term)
}

pub proof fn all_ready_are_finishes(tree: Tree, ids: [NodeId], labels: Labels) {
  require every id in ids { id < tree.nodes.size }
  claim terms.pick(tree.terms(labels), ids).map(term => finish_of(term)) == tree.ready_at(ids)

  prove every id in ids { finish_of(tree.terms(labels)[id]) == tree.nodes[id].ready } by {
    ready_is_finish(tree, id, labels)
  }
}

pub proof fn best_order_is_no_later(times: [Int], operator: Operator) {
  require times.size > 0
  claim soonest(in_best_order(times, operator), operator.delay) <= soonest(times, operator.delay)

  groupings.sorted_order_is_best(earliest_first(times), times, operator.delay)
}

// A chain as it's written is one of its groupings. If it has no delay, or just two operands, it
// waits only for one of them, as every grouping must.
proof fn chain_as_written(term: Term, operator: Operator) {
  require is_binary(term), operator.is_associative

  spec times = chain_times(term, operator)
  spec is_chain = term.kind == :operation(operator)

  claim if is_chain { times.size >= 2 } else { times == [finish_of(term)] }
  claim soonest(times, operator.delay) <= finish_of(term)
  claim if is_chain and (operator.delay == 0 or times.size == 2) {
    times.has(finish_of(term) - operator.delay)
  }

  if is_chain {
    (left, right) = (term.operands[0], term.operands[1])
    chain_as_written(left, operator)
    chain_as_written(right, operator)
    finish_of_pair(term, operator)
    prove spread(term, operator) == spread(left, operator) + spread(right, operator)
    prove times == chain_times(left, operator) + chain_times(right, operator)
    groupings.soonest_of_both(
      chain_times(left, operator),
      chain_times(right, operator),
      operator.delay,
    )
  }
}

proof fn finish_of_pair(term: Term, operator: Operator) {
  require term.kind == :operation(operator), term.operands.size == 2
  claim finish_of(term)
    == max(finish_of(term.operands[0]), finish_of(term.operands[1])) + operator.delay
}

// The best shape of a chain is no later than the one it has, and sometimes they all tie.
pub proof fn best_shape_is_no_later(term: Term, operator: Operator) {
  require is_binary(term), operator.is_associative, term.kind == :operation(operator)

  spec times = in_best_order(chain_times(term, operator), operator)

  claim times.size >= 2 and soonest(times, operator.delay) <= finish_of(term)
  claim if operator.delay == 0 or times.size == 2 { is_best_shape(term, term) }

  chain_as_written(term, operator)
  best_order_is_no_later(chain_times(term, operator), operator)
  if times.find(finish_of(term) - operator.delay) is some(at) {
    groupings.waits_for_operand(times, at, operator.delay)
  }
}
