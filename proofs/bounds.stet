// Works out a bound on an expression's finish. No tree beats its bound, and no allowed change moves
// it, so a tree that meets its bound is the earliest.

part of finishes

// The finish of a term if every chain in it had its best shape.
pub spec fn bound(term: Term) -> Int { best_join(term.kind, operand_bounds(term)) }

// The bounds of the operands of the operation or the chain at the top of a term, in their best
// order. An input or a fixed group just has its own finish.
spec fn operand_bounds(term: Term) -> [Int] {
  :operation(operator) = term.kind else return [finish_of(term)]
  bounds = term.operands.flat_map(operand => if is_link(operand, operator) {
    operand_bounds(operand)
  } else {
    [best_join(operand.kind, operand_bounds(operand))]
  })

  in_best_order(bounds, operator)
}

spec fn best_join(kind: Kind, times: [Int]) -> Int {
  :operation(operator) = kind else return latest(times)
  if operator.is_associative {
    soonest(times, operator.delay)
  } else {
    latest(times) + operator.delay
  }
}

// What one operand adds to the `operand_bounds` of an operation.
spec fn bounds_from(operand: Term, operator: Operator) -> [Int] {
  if is_link(operand, operator) { operand_bounds(operand) } else { [bound(operand)] }
}

spec fn bounds_from_all(operands: [Term], operator: Operator) -> [Int] {
  operands.flat_map(operand => bounds_from(operand, operator))
}

proof fn bounds_of_operation(term: Term, operator: Operator) {
  require term.kind == :operation(operator)
  claim operand_bounds(term) == in_best_order(bounds_from_all(term.operands, operator), operator)
}

proof fn bounds_of_plain_operation(term: Term, operator: Operator) {
  require term.kind == :operation(operator), not operator.is_associative
  claim bound(term) == latest(term.operands.map(operand => bound(operand))) + operator.delay

  bounds_of_operation(term, operator)
  bounds = term.operands.map(operand => bound(operand))
  prove bounds_from_all(term.operands, operator) == bounds
  latest_ignores_order(in_best_order(bounds, operator), bounds)
}

proof fn latest_ignores_order(a: [Int], b: [Int]) {
  require is_permutation(a, b)
  claim latest(a) == latest(b)
}

proof fn latest_rises(a: [Int], b: [Int]) {
  require a.size == b.size, every at in 0..a.size { a[at] <= b[at] }
  claim latest(a) <= latest(b)
}

pub proof fn no_term_beats_its_bound(term: Term) {
  require is_binary(term)
  claim bound(term) <= finish_of(term)
  claim if term.kind is :operation(operator) and operator.is_associative {
    operand_bounds(term).size > 0
  }

  if term.kind is :operation(operator) {
    if operator.is_associative {
      (left, right) = (term.operands[0], term.operands[1])
      no_term_beats_its_bound(left)
      no_term_beats_its_bound(right)
      (from_left, from_right) = (bounds_from(left, operator), bounds_from(right, operator))
      prove bounds_from_all(term.operands, operator) == from_left + from_right
      best_order_is_no_later(from_left + from_right, operator)
      groupings.soonest_of_both(from_left, from_right, operator.delay)
    } else {
      prove every operand in term.operands { bound(operand) <= finish_of(operand) } by {
        no_term_beats_its_bound(operand)
      }

      bounds_of_plain_operation(term, operator)
      latest_rises(
        term.operands.map(operand => bound(operand)),
        term.operands.map(operand => finish_of(operand)),
      )
    }
  }
}

// Whether two lists differ by no more than the reordering that an operator allows.
spec fn is_as_good(a: [Int], b: [Int], operator: Operator) -> Bool {
  if operator.is_commutative { is_permutation(a, b) } else { a == b }
}

proof fn same_best_order(a: [Int], b: [Int], operator: Operator) {
  require is_as_good(a, b, operator)
  claim in_best_order(a, operator) == in_best_order(b, operator)

  if operator.is_commutative {
    groupings.only_one_sorted_order(earliest_first(a), earliest_first(b))
  }
}

// A chain's bound depends only on the bounds of its operands, and not on its shape.
proof fn bounds_of_chain(term: Term, operator: Operator) {
  require operator.is_associative

  spec bounds = spread(term, operator).map(operand => bound(operand))

  claim is_as_good(bounds_from(term, operator), bounds, operator)
  claim if is_link(term, operator) { operand_bounds(term) == in_best_order(bounds, operator) }

  if is_link(term, operator) {
    prove every operand in term.operands {
      is_as_good(
        bounds_from(operand, operator),
        spread(operand, operator).map(inner => bound(inner)),
        operator,
      )
    } by {
      bounds_of_chain(operand, operator)
    }

    bounds_of_chains(term.operands, operator)
    bounds_of_operation(term, operator)
    same_best_order(bounds_from_all(term.operands, operator), bounds, operator)
  }
}

proof fn bounds_of_chains(operands: [Term], operator: Operator) {
  require every operand in operands {
    is_as_good(
      bounds_from(operand, operator),
      spread(operand, operator).map(inner => bound(inner)),
      operator,
    )
  }

  decreases operands.size
  claim is_as_good(
    bounds_from_all(operands, operator),
    terms.spread_all(operands, operator).map(inner => bound(inner)),
    operator,
  )

  if operands.size > 0 { bounds_of_chains(operands[..operands.size - 1], operator) }
}

// Whether two terms have the same bound, and would give the same one to any operation on them.
spec fn is_bound_alike(a: Term, b: Term) -> Bool {
  a.kind == b.kind and operand_bounds(a) == operand_bounds(b)
}

proof fn operands_keep_bound(before: Term, after: Term, operator: Operator) {
  require before.kind == :operation(operator), after.kind == before.kind
  require before.operands.size == after.operands.size
  require every at, operand in before.operands { is_bound_alike(operand, after.operands[at]) }
  claim is_bound_alike(before, after)

  bounds_of_operation(before, operator)
  bounds_of_operation(after, operator)
  bounds_from_alike(before.operands, after.operands, operator)
}

proof fn bounds_from_alike(a: [Term], b: [Term], operator: Operator) {
  require a.size == b.size, every at, operand in a { is_bound_alike(operand, b[at]) }
  decreases a.size
  claim bounds_from_all(a, operator) == bounds_from_all(b, operator)

  if a.size > 0 {
    bounds_from_alike(a[..a.size - 1], b[..a.size - 1], operator)
  }
}

proof fn reshaping_keeps_bound(before: Term, after: Term) {
  require is_same_chain(before, after)
  claim is_bound_alike(before, after)

  if before.kind is :operation(operator) {
    bounds_of_chain(before, operator)
    bounds_of_chain(after, operator)
    same_best_order(
      spread(after, operator).map(operand => bound(operand)),
      spread(before, operator).map(operand => bound(operand)),
      operator,
    )
  }
}

proof fn rewrite_keeps_bound(rewrite: Rewrite) {
  require is_allowed(rewrite)
  claim is_bound_alike(rewrite.before, rewrite.after)

  if rewrite.before.kind is :operation(operator) {
    prove every inner in rewrite.of_operands { is_bound_alike(inner.before, inner.after) } by {
      rewrite_keeps_bound(inner)
    }

    middle = Term {
      kind: rewrite.before.kind,
      operands: rewrite.of_operands.map(inner => inner.after),
    }

    operands_keep_bound(rewrite.before, middle, operator)
    if rewrite.after != middle { reshaping_keeps_bound(middle, rewrite.after) }
  }
}

pub proof fn regrouping_keeps_bound(before: Term, after: Term) {
  require is_regrouping(before, after)
  claim bound(after) == bound(before)

  prove every rewrite: Rewrite {
    if is_allowed(rewrite) { bound(rewrite.after) == bound(rewrite.before) }
  } by {
    rewrite_keeps_bound(rewrite)
  }
}

proof fn rotation_keeps_bound(before: Term, after: Term, operator: Operator) {
  require is_link(before, operator), is_rotation(before, after)
  claim is_bound_alike(before, after)

  (inner, c) = (before.operands[0], before.operands[1])
  (a, b) = (inner.operands[0], inner.operands[1])
  spread_of_pair(before, operator)

  // Both groupings are one chain, with the same operands in the same order.
  prove spread(after, operator) == spread(a, operator) + spread(b, operator) + spread(c, operator)
  reshaping_keeps_bound(before, after)
}

proof fn spread_of_pair(term: Term, operator: Operator) {
  require term.kind == :operation(operator), term.operands.size == 2
  claim spread(term, operator)
    == spread(term.operands[0], operator) + spread(term.operands[1], operator)
}

proof fn swap_keeps_bound(before: Term, after: Term, operator: Operator) {
  require before.kind == :operation(operator), after.kind == before.kind, operator.is_commutative
  require is_permutation(after.operands, before.operands)
  claim is_bound_alike(before, after)

  (a, b) = (bounds_from_all(after.operands, operator), bounds_from_all(before.operands, operator))
  prove every time in a + b { a.count_of(time) == b.count_of(time) } by {
    count_in_bounds(after.operands, operator, time)
  }

  bounds_of_operation(before, operator)
  same_best_order(a, b, operator)
}

proof fn count_in_bounds(operands: [Term], operator: Operator, time: Int) {
  claim bounds_from_all(operands, operator).count_of(time)
    == operands.sum(operand => bounds_from(operand, operator).count_of(time))
}

proof fn step_keeps_bound(before: Term, after: Term) {
  require is_one_step(before, after)
  claim is_bound_alike(before, after)

  if before.kind is :operation(operator) {
    if operator.is_commutative and is_permutation(after.operands, before.operands) {
      swap_keeps_bound(before, after, operator)
    } else if operator.is_associative and is_rotation(before, after) {
      rotation_keeps_bound(before, after, operator)
    } else if operator.is_associative and is_rotation(after, before) {
      rotation_keeps_bound(after, before, operator)
    } else {
      prove every at, operand in before.operands {
        is_bound_alike(operand, after.operands[at])
      } by {
        if operand != after.operands[at] { step_keeps_bound(operand, after.operands[at]) }
      }

      operands_keep_bound(before, after, operator)
    }
  }
}

proof fn steps_keep_bound(steps: [Term], first: Term, last: Term) {
  require leads_to(steps, first, last)
  decreases steps.size
  claim bound(last) == bound(first)

  if steps.size > 1 {
    steps_keep_bound(steps[..steps.size - 1], first, steps[steps.size - 2])
    step_keeps_bound(steps[steps.size - 2], last)
  }
}

proof fn laws_keep_bound(before: Term, after: Term) {
  require follows_from(after, before)
  claim bound(after) == bound(before)

  prove every derivation: Derivation {
    if leads_to(derivation.steps, before, after) { bound(after) == bound(before) }
  } by {
    steps_keep_bound(derivation.steps, before, after)
  }
}

// Whether each chain below the top one, and each other operation, finishes at its bound.
pub spec fn has_tight_operands(term: Term) -> Bool {
  :operation(operator) = term.kind else return true
  every operand in term.operands {
    has_tight_operands(operand)
      and (is_link(operand, operator) or finish_of(operand) == bound(operand))
  }
}

pub spec fn is_tight(term: Term) -> Bool {
  finish_of(term) == bound(term) and has_tight_operands(term)
}

pub proof fn pieces_are_tight(term: Term) {
  require term.kind is not :operation(_)
  claim is_tight(term)
}

proof fn tight_in_chain(term: Term, operator: Operator) {
  require operator.is_associative
  claim (every part in spread(term, operator) { is_tight(part) })
    == if is_link(term, operator) { has_tight_operands(term) } else { is_tight(term) }

  if is_link(term, operator) {
    prove every operand in term.operands {
      (every part in spread(operand, operator) { is_tight(part) })
        == if is_link(operand, operator) { has_tight_operands(operand) } else { is_tight(operand) }
    } by {
      tight_in_chain(operand, operator)
    }
  }
}

// The best shape for operands that meet their bounds meets its own.
pub proof fn best_shape_is_tight(before: Term, after: Term) {
  require has_tight_operands(before), is_binary(after), is_best_shape(after, before)
  require after == before or is_same_chain(before, after)
  claim is_tight(after)

  if before.kind is :operation(operator) {
    if operator.is_associative {
      tight_in_chain(before, operator)
      tight_in_chain(after, operator)
      prove chain_times(before, operator) == spread(before, operator).map(part => bound(part))
      bounds_of_chain(before, operator)
      if after != before { reshaping_keeps_bound(before, after) }
      no_term_beats_its_bound(after)
    } else {
      bounds_of_plain_operation(before, operator)
      prove before.operands.map(operand => bound(operand))
        == before.operands.map(operand => finish_of(operand))
    }
  }
}

pub proof fn bound_is_unbeaten(term: Term) {
  claim is_unbeaten(bound(term), term)

  prove every other: Tree {
    if other.nodes.size > 0 and may_become(term, root_term(other.nodes)) {
      bound(term) <= other.nodes[other.nodes.size - 1].ready
    }
  } by {
    ready_is_finish(other, other.nodes.size - 1, terms.no_labels())
    no_term_beats_its_bound(root_term(other.nodes))
    if is_regrouping(term, root_term(other.nodes)) {
      regrouping_keeps_bound(term, root_term(other.nodes))
    } else {
      laws_keep_bound(term, root_term(other.nodes))
    }
  }
}

proof fn tight_operands_are_unbeaten(term: Term) {
  require has_tight_operands(term)
  claim has_unbeaten_operands(term)

  if term.kind is :operation(_) {
    prove every operand in term.operands {
      has_unbeaten_operands(operand) and is_unbeaten(bound(operand), operand)
    } by {
      tight_operands_are_unbeaten(operand)
      bound_is_unbeaten(operand)
    }
  }
}

pub proof fn tight_tree_is_unbeaten(before: Term, tree: Tree) {
  require tree.nodes.size > 0
  require is_regrouping(before, root_term(tree.nodes)), is_tight(root_term(tree.nodes))
  claim is_unbeaten(tree.nodes[tree.nodes.size - 1].ready, before)
  claim has_unbeaten_operands(root_term(tree.nodes))

  ready_is_finish(tree, tree.nodes.size - 1, terms.no_labels())
  regrouping_keeps_bound(before, root_term(tree.nodes))
  bound_is_unbeaten(before)
  tight_operands_are_unbeaten(root_term(tree.nodes))
}

// A label adds no time, and a fixed one leaves nothing to improve.
pub proof fn labeled_is_tight(term: Term, label: Label?) {
  require is_tight(term) or (label is some(own) and own.is_fixed)
  claim is_tight(labeled(term, label))
}

pub proof fn tight_value_is_unbeaten(before: Term, tree: Tree, labels: Labels, id: NodeId) {
  require id < tree.nodes.size
  require is_regrouping(before, tree.terms(labels)[id]), is_tight(tree.terms(labels)[id])
  claim is_unbeaten_in_any_block(tree.nodes[id].ready, before)

  ready_is_finish(tree, id, labels)
  regrouping_keeps_bound(before, tree.terms(labels)[id])
  prove every other: Tree {
    every other_labels: Labels {
      every at, node in other.nodes {
        if may_become(before, other.terms(other_labels)[at]) { bound(before) <= node.ready }
      }
    }
  } by {
    after = other.terms(other_labels)[at]
    no_term_beats_its_bound(after)

    // The bound is the same by either definition of what's allowed.
    if is_regrouping(before, after) {
      regrouping_keeps_bound(before, after)
    } else {
      laws_keep_bound(before, after)
    }
  }
}
