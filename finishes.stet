// Says when an expression finishes, and how soon it could. All of this is for claims, and none of
// it runs.

part proofs/finishes, proofs/bounds

import ./groupings { earliest_first, soonest }
import ./laws { Derivation, follows_from, is_one_step, is_rotation, leads_to }
import ./terms {
  Label, Labels, Rewrite, Term, is_allowed, is_link, is_regrouping, is_same_chain, labeled,
  root_term, spread,
}
import ./trees { Kind, NodeId, Operator, Tree }

// When an expression is ready, as it's written.
pub spec fn finish_of(term: Term) -> Int {
  match term.kind {
    :input(input) => input.arrival
    :operation(operator) | :fixed(operator) =>
      latest(term.operands.map(operand => finish_of(operand))) + operator.delay
  }
}

spec fn latest(times: [Int]) -> Int {
  claim every time in times { time <= result }
  claim times.size == 0 or times.has(result)

  last = times.last() else return 0
  if times.size == 1 { last } else { max(latest(times[..times.size - 1]), last) }
}

// When each operand of the chain at the top of a term is ready, from left to right.
pub spec fn chain_times(term: Term, operator: Operator) -> [Int] {
  spread(term, operator).map(operand => finish_of(operand))
}

// The times of an operator's operands, sorted if it allows that.
pub spec fn in_best_order(times: [Int], operator: Operator) -> [Int] {
  if operator.is_commutative { earliest_first(times) } else { times }
}

// Whether no other shape of the chain at the top of `before` would finish sooner than `after`.
pub spec fn is_best_shape(after: Term, before: Term) -> Bool {
  :operation(operator) = before.kind else return true
  if not operator.is_associative { return true }
  finish_of(after)
    <= soonest(in_best_order(chain_times(before, operator), operator), operator.delay)
}

// Either definition of what's allowed will do, so that a gap in one of them can't hide a tree.
spec fn may_become(before: Term, after: Term) -> Bool {
  is_regrouping(before, after) or follows_from(after, before)
}

// Whether no tree that `term` is allowed to become is ready before `finish`.
pub spec fn is_unbeaten(finish: Int, term: Term) -> Bool {
  every other: Tree {
    if other.nodes.size > 0 and may_become(term, root_term(other.nodes)) {
      finish <= other.nodes[other.nodes.size - 1].ready
    }
  }
}

// Whether that's true of each chain's own result too, wherever it is outside the fixed groups.
pub spec fn has_unbeaten_operands(term: Term) -> Bool {
  :operation(operator) = term.kind else return true
  every operand in term.operands {
    has_unbeaten_operands(operand)
      and (is_link(operand, operator) or is_unbeaten(finish_of(operand), operand))
  }
}

// Whether no node of any block, with any labels, is ready before `finish` if `term` may become it.
pub spec fn is_unbeaten_in_any_block(finish: Int, term: Term) -> Bool {
  every other: Tree {
    every labels: Labels {
      every id, node in other.nodes {
        if may_become(term, other.terms(labels)[id]) { finish <= node.ready }
      }
    }
  }
}
