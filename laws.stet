// Says what the declared laws let an expression become, one use of a law at a time. This knows
// nothing of chains, so it doesn't share any mistake in how those are defined. None of it runs.

import ./terms { Term }
import ./trees { Kind, Operator }

pub spec data Derivation { steps: List<Term> }

pub spec fn follows_from(after: Term, before: Term) -> Bool {
  any derivation: Derivation { leads_to(derivation.steps, before, after) }
}

pub spec fn leads_to(steps: [Term], first: Term, last: Term) -> Bool {
  steps.first() == first
    and steps.last() == last
    and every at in 1..steps.size { is_one_step(steps[at - 1], steps[at]) }
}

// Whether one use of one law, anywhere outside a fixed group, turns one term into the other.
pub spec fn is_one_step(before: Term, after: Term) -> Bool {
  :operation(operator) = before.kind else return false
  if after.kind != before.kind or after.operands.size != before.operands.size { return false }
  (operator.is_commutative and is_permutation(after.operands, before.operands))
    or (operator.is_associative and (is_rotation(before, after) or is_rotation(after, before)))
    or any at in 0..before.operands.size {
      is_one_step(before.operands[at], after.operands[at])
        and after.operands == before.operands.with_item_at(at, after.operands[at])
    }
}

// Whether these are (a + b) + c and a + (b + c), for one operator.
pub spec fn is_rotation(left_first: Term, right_first: Term) -> Bool {
  kind = left_first.kind
  [inner, c] = left_first.operands else return false
  [a, b] = inner.operands else return false
  inner.kind == kind
    and right_first == Term { kind, operands: [a, Term { kind, operands: [b, c] }] }
}

// The definitions above do allow what the two laws say, which a claim about all that they allow
// wouldn't show.
pub proof fn laws_can_be_used(operator: Operator, a: Term, b: Term, c: Term) {
  spec kind = Kind.operation(operator)
  spec ab = Term { kind, operands: [a, b] }
  spec ba = Term { kind, operands: [b, a] }
  spec ab_c = Term { kind, operands: [ab, c] }
  spec ba_c = Term { kind, operands: [ba, c] }
  spec b_ac = Term { kind, operands: [b, Term { kind, operands: [a, c] }] }

  claim if operator.is_commutative and operator.is_associative { follows_from(b_ac, ab_c) } by {
    prove leads_to(Derivation { steps: [ab_c, ba_c, b_ac] }.steps, ab_c, b_ac)
  }
}
