// A slow model that finds every tree that the declared laws lead to, one use of a law at a time.

import ./expressions { Expr }

// Returns what one use of one declared law can make of an expression.
fn rewrites(expr: Expr) -> List<Expr> {
  var found = List<Expr>()
  :operation(operator, operands) = expr else return found
  for at, operand in operands {
    for rewritten in rewrites(operand) {
      var changed = copy operands
      changed[at] = rewritten
      found.push(:operation(operator, changed))
    }
  }

  [left, right] = operands else return found
  if operator.is_commutative { found.push(:operation(operator, [right, left])) }
  if not operator.is_associative { return found }
  if left is :operation(inner, [a, b]) and inner == operator {
    found.push(:operation(operator, [a, :operation(operator, [b, right])]))
  }

  if right is :operation(inner, [a, b]) and inner == operator {
    found.push(:operation(operator, [:operation(operator, [left, a]), b]))
  }

  found
}

pub fn all_allowed(expr: Expr) -> List<Expr> {
  var seen = Set.of([expr]), pending: List<Expr> = [expr]
  while pending.pop() is some(next) {
    for rewritten in rewrites(next) {
      if seen.has(rewritten) { continue }
      seen.add(rewritten)
      pending.push(rewritten)
    }
  }

  seen.keys()
}
