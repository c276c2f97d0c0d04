// A slow model that uses the textbook methods, so it can take larger trees than a search can.

import regroup { Operator }
import ./expressions { Expr, finish, latest }

// Returns an operation's operands, or those of its whole chain if it's associative.
pub fn flattened(operator: Operator, operands: [Expr]) -> List<Expr> {
  operands.flat_map(operand => match operand {
    :operation(inner, below) if inner == operator and operator.is_associative =>
      flattened(operator, below)
    else => [operand]
  })
}

// Two expressions have the same text here exactly when the laws can turn one into the other.
pub fn normal_form(expr: Expr) -> Text {
  :operation(operator, operands) = expr else return "{expr}"
  var parts = flattened(operator, operands).map(normal_form)
  if operator.is_commutative { parts.sort() }
  "{operator}({parts.join(", ")})"
}

pub fn best_finish(expr: Expr) -> Int {
  :operation(operator, operands) = expr else return finish(expr)
  times = flattened(operator, operands).map(best_finish)
  if not operator.is_associative { return latest(times) + operator.delay }
  if operator.is_commutative {
    by_huffman(times, operator.delay)
  } else {
    by_splits(times, operator.delay)
  }
}

// Keeps joining the two earliest values.
fn by_huffman(times: [Int], delay: Int) -> Int {
  [_, second, ..] = times.sorted() else return times[0]
  by_huffman(times.sorted()[2..] + [second + delay], delay)
}

// Tries every way to split every run of operands. best[from][to] is for times[from..=to].
pub fn by_splits(times: [Int], delay: Int) -> Int {
  var best = times.map(time => List.filled(times.size, time))
  for from in reverse 0..times.size {
    for to in from + 1..times.size {
      best[from][to] = Int.max_value()
      for cut in from..to {
        best[from][to] = min(best[from][to], max(best[from][cut], best[cut + 1][to]) + delay)
      }
    }
  }

  best[0][times.size - 1]
}
