// Reads listings back, to check that each operand can be told from any other, whatever the inputs
// are called.

import random
import regroup { NodeId, Operator, Tree }
import ./blocks { plus }

type Operand = input(Text) | operation(Int)

fn read_operand(word: Str) -> Operand {
  if word.strip_prefix("%") is some(digits) {
    return :operation(digits.to_int() else panic("{word} isn't an id"))
  }

  quoted = word.strip_prefix("\"") else return :input(word)
  var name = "", is_escaped = false, is_closed = false
  for char in quoted.chars {
    expect not is_closed
    match char {
      '\\' if not is_escaped => {}
      '"' if not is_escaped => is_closed = true
      else => name.push_char(char)
    }

    is_escaped = char == '\\' and not is_escaped
  }

  expect is_closed
  :input(name)
}

// These are often ids, or ids in quotes.
fn random_name(edit rng: random.Rng) -> Text {
  pieces = ["%", "%4", "%5", "4", "\"", "\\", "a", "é"]
  List.filled_by(1 + rng.below(4), _ => pieces[rng.below(pieces.size)]).join("")
}

test "each operand in a listing reads back as the operation or the name that it is" (seed: Int) {
  var rng = random.new(seed), tree = Tree()
  for _ in 0..4 { _ = tree.input(random_name(edit rng)) }
  for id in 4..10 { _ = tree.apply(plus, [rng.below(id), rng.below(id)]) }

  // Every node is a result, so each operation has a line, as in "%5 = (%4 + a)".
  lines = regroup.listing(tree, List.filled_by(10, id => NodeId(id))).lines()
  expect lines.size == 6
  for at, line in lines {
    [id, "=", left, "+", right] = line.words().list() else panic("can't read {line}")
    expect read_operand(id) == :operation(4 + at)
    operands = tree.nodes[4 + at].operands.map(operand => match tree.nodes[operand].kind {
      :input(input) => Operand.input(input.name)
      else => Operand.operation(operand)
    })

    expect [read_operand(left.trim_prefix("(")), read_operand(right.trim_suffix(")"))] == operands
  }
}

test "an input that's a result has no line, and only a listing quotes its name" {
  var tree = Tree()
  for name in ["%0", "%1"] { _ = tree.input(name) }
  _ = tree.apply_fixed(Operator { name: "neg", delay: 1 }, [0])
  expect regroup.listing(tree, [1, 2, 0]) == `%2 = neg["%0"]`
  expect regroup.formula(tree, 2) == "neg[%0]"
}
