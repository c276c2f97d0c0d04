// The text of listings and formulas, as a user gets it.

import random
import regroup { BlockPlan, NodeId, Operator, Tree, formula, listing }
import ./generators { random_block, random_case }
import ./helpers { Block, doublings, negate, plan_for, plus, select, squared_sum, times }
import ./models/cutting { listing_by_hand }
import ./models/expressions { expr_at, text_of }

test "a listing has a line for each kept operation, by rising id" {
  var tree = squared_sum()
  _ = tree.apply(plus, [3, 0])
  expect listing(tree, [4]) == "%2 = (a + b)\n%4 = ((%2 * %2) + a)"
  expect listing(tree, [4, 1, 3, 4]) == "%2 = (a + b)\n%3 = (%2 * %2)\n%4 = (%3 + a)"
  expect formula(tree, 4) == "(((a + b) * (a + b)) + a)"
}

test "a listing writes a shared value once" {
  lines = listing(doublings(), [60]).lines()
  expect lines.size == 60 and lines[0] == "%1 = (x + x)" and lines[59] == "%60 = (%59 + %59)"
}

test "a listing writes fixed groups and calls as a formula does" {
  var tree = squared_sum()
  negated = tree.apply_fixed(negate, [3])
  root = tree.apply(select, [negated, 2, negated])
  expect listing(tree, [root]) == "%2 = (a + b)\n%4 = neg[(%2 * %2)]\n%5 = select(%4, %2, %4)"
}

test "a block of inputs alone has an empty listing" {
  var tree = Tree()
  a = tree.input("a")
  expect listing(tree, [a]) == ""
}

test "a listing quotes an input whose name could be taken for an id" {
  var tree = Tree()
  _ = tree.apply(plus, [tree.input("%2"), tree.input("%3")])
  _ = tree.apply(plus, [tree.apply(times, [2, 0]), 2])
  expect listing(tree, [4]).lines() == [`%2 = ("%2" + "%3")`, `%4 = ((%2 * "%2") + %2)`]
  expect formula(tree, 2) == "(%2 + %3)"
  expect tree.nodes[0].kind is :input(input) and input.name == "%2"
}

test "a listing escapes quotes and backslashes, but only in a name that it quotes" {
  var tree = Tree()
  for name in [`"%2"`, `a\b`, `5%\`] { _ = tree.input(name) }
  _ = tree.apply(Operator { name: "%", delay: 1 }, [tree.apply(plus, [0, 1]), 2])
  expect listing(tree, [4]) == `%4 = (("\"%2\"" + a\b) % "5%\\")`
}

test "an input that's a result has no line, and only a listing quotes its name" {
  var tree = Tree()
  for name in ["%0", "%1"] { _ = tree.input(name) }
  _ = tree.apply_fixed(negate, [0])
  expect listing(tree, [1, 2, 0]) == `%2 = neg["%0"]`
  expect formula(tree, 2) == "neg[%0]"
}

// Listings are read back, to check that each operand can be told from any other, whatever the
// inputs are called.
type Operand = input(Text) | operation(Int)

fn read_operand(word: Str) -> Operand {
  if word.strip_prefix("%") is some(digits) {
    return :operation(digits.to_int() else panic("{word} isn't an id"))
  }

  quoted = word.strip_prefix("\"") else return :input(word)
  var name = "", is_escaped = false, is_closed = false
  for char in quoted.chars {
    expect not is_closed
    match char {
      '\\' if not is_escaped => {}
      '"' if not is_escaped => is_closed = true
      else => name.push_char(char)
    }

    is_escaped = char == '\\' and not is_escaped
  }

  expect is_closed
  :input(name)
}

// These are often ids, or ids in quotes.
fn random_name(edit rng: random.Rng) -> Text {
  pieces = ["%", "%4", "%5", "4", "\"", "\\", "a", "é"]
  List.filled_by(1 + rng.below(4), _ => pieces[rng.below(pieces.size)]).join("")
}

test "each operand in a listing reads back as the operation or the name that it is" (seed: Int) {
  var rng = random.new(seed), tree = Tree()
  for _ in 0..4 { _ = tree.input(random_name(edit rng)) }
  for id in 4..10 { _ = tree.apply(plus, [rng.below(id), rng.below(id)]) }

  // Every node is a result, so each operation has a line, as in "%5 = (%4 + a)".
  lines = listing(tree, List.filled_by(10, id => NodeId(id))).lines()
  expect lines.size == 6
  for at, line in lines {
    [id, "=", left, "+", right] = line.words().list() else panic("can't read {line}")
    expect read_operand(id) == :operation(4 + at)
    operands = tree.nodes[4 + at].operands.map(operand => match tree.nodes[operand].kind {
      :input(input) => Operand.input(input.name)
      else => Operand.operation(operand)
    })

    expect [read_operand(left.trim_prefix("(")), read_operand(right.trim_suffix(")"))] == operands
  }
}

test "the formula of any node is its expression" (seed: Int) {
  tree = plan_for(random_case(seed, most_inputs: 30)).tree
  for id in 0..tree.nodes.size { expect formula(tree, id) == text_of(expr_at(tree, id)) }
}

test "a listing has the formula of each kept operation, before and after" (seed: Int) {
  block = random_block(seed, most_operations: 30)
  BlockPlan { tree, results, .. } = block.regrouped()
  expect listing(block.tree, block.results) == listing_by_hand(block)
  expect listing(tree, results) == listing_by_hand(Block { tree, results })
}
