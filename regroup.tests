// Single trees whose answers were worked out by hand.

import ./tests/helpers { compose, join, plus }

const mean = Operator { name: "mean", delay: 1, is_commutative: true }
const minus = Operator { name: "-", delay: 1 }
const free = Operator { name: "&", delay: 0, is_associative: true }
const operators: List<Operator> = [plus, mean, join, compose, minus, free]

// Builds a tree from postfix words, as in "a b@3 ++", where b arrives at time 3. An operator
// that ends with "!" is fixed.
fn parse(postfix: Str) -> Tree {
  var tree = Tree(), stack = List<NodeId>()
  for word in postfix.words() {
    if operators.first_where(known => known.name == word.trim_suffix("!")) is some(operator) {
      pair = stack.split_off(stack.size - 2)
      is_fixed = word.ends_with("!")
      stack.push(
        if is_fixed { tree.apply_fixed(operator, pair) } else { tree.apply(operator, pair) }
      )
    } else {
      (name, arrival) = word.cut('@')
      stack.push(tree.input(name, (arrival else "0").to_int() else panic("bad time in {word}")))
    }
  }

  tree
}

fn regrouped(postfix: Str) -> Text {
  plan = for_earliest_finish(parse(postfix))
  "{formula(plan.tree, plan.root)} at {plan.finish}"
}

test "eight values take three rounds in place of seven" {
  expect regrouped("a b ++ c ++ d ++ e ++ f ++ g ++ h ++")
    == "(((a ++ b) ++ (c ++ d)) ++ ((e ++ f) ++ (g ++ h))) at 3"
}

test "a late input goes near the root, and keeps its place in the order" {
  expect regrouped("a@5 b ++ c ++ d ++") == "(a ++ ((b ++ c) ++ d)) at 6"
  expect regrouped("a b@5 ++ c ++ d ++") == "((a ++ b) ++ (c ++ d)) at 7"
  expect regrouped("a b c d@5 ++ ++ ++") == "(((a ++ b) ++ c) ++ d) at 6"
}

test "under a commutative operator, a late input moves to where it costs least" {
  expect regrouped("a b@5 + c + d +") == "(((a + c) + d) + b) at 6"
  expect regrouped("a@2 b + c@1 + d + e@3 +") == "((((b + d) + c) + a) + e) at 4"
}

test "an operator that's commutative but not associative isn't regrouped" {
  expect regrouped("a@5 b mean c mean") == "((a mean b) mean c) at 7"
}

test "a chain ends at another operator, and is shaped by the new times of its operands" {
  expect regrouped("a b - c - d -") == "(((a - b) - c) - d) at 3"
  expect regrouped("a b . c . d . e@6 ++ f@6 ++ g@6 ++")
    == "((((a . b) . (c . d)) ++ e) ++ (f ++ g)) at 8"
}

test "a chain is rebuilt even if the result doesn't wait for it" {
  expect regrouped("a b + c + d + e@9 -") == "(((a + b) + (c + d)) - e) at 10"
  expect regrouped("e@9 a b ++ c ++ d ++ +") == "(e + ((a ++ b) ++ (c ++ d))) at 10"
}

test "operators that differ only in their delay or in one law aren't in one chain" {
  other = each(
    Operator { ..plus, name: "*" },
    Operator { ..plus, delay: 2 },
    Operator { ..plus, is_associative: false },
    Operator { ..plus, is_commutative: false },
  )

  var tree = Tree()
  inner = tree.apply(other, [tree.input("a", 9), tree.input("b")])
  _ = tree.apply(plus, [inner, tree.input("c")])
  expect for_earliest_finish(tree).tree.nodes == tree.nodes
}

test "a fixed group moves as one operand of the chain around it" {
  expect regrouped("a@3 b + c +! d + e +") == "((d + e) + [(a + b) + c]) at 6"
}

test "nothing changes inside a fixed group, however deep it is" {
  expect regrouped("a b + c + d + e - f ++!") == "[((((a + b) + c) + d) - e) ++ f] at 5"
  expect regrouped("a b + c + d + e - f ++") == "((((a + b) + (c + d)) - e) ++ f) at 4"
}

test "a tree that can't be made faster comes back as it was" {
  tree = parse(
    each("a", "a b ++", "a b c ++ ++", "a b & c & d &", "a@1 b + c@2 +", "a b ++ c ++ d@2 ++")
  )
  expect for_earliest_finish(tree).tree.nodes == tree.nodes
}

test "the plan has the new tree's ready times and critical path" {
  plan = for_earliest_finish(parse("a@5 b ++ c ++"))
  expect plan.critical_path.map(id => formula(plan.tree, id)) == ["a", "(a ++ (b ++ c))"]
  expect plan.tree.nodes.map(node => node.ready) == [5, 0, 0, 1, 6]
}

test "arrivals may be negative, and the path takes the left of the root's operands if they tie" {
  tree = parse("a@-1 b@-7 . c@-7 . d@-5 .")
  expect tree.nodes[6].ready == 8

  plan = for_earliest_finish(tree)
  expect formula(plan.tree, plan.root) == "(a . ((b . c) . d))" and plan.finish == 2
  expect plan.tree.nodes[plan.root].operands.map(id => plan.tree.nodes[id].ready) == [-1, -1]
  expect plan.critical_path == [0, plan.root] and formula(plan.tree, 0) == "a"
}

test "nodes that aren't one tree are refused" {
  expect for_earliest_finish(Tree()) fails :empty
  expect for_earliest_finish(parse("a b c ++")) fails :unused(0)

  var tree = parse("a b ++")
  _ = tree.apply(join, [2, 2])
  expect for_earliest_finish(tree) fails :shared(2)
}

table Extreme | time: Int {
  first       | Int.min_value()
  early       | Int.min_value() / 2 - 1
  zero        | 0
  late        | Int.max_value() / 2
  nearly_last | Int.max_value() - 4
  last        | Int.max_value()
}

test "a chain that could be built can be regrouped, however extreme its times" {
  operator = Operator {
    ..plus,
    delay: each(1, 2, Int.max_value() / 3, Int.max_value() / 2 + 1, Int.max_value()),
    is_commutative: each(false, true),
  }

  for digits in 0..6.pow(4) {
    arrivals = List.filled_by(4, at => Extreme.all[digits / 6.pow(at) % 6].time)
    tree = chain_of(operator, arrivals) catch :time_overflow { continue }
    expect for_earliest_finish(tree).finish <= tree.nodes[tree.nodes.size - 1].ready
  }
}

fn chain_of(operator: Operator, arrivals: [Int]) -> Tree {
  var tree = Tree(), root = tree.input("x", arrivals[0])
  for arrival in arrivals[1..] {
    root = tree.apply(operator, [root, tree.input("x", arrival)])
  }

  tree
}

test "a failure says which node is at fault" {
  expect "{NotATree.unused(3)}" == "node 3 isn't the last node, and isn't an operand of any other"
  expect "{NotATree.shared(2)}" == "node 2 is used as an operand more than once"
  expect "{BuildError.unknown_operand(9)}" == "the tree has no node 9"
}
