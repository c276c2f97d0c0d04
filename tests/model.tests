// Compares the package with two slow models, on random trees. One tries every tree that the
// declared laws lead to, and the other uses the textbook methods, so it can take larger trees.

import random
import regroup { NodeId, Operator, Plan, Tree }

pub type Expr = input(Text, Int) | operation(Operator, List<Expr>) | fixed(Operator, List<Expr>)

// Every input has a name of its own, so that one can't stand in for another.
fn random_expr(edit rng: random.Rng, operators: [Operator], first: Int, inputs: Int) -> Expr {
  if inputs == 1 and rng.below(8) > 0 { return :input("x{first}", rng.below(16) - 4) }

  // Favoring one operator makes for long chains.
  operator = operators[if rng.below(3) > 0 { 0 } else { rng.below(operators.size) }]
  if inputs == 1 or rng.below(20) == 0 {
    unary = Operator { name: "neg", delay: 1 }
    return :operation(unary, [random_expr(edit rng, operators, first, inputs)])
  }

  if inputs >= 3 and rng.below(20) == 0 {
    ends = [0, 1 + rng.below(inputs - 2), inputs - 1, inputs]
    parts = List.filled_by(
      3,
      at => random_expr(edit rng, operators, first + ends[at], ends[at + 1] - ends[at]),
    )
    select = Operator { name: "select", delay: 2 }
    return if rng.below(4) == 0 { :fixed(select, parts) } else { :operation(select, parts) }
  }

  on_left = if rng.below(2) == 0 { inputs - 1 } else { 1 + rng.below(inputs - 1) }
  left = random_expr(edit rng, operators, first, on_left)
  right = random_expr(edit rng, operators, first + on_left, inputs - on_left)
  if rng.below(15) == 0 {
    :fixed(operator, [left, right])
  } else {
    :operation(operator, [left, right])
  }
}

pub fn random_operators(edit rng: random.Rng) -> List<Operator> {
  List.filled_by(3, at => Operator {
    name: "op{at}",
    delay: rng.below(6),
    is_associative: rng.below(5) > 0,
    is_commutative: rng.below(2) > 0,
  })
}

fn random_case(seed: Int, most_inputs: Int) -> Expr {
  var rng = random.new(seed)
  operators = random_operators(edit rng)
  inputs = most_inputs - rng.below(most_inputs / 2)
  random_expr(edit rng, operators, 0, inputs)
}

fn add_expr(edit tree: Tree, expr: Expr) -> NodeId {
  match expr {
    :input(name, arrival) => tree.input(name, arrival)
    :operation(operator, operands) => {
      ids = operands.map(operand => add_expr(edit tree, operand))
      tree.apply(operator, ids)
    }
    :fixed(operator, operands) => {
      ids = operands.map(operand => add_expr(edit tree, operand))
      tree.apply_fixed(operator, ids)
    }
  }
}

pub fn expr_at(tree: Tree, id: NodeId) -> Expr {
  operands = tree.nodes[id].operands.map(operand => expr_at(tree, operand))
  match tree.nodes[id].kind {
    :input(input) => :input(input.name, input.arrival)
    :operation(operator) => :operation(operator, operands)
    :fixed(operator) => :fixed(operator, operands)
  }
}

pub fn plan_for(expr: Expr) -> Plan {
  var tree = Tree()
  _ = add_expr(edit tree, expr)
  regroup.for_earliest_finish(tree)
}

pub fn finish(expr: Expr) -> Int {
  match expr {
    :input(_, arrival) => arrival
    :operation(operator, operands) | :fixed(operator, operands) =>
      latest(operands.map(finish)) + operator.delay
  }
}

fn latest(times: [Int]) -> Int { times.max() else panic("an operation has operands") }

// Returns what one use of one declared law can make of an expression.
fn rewrites(expr: Expr) -> List<Expr> {
  var found = List<Expr>()
  :operation(operator, operands) = expr else return found
  for at, operand in operands {
    for rewritten in rewrites(operand) {
      var changed = copy operands
      changed[at] = rewritten
      found.push(:operation(operator, changed))
    }
  }

  [left, right] = operands else return found
  if operator.is_commutative { found.push(:operation(operator, [right, left])) }
  if not operator.is_associative { return found }
  if left is :operation(inner, [a, b]) and inner == operator {
    found.push(:operation(operator, [a, :operation(operator, [b, right])]))
  }

  if right is :operation(inner, [a, b]) and inner == operator {
    found.push(:operation(operator, [:operation(operator, [left, a]), b]))
  }

  found
}

pub fn all_allowed(expr: Expr) -> List<Expr> {
  var seen = Set.of([expr]), pending: List<Expr> = [expr]
  while pending.pop() is some(next) {
    for rewritten in rewrites(next) {
      if seen.has(rewritten) { continue }
      seen.add(rewritten)
      pending.push(rewritten)
    }
  }

  seen.keys()
}

test "a small tree becomes the earliest of all the trees that its laws allow" (seed: Int) {
  expr = random_case(seed, most_inputs: 5)
  plan = plan_for(expr)
  allowed = all_allowed(expr)
  expect allowed.has(expr_at(plan.tree, plan.root))
  expect allowed.map(finish).min() == plan.finish
}

// Returns an operation's operands, or those of its whole chain if it's associative.
fn flattened(operator: Operator, operands: [Expr]) -> List<Expr> {
  operands.flat_map(operand => match operand {
    :operation(inner, below) if inner == operator and operator.is_associative =>
      flattened(operator, below)
    else => [operand]
  })
}

// Two expressions have the same text here exactly when the laws can turn one into the other.
pub fn normal_form(expr: Expr) -> Text {
  :operation(operator, operands) = expr else return "{expr}"
  var parts = flattened(operator, operands).map(normal_form)
  if operator.is_commutative { parts.sort() }
  "{operator}({parts.join(", ")})"
}

pub fn best_finish(expr: Expr) -> Int {
  :operation(operator, operands) = expr else return finish(expr)
  times = flattened(operator, operands).map(best_finish)
  if not operator.is_associative { return latest(times) + operator.delay }
  if operator.is_commutative {
    by_huffman(times, operator.delay)
  } else {
    by_splits(times, operator.delay)
  }
}

// Keeps joining the two earliest values.
fn by_huffman(times: [Int], delay: Int) -> Int {
  [_, second, ..] = times.sorted() else return times[0]
  by_huffman(times.sorted()[2..] + [second + delay], delay)
}

// Tries every way to split every run of operands. best[from][to] is for times[from..=to].
fn by_splits(times: [Int], delay: Int) -> Int {
  var best = times.map(time => List.filled(times.size, time))
  for from in reverse 0..times.size {
    for to in from + 1..times.size {
      best[from][to] = Int.max_value()
      for cut in from..to {
        best[from][to] = min(best[from][to], max(best[from][cut], best[cut + 1][to]) + delay)
      }
    }
  }

  best[0][times.size - 1]
}

test "a larger tree keeps its meaning, and finishes as soon as it can" (seed: Int) {
  expr = random_case(seed, most_inputs: 60)
  plan = plan_for(expr)
  expect normal_form(expr_at(plan.tree, plan.root)) == normal_form(expr)
  expect plan.finish == best_finish(expr) and plan.finish <= finish(expr)
}

// Checks every chain in `after`, whether or not the root waits for it, against its old self.
fn expect_earliest_chains(before: Expr, after: Expr) {
  expect finish(after) == best_finish(before)
  :operation(operator, old_operands) = before else {
    expect after == before
    return
  }

  :operation(_, new_operands) = after else panic("an operation became {after}")
  parts = flattened(operator, new_operands)
  for part in flattened(operator, old_operands) {
    expect_earliest_chains(part, version_of(part, parts))
  }

  as_written = with_parts(operator, old_operands, parts)
  if finish(:operation(operator, as_written)) == finish(after) {
    expect new_operands == as_written
  } else {
    in_order = flattened(operator, as_written)
    expect parts == if operator.is_commutative { in_order.sorted_by(finish) } else { in_order }
  }
}

// Returns what became of one operand of a chain.
fn version_of(expr: Expr, parts: [Expr]) -> Expr {
  wanted = normal_form(expr)
  parts.first_where(part => normal_form(part) == wanted) else panic("{expr} was lost")
}

// Keeps the shape of a chain, but gives it the new versions of its operands.
fn with_parts(operator: Operator, operands: [Expr], parts: [Expr]) -> List<Expr> {
  operands.map(operand => match operand {
    :operation(inner, below) if inner == operator and operator.is_associative =>
      :operation(operator, with_parts(operator, below, parts))
    else => version_of(operand, parts)
  })
}

test "every chain is as early as it can be, and is rebuilt only if that helps" (seed: Int) {
  expr = random_case(seed, most_inputs: 24)
  plan = plan_for(expr)
  expect_earliest_chains(expr, expr_at(plan.tree, plan.root))
}

test "the ready times and the critical path are those of the new tree" (seed: Int) {
  Plan { tree, root, finish: finish_time, critical_path } =
    plan_for(random_case(seed, most_inputs: 30))
  for id, node in tree.nodes { expect node.ready == finish(expr_at(tree, id)) }

  // The first input's arrival and the delays along the path account for all of the time.
  var time = 0
  for at, id in critical_path {
    match tree.nodes[id].kind {
      :input(input) => {
        expect at == 0
        time = input.arrival
      }
      :operation(operator) | :fixed(operator) => {
        leftmost = tree.nodes[id].operands.first_where(operand => tree.nodes[operand].ready == time)
        expect at > 0 and leftmost == critical_path[at - 1]
        time += operator.delay
      }
    }
  }

  expect critical_path.last() == root and time == finish_time
}

test "the result is one tree, and regrouping it again changes nothing" (seed: Int) {
  tree = plan_for(random_case(seed, most_inputs: 60)).tree
  expect regroup.for_earliest_finish(tree).tree.nodes == tree.nodes
}

// Copies a tree, adding its nodes in a random order in which operands still come first.
fn scrambled(tree: Tree, edit rng: random.Rng) -> Tree {
  var ranks = List<Int>()
  for node in tree.nodes {
    ranks.push((node.operands.map(operand => ranks[operand]).max() else 0) + 1 + rng.below(20))
  }

  var copied = Tree(), new_ids = List<NodeId>.filled(ranks.size, 0)
  for id in List.filled_by(ranks.size, at => at).sorted_by(at => ranks[at]) {
    operands = tree.nodes[id].operands.map(operand => new_ids[operand])
    new_ids[id] = match tree.nodes[id].kind {
      :input(input) => copied.input(input.name, input.arrival)
      :operation(operator) => copied.apply(operator, operands)
      :fixed(operator) => copied.apply_fixed(operator, operands)
    }
  }

  copied
}

// The other tests add operands from left to right, so they can't tell a tie that's broken by
// position from one that's broken by id.
test "the order in which the nodes were added makes no difference" (seed: Int) {
  var tree = Tree(), rng = random.new(seed)
  _ = add_expr(edit tree, random_case(seed, most_inputs: 30))
  plan = regroup.for_earliest_finish(tree)
  other = regroup.for_earliest_finish(scrambled(tree, edit rng))
  expect expr_at(other.tree, other.root) == expr_at(plan.tree, plan.root)
  expect other.critical_path.map(id => expr_at(other.tree, id))
    == plan.critical_path.map(id => expr_at(plan.tree, id))
}

pub fn text_of(expr: Expr) -> Text {
  match expr {
    :input(name, _) => name
    :operation(operator, [a, b]) => "({text_of(a)} {operator.name} {text_of(b)})"
    :fixed(operator, [a, b]) => "[{text_of(a)} {operator.name} {text_of(b)}]"
    :operation(operator, operands) => "{operator.name}({operands.map(text_of).join(", ")})"
    :fixed(operator, operands) => "{operator.name}[{operands.map(text_of).join(", ")}]"
  }
}

test "the formula of any node is its expression" (seed: Int) {
  tree = plan_for(random_case(seed, most_inputs: 30)).tree
  for id in 0..tree.nodes.size {
    expect regroup.formula(tree, id) == text_of(expr_at(tree, id))
  }
}

test "one tree, given as a block, gets the same nodes and path" (seed: Int) {
  var in_order = Tree(), rng = random.new(seed)
  _ = add_expr(edit in_order, random_case(seed, most_inputs: 60))
  tree = scrambled(in_order, edit rng)
  plan = regroup.for_earliest_finish(tree)
  block = regroup.block_for_earliest_finish(tree, [tree.nodes.size - 1])
  expect block.tree.nodes == plan.tree.nodes and block.results == [plan.root]
  expect block.finish == plan.finish and block.critical_path == plan.critical_path
}
