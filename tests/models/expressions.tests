// An expression as a plain nested value, which is what the slow models work on.

import regroup { NodeId, Operator, Tree }

pub type Expr = input(Text, Int) | operation(Operator, List<Expr>) | fixed(Operator, List<Expr>)

pub fn add_expr(edit tree: Tree, expr: Expr) -> NodeId {
  match expr {
    :input(name, arrival) => tree.input(name, arrival)
    :operation(operator, operands) => {
      ids = operands.map(operand => add_expr(edit tree, operand))
      tree.apply(operator, ids)
    }
    :fixed(operator, operands) => {
      ids = operands.map(operand => add_expr(edit tree, operand))
      tree.apply_fixed(operator, ids)
    }
  }
}

// The expression at a node, in which any nodes below it that have stand-ins are replaced.
pub fn expr_at(tree: Tree, id: NodeId, stand_ins: Map<NodeId, Expr> = Map()) -> Expr {
  operands = tree.nodes[id].operands.map(operand => match stand_ins.get(operand) {
    some(stand_in) => stand_in
    none => expr_at(tree, operand, stand_ins)
  })

  match tree.nodes[id].kind {
    :input(input) => :input(input.name, input.arrival)
    :operation(operator) => :operation(operator, operands)
    :fixed(operator) => :fixed(operator, operands)
  }
}

pub fn finish(expr: Expr) -> Int {
  match expr {
    :input(_, arrival) => arrival
    :operation(operator, operands) | :fixed(operator, operands) =>
      latest(operands.map(finish)) + operator.delay
  }
}

pub fn latest(times: [Int]) -> Int { times.max() else panic("an operation has operands") }

pub fn text_of(expr: Expr) -> Text {
  match expr {
    :input(name, _) => name
    :operation(operator, [a, b]) => "({text_of(a)} {operator.name} {text_of(b)})"
    :fixed(operator, [a, b]) => "[{text_of(a)} {operator.name} {text_of(b)}]"
    :operation(operator, operands) => "{operator.name}({operands.map(text_of).join(", ")})"
    :fixed(operator, operands) => "{operator.name}[{operands.map(text_of).join(", ")}]"
  }
}
