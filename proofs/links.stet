// Says which nodes the walk down a chain finds, and that those are the operands of its term.

part of chains

// Whether the operations that have labels are just those that are kept.
spec fn are_on_kept(labels: Labels, is_kept: [Bool], nodes: [Node]) -> Bool {
  labels.by_id.size == is_kept.size and is_kept.size <= nodes.size and every id, kept in is_kept {
    nodes[id].kind is :input(_) or kept == (labels.at(id) is not none)
  }
}

// The two operands of a node, if a chain of this operator goes through it.
spec fn opened(
  nodes: [Node],
  is_kept: [Bool],
  id: NodeId,
  operator: Operator,
) -> (NodeId, NodeId)? {
  node = try nodes.get(id)
  [left, right] = node.operands else return none
  is_open = node.kind == :operation(operator) and is_kept.get(id) != true
  if is_open and left < id and right < id { (left, right) } else { none }
}

spec fn operands_under(nodes: [Node], is_kept: [Bool], id: NodeId, operator: Operator) -> [NodeId] {
  decreases id

  (left, right) = opened(nodes, is_kept, id, operator) else return [id]
  operands_under(nodes, is_kept, left, operator) + operands_under(nodes, is_kept, right, operator)
}

proof fn operands_are_spread(
  tree: Tree,
  is_kept: [Bool],
  id: NodeId,
  operator: Operator,
  labels: Labels,
) {
  require id < tree.nodes.size, operator.is_associative, are_on_kept(labels, is_kept, tree.nodes)
  decreases id

  spec operands = operands_under(tree.nodes, is_kept, id, operator)

  claim pick(tree.terms(labels), operands) == spread(tree.terms(labels)[id], operator)
  claim spread_at(tree, operands, operator, labels) == spread(tree.terms(labels)[id], operator)

  terms.term_of_node(tree.nodes, id, labels)
  if opened(tree.nodes, is_kept, id, operator) is some((left, right)) {
    operands_are_spread(tree, is_kept, left, operator, labels)
    operands_are_spread(tree, is_kept, right, operator, labels)
    prove tree.terms(labels)[id].operands == [tree.terms(labels)[left], tree.terms(labels)[right]]
  } else {
    prove tree.terms(labels)[id].kind != :operation(operator)
  }
}

// The operations that the same walk goes through.
spec fn links_under(nodes: [Node], is_kept: [Bool], id: NodeId, operator: Operator) -> [Int] {
  decreases id
  claim every link in result {
    0 <= link < nodes.size
      and link <= id
      and nodes[link].kind == :operation(operator)
      and is_kept.get(link) != true
  }

  (left, right) = opened(nodes, is_kept, id, operator) else return []
  links_under(nodes, is_kept, left, operator)
    + links_under(nodes, is_kept, right, operator)
    + [Int(id)]
}

// The links use each operand of the chain once, and each link but the head.
proof fn links_use_operands(
  nodes: [Node],
  is_kept: [Bool],
  head: NodeId,
  operator: Operator,
  id: Int,
) {
  decreases head

  spec links = links_under(nodes, is_kept, head, operator)
  spec operands = operands_under(nodes, is_kept, head, operator)

  claim operands.size == links.size + 1
  claim use_count(nodes_at(nodes, links), id) + one_if(id == head)
    == operands.count(each => each == id) + links.count_of(id)

  if opened(nodes, is_kept, head, operator) is some((left, right)) {
    links_use_operands(nodes, is_kept, left, operator, id)
    links_use_operands(nodes, is_kept, right, operator, id)
    prove nodes_at(nodes, links)
      == nodes_at(nodes, links_under(nodes, is_kept, left, operator))
        + nodes_at(nodes, links_under(nodes, is_kept, right, operator))
        + [nodes[head]]
    prove nodes[head].operands == [left, right]
  }
}
