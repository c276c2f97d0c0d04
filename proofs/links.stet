// Says which nodes the walk down a chain finds, and that those are the operands of its term.

part of chains

// Whether the operations that have labels are just those that stop a chain.
spec fn are_on_stops(labels: Labels, stops_chain: [Bool], nodes: [Node]) -> Bool {
  labels.by_id.size == stops_chain.size
    and stops_chain.size <= nodes.size
    and every id, stops in stops_chain {
      nodes[id].kind is :input(_) or stops == (labels.at(id) is not none)
    }
}

// The two operands of a node, if a chain of this operator goes through it.
spec fn opened(
  nodes: [Node],
  stops_chain: [Bool],
  id: NodeId,
  operator: Operator,
) -> (NodeId, NodeId)? {
  node = try nodes.get(id)
  [left, right] = node.operands else return none
  is_open = node.kind == :operation(operator) and stops_chain.get(id) != true
  if is_open and left < id and right < id { (left, right) } else { none }
}

spec fn operands_under(
  nodes: [Node],
  stops_chain: [Bool],
  id: NodeId,
  operator: Operator,
) -> [NodeId] {
  decreases id

  (left, right) = opened(nodes, stops_chain, id, operator) else return [id]
  operands_under(nodes, stops_chain, left, operator)
    + operands_under(nodes, stops_chain, right, operator)
}

proof fn operands_are_spread(
  tree: Tree,
  stops_chain: [Bool],
  id: NodeId,
  operator: Operator,
  labels: Labels,
) {
  require id < tree.nodes.size,
    operator.is_associative,
    are_on_stops(labels, stops_chain, tree.nodes)
  decreases id

  spec operands = operands_under(tree.nodes, stops_chain, id, operator)

  claim pick(tree.terms(labels), operands) == spread(tree.terms(labels)[id], operator)
  claim spread_at(tree, operands, operator, labels) == spread(tree.terms(labels)[id], operator)

  terms.term_of_node(tree.nodes, id, labels)
  if opened(tree.nodes, stops_chain, id, operator) is some((left, right)) {
    operands_are_spread(tree, stops_chain, left, operator, labels)
    operands_are_spread(tree, stops_chain, right, operator, labels)
    prove tree.terms(labels)[id].operands == [tree.terms(labels)[left], tree.terms(labels)[right]]
  } else {
    prove tree.terms(labels)[id].kind != :operation(operator)
  }
}

// The operations that the same walk goes through.
spec fn links_under(nodes: [Node], stops_chain: [Bool], id: NodeId, operator: Operator) -> [Int] {
  decreases id
  claim every link in result {
    0 <= link < nodes.size
      and link <= id
      and nodes[link].kind == :operation(operator)
      and stops_chain.get(link) != true
  }

  (left, right) = opened(nodes, stops_chain, id, operator) else return []
  links_under(nodes, stops_chain, left, operator)
    + links_under(nodes, stops_chain, right, operator)
    + [Int(id)]
}

// The links use each operand of the chain once, and each link but the head.
proof fn links_use_operands(
  nodes: [Node],
  stops_chain: [Bool],
  head: NodeId,
  operator: Operator,
  id: Int,
) {
  decreases head

  spec links = links_under(nodes, stops_chain, head, operator)
  spec operands = operands_under(nodes, stops_chain, head, operator)

  claim operands.size == links.size + 1
  claim use_count(nodes_at(nodes, links), id) + one_if(id == head)
    == operands.count(each => each == id) + links.count_of(id)

  if opened(nodes, stops_chain, head, operator) is some((left, right)) {
    links_use_operands(nodes, stops_chain, left, operator, id)
    links_use_operands(nodes, stops_chain, right, operator, id)
    prove nodes_at(nodes, links)
      == nodes_at(nodes, links_under(nodes, stops_chain, left, operator))
        + nodes_at(nodes, links_under(nodes, stops_chain, right, operator))
        + [nodes[head]]
    prove nodes[head].operands == [left, right]
  }
}
