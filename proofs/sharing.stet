// Counts the uses of each node of the draft, to show that no node is copied, merged or lost.
//
// The version of a chain that lost still uses its operands, so its operations are left out of the
// count. Each of them counts once for itself instead, in place of the use that it has lost.

part of chains

spec fn one_if(condition: Bool) -> Int {
  if condition { 1 } else { 0 }
}

// Whether the new nodes of the draft are joins that make `ids` of `earlier_ids`, and use each of
// those, and each other, just once.
spec fn is_joined_from(
  draft: Tree,
  ids: [NodeId],
  earlier: Tree,
  earlier_ids: [NodeId],
  operator: Operator,
) -> Bool {
  opaque
  earlier.nodes.is_prefix_of(draft.nodes)
    and draft.nodes.size + ids.size == earlier.nodes.size + earlier_ids.size
    and (every id in earlier.nodes.size..draft.nodes.size {
      draft.nodes[id].kind == :operation(operator)
    })
    and every id: Int {
      use_count(draft.nodes, id) + ids.count(each => each == id)
        == use_count(earlier.nodes, id)
          + earlier_ids.count(each => each == id)
          + one_if(earlier.nodes.size <= id < draft.nodes.size)
    }
}

proof fn is_joined_from_itself(tree: Tree, ids: [NodeId], operator: Operator) {
  claim is_joined_from(tree, ids, tree, ids, operator)
}

proof fn is_joined_in_two_steps(
  a: Tree,
  in_a: [NodeId],
  b: Tree,
  in_b: [NodeId],
  c: Tree,
  in_c: [NodeId],
  operator: Operator,
) {
  about is_joined_from(b, in_b, a, in_a, operator), is_joined_from(c, in_c, b, in_b, operator)
  claim if is_joined_from(b, in_b, a, in_a, operator)
      and is_joined_from(c, in_c, b, in_b, operator) {
    is_joined_from(c, in_c, a, in_a, operator)
  }
}

proof fn join_takes_two(
  earlier: Tree,
  earlier_ids: [NodeId],
  draft: Tree,
  ids: [NodeId],
  operator: Operator,
) {
  spec join = earlier.nodes.size
  spec others = earlier_ids.size - 2

  require others >= 0, draft.nodes.size == join + 1, draft.nodes[..join] == earlier.nodes
  require draft.nodes[join].kind == :operation(operator),
    draft.nodes[join].operands == earlier_ids[others..]
  require ids.size == others + 1, ids[..others] == earlier_ids[..others], ids[others] == join

  claim is_joined_from(draft, ids, earlier, earlier_ids, operator)
}

proof fn pushing_adds_no_use(
  draft: Tree,
  stack: [NodeId],
  earlier: Tree,
  operands: [NodeId],
  at: Int,
  operator: Operator,
) {
  require 0 <= at < operands.size, is_joined_from(draft, stack, earlier, operands[..at], operator)
  claim is_joined_from(draft, stack + [operands[at]], earlier, operands[..at + 1], operator)
}

// The uses of a node by those that haven't lost, and the times that it has lost itself.
spec fn tally(nodes: [Node], lost: [Int], id: Int) -> Int {
  use_count(nodes, id) - use_count(nodes_at(nodes, lost), id) + lost.count_of(id)
}

// Whether these are links of chains, none of which has a label.
spec fn are_links(ids: [Int], nodes: [Node], labels: Labels) -> Bool {
  every id in ids {
    0 <= id < nodes.size
      and labels.at(id) is none
      and nodes[id].kind is :operation(operator)
      and operator.is_associative
  }
}

// The operations of the version of a chain that isn't under `winner`.
spec fn losing_links(
  earlier: Tree,
  stops_chain: [Bool],
  head: NodeId,
  draft: Tree,
  winner: NodeId,
) -> [Int] {
  require head < earlier.nodes.size

  if winner == head { return range_list(earlier.nodes.size, draft.nodes.size) }
  :operation(operator) = earlier.nodes[head].kind else return []
  links_under(earlier.nodes, stops_chain, head, operator)
}

// Whether `winner` takes the place of `head`, and the losers make up for the nodes that were added.
spec fn replaces(
  draft: Tree,
  winner: NodeId,
  losers: [Int],
  earlier: Tree,
  head: NodeId,
  labels: Labels,
) -> Bool {
  opaque
  earlier.nodes.is_prefix_of(draft.nodes)
    and (winner == head or winner >= earlier.nodes.size)
    and are_links(losers, draft.nodes, labels)
    and not losers.has(winner)
    and kinds_of(nodes_at(draft.nodes, losers)) == kinds_of(draft.nodes[earlier.nodes.size..])
    and every id in 0..draft.nodes.size {
      tally(draft.nodes, losers, id) + one_if(id == winner)
        == use_count(earlier.nodes, id) + one_if(id == head) + one_if(id >= earlier.nodes.size)
    }
}

proof fn replaces_itself(tree: Tree, head: NodeId, labels: Labels) {
  claim replaces(tree, head, [], tree, head, labels)
}

proof fn either_version_can_lose(
  earlier: Tree,
  stops_chain: [Bool],
  head: NodeId,
  operator: Operator,
  operands: [NodeId],
  draft: Tree,
  rebuilt: NodeId,
  labels: Labels,
) {
  require head < earlier.nodes.size <= rebuilt, are_on_stops(labels, stops_chain, earlier.nodes)
  require earlier.nodes[head].kind == :operation(operator), operator.is_associative
  require is_permutation(operands, operands_under(earlier.nodes, stops_chain, head, operator))
  require is_joined_from(draft, [rebuilt], earlier, operands, operator)

  spec links = links_under(earlier.nodes, stops_chain, head, operator)

  claim replaces(
    draft,
    head,
    range_list(earlier.nodes.size, draft.nodes.size),
    earlier,
    head,
    labels,
  ) by {
    joins_can_lose(earlier, head, operator, draft, labels)
  }

  claim replaces(draft, rebuilt, links, earlier, head, labels) by {
    prove nodes_at(draft.nodes, links) == nodes_at(earlier.nodes, links)
    links_use_operands(earlier.nodes, stops_chain, head, operator, 0)
    prove every id in 0..draft.nodes.size {
      tally(draft.nodes, links, id) + one_if(id == rebuilt)
        == use_count(earlier.nodes, id) + one_if(id == head) + one_if(id >= earlier.nodes.size)
    } by {
      links_use_operands(earlier.nodes, stops_chain, head, operator, id)

      // These two steps save each user's first proof a long search.
      prove operands.count(each => each == id)
        == operands_under(earlier.nodes, stops_chain, head, operator).count(each => each == id)
      prove use_count(draft.nodes, id) + one_if(id == rebuilt)
        == use_count(earlier.nodes, id)
          + operands.count(each => each == id)
          + one_if(id >= earlier.nodes.size)
    }
  }
}

proof fn joins_can_lose(
  earlier: Tree,
  head: NodeId,
  operator: Operator,
  draft: Tree,
  labels: Labels,
) {
  spec joins = range_list(earlier.nodes.size, draft.nodes.size)

  require head < earlier.nodes.size, labels.by_id.size <= earlier.nodes.size
  require earlier.nodes.is_prefix_of(draft.nodes), operator.is_associative
  require every id in earlier.nodes.size..draft.nodes.size {
    draft.nodes[id].kind == :operation(operator)
  }

  claim replaces(draft, head, joins, earlier, head, labels)

  prove nodes_at(draft.nodes, joins) == draft.nodes[earlier.nodes.size..]
  prove draft.nodes == earlier.nodes + draft.nodes[earlier.nodes.size..]
  prove every id in 0..draft.nodes.size { joins.count_of(id) == one_if(id >= earlier.nodes.size) }
}

proof fn range_has_each_once(from: Int, to: Int, id: Int) {
  require from <= to
  decreases to - from
  claim range_list(from, to).count_of(id) == one_if(from <= id < to)

  if from < to { range_has_each_once(from, to - 1, id) }
}

// Whether the draft's nodes that haven't lost are of the same kinds as the first nodes of the tree.
// The new version of a node is used as often as it was, and any other node once.
spec fn are_counted(draft: Tree, ids: [NodeId], lost: [Int], labels: Labels, tree: Tree) -> Bool {
  opaque
  ids.size <= tree.nodes.size
    and are_links(lost, draft.nodes, labels)
    and is_permutation(
      kinds_of(draft.nodes),
      kinds_of(tree.nodes[..ids.size]) + kinds_of(nodes_at(draft.nodes, lost)),
    )
    and (every done, id in ids {
      tally(draft.nodes, lost, id) == use_count(tree.nodes[..ids.size], done)
    })
    and every id in 0..draft.nodes.size {
      ids.any(each => each == id) or tally(draft.nodes, lost, id) == 1
    }
}

proof fn next_node_is_counted(step: Step, block: Block) {
  spec earlier = step.earlier.tree
  spec ids = step.earlier.ids
  spec lost = step.earlier.history.lost
  spec labels = step.earlier.history.labels

  require step.copies_next_node(block), step.replaces_copy(), labels.by_id.size == step.copied()
  require are_no_later(earlier, ids, block.tree),
    are_counted(earlier, ids, lost, labels, block.tree)

  claim are_counted(
    step.tree,
    ids + [step.winner],
    lost + step.losers(),
    step.labels(block),
    block.tree,
  )

  (tree, with_copy, draft) = (block.tree, step.with_copy, step.tree)
  (done, copied, winner, losers) = (step.id(), step.copied(), step.winner, step.losers())
  node = with_copy.nodes[copied]
  prove with_copy.nodes == earlier.nodes + [node]
  prove tree.nodes[..done + 1] == tree.nodes[..done] + [tree.nodes[done]]
  prove nodes_at(draft.nodes, lost + losers)
    == nodes_at(earlier.nodes, lost) + nodes_at(draft.nodes, losers)
  prove are_links(lost + losers, draft.nodes, step.labels(block))
  prove kinds_of(draft.nodes)
    == kinds_of(earlier.nodes) + [node.kind] + kinds_of(nodes_at(draft.nodes, losers))
  prove is_permutation(
    kinds_of(draft.nodes),
    kinds_of(tree.nodes[..done + 1]) + kinds_of(nodes_at(draft.nodes, lost + losers)),
  )

  // An earlier node gains just the uses by the copy.
  prove every id in 0..copied {
    tally(draft.nodes, lost + losers, id)
      == tally(earlier.nodes, lost, id) + node.operands.count(each => each == id)
  } by {
    // These two steps save each user's first proof a long search.
    prove tally(draft.nodes, losers, id) == use_count(with_copy.nodes, id)
    prove (lost + losers).count_of(id) == lost.count_of(id) + losers.count_of(id)
  }

  prove every id in copied..draft.nodes.size {
    tally(draft.nodes, lost + losers, id) == one_if(id != winner)
  } by {
    trees.later_nodes_are_unused(with_copy, id)
    prove every loser in nodes_at(earlier.nodes, lost) {
      loser.operands.count(each => each == id) == 0
    }

    prove use_count(nodes_at(earlier.nodes, lost), id) == 0 and lost.count_of(id) == 0
  }

  prove every before, id in ids {
    tally(draft.nodes, lost + losers, id) == use_count(tree.nodes[..done + 1], before)
  } by {
    prove every operand in tree.nodes[done].operands { (ids[operand] == id) == (operand == before) }
    prove node.operands.count(each => each == id)
      == tree.nodes[done].operands.count(each => each == before)
  }

  prove every id in 0..copied {
    ids.any(each => each == id) or node.operands.count(each => each == id) == 0
  }

  prove every user in tree.nodes[..done + 1] { user.operands.count(each => each == done) == 0 }
  prove use_count(tree.nodes[..done + 1], done) == 0
}
