// The lemmas that show that no node of the draft is used twice under the root that wins.

part of chains

// Whether the expressions at `ids` use the nodes of an earlier draft no more often than those at
// `earlier_ids` did, and each newer node at most once.
spec fn is_made_from(draft: Tree, ids: [NodeId], earlier: Tree, earlier_ids: [NodeId]) -> Bool {
  opaque
  earlier.nodes.is_prefix_of(draft.nodes) and every to in 0..draft.nodes.size {
    paths_from(draft.nodes, ids, to)
      <= if to < earlier.nodes.size { paths_from(earlier.nodes, earlier_ids, to) } else { 1 }
  }
}

proof fn is_made_from_itself(earlier: Tree, draft: Tree, ids: [NodeId]) {
  require earlier.nodes.is_prefix_of(draft.nodes), every id in ids { id < earlier.nodes.size }
  claim is_made_from(draft, ids, earlier, ids)

  prove every to in 0..draft.nodes.size {
    paths_from(draft.nodes, ids, to)
      == if to < earlier.nodes.size { paths_from(earlier.nodes, ids, to) } else { 0 }
  } by {
    trees.paths_from_stay(earlier.nodes, draft.nodes, ids, to)
  }
}

proof fn is_made_in_two_steps(
  a: Tree,
  in_a: [NodeId],
  b: Tree,
  in_b: [NodeId],
  c: Tree,
  in_c: [NodeId],
) {
  about is_made_from(b, in_b, a, in_a), is_made_from(c, in_c, b, in_b)
  claim if is_made_from(b, in_b, a, in_a) and is_made_from(c, in_c, b, in_b) {
    is_made_from(c, in_c, a, in_a)
  }
}

proof fn reordering_shares_nothing(tree: Tree, a: [NodeId], b: [NodeId]) {
  require is_permutation(a, b)
  claim is_made_from(tree, a, tree, b)
}

proof fn opening_shares_nothing(tree: Tree, before: [NodeId], id: NodeId, after: [NodeId]) {
  require id < tree.nodes.size
  claim is_made_from(tree, before + tree.nodes[id].operands + after, tree, before + [id] + after)

  prove every to in 0..tree.nodes.size {
    paths_from(tree.nodes, tree.nodes[id].operands, to) <= paths(tree.nodes, id, to)
  } by {
    trees.paths_of_node(tree, id, to)
  }
}

proof fn pushing_shares_nothing(
  draft: Tree,
  stack: [NodeId],
  earlier: Tree,
  operands: [NodeId],
  at: Int,
) {
  require 0 <= at < operands.size, operands[at] < earlier.nodes.size
  require is_made_from(draft, stack, earlier, operands[..at])
  claim is_made_from(draft, stack + [operands[at]], earlier, operands[..at + 1])

  prove every to in 0..draft.nodes.size {
    paths(draft.nodes, operands[at], to) == paths(earlier.nodes, operands[at], to)
  } by {
    trees.paths_stay(earlier.nodes, draft.nodes, operands[at], to)
  }
}

// The newest node takes the place of its operands, which came after `others`.
proof fn adding_shares_nothing(earlier: Tree, draft: Tree, others: [NodeId], id: NodeId) {
  require earlier.nodes.is_prefix_of(draft.nodes),
    id == earlier.nodes.size,
    id == draft.nodes.size - 1
  require every other in others { other < id }
  claim is_made_from(draft, others + [id], earlier, others + draft.nodes[id].operands)

  prove every to in 0..draft.nodes.size {
    paths_from(draft.nodes, others + [id], to)
      <= if to < id {
        paths_from(earlier.nodes, others + draft.nodes[id].operands, to)
      } else {
        1
      }
  } by {
    trees.paths_from_stay(earlier.nodes, draft.nodes, others, to)
  }
}

// `origins` says of each node of the draft which node of the tree it was made for. Each node that's
// done uses no more of the draft than it did of those origins.
spec fn shares_no_more(draft: Tree, new_ids: [NodeId], tree: Tree, origins: [Int]) -> Bool {
  opaque
  origins.size == draft.nodes.size
    and (every origin in origins { 0 <= origin < new_ids.size })
    and every done, new_id in new_ids {
      new_id < draft.nodes.size and every to, origin in origins {
        paths(draft.nodes, new_id, to) <= paths(tree.nodes, done, origin)
      }
    }
}

spec fn with_origin(origins: [Int], draft: Tree, id: Int) -> [Int] {
  origins + range_list(origins.size, draft.nodes.size).map(_ => id)
}

proof fn next_node_shares_no_more(
  earlier: Tree,
  draft: Tree,
  new_ids: [NodeId],
  new_id: NodeId,
  tree: Tree,
  origins: [Int],
) {
  require new_ids.size < tree.nodes.size, new_id < draft.nodes.size
  require shares_no_more(earlier, new_ids, tree, origins)
  require is_made_from(
    draft,
    [new_id],
    earlier,
    tree.nodes[new_ids.size].operands.map(operand => new_ids[operand]),
  )
  claim shares_no_more(draft, new_ids + [new_id], tree, with_origin(origins, draft, new_ids.size))

  id = new_ids.size
  operands = tree.nodes[id].operands
  all_origins = with_origin(origins, draft, id)
  prove every done, done_id in new_ids {
    every to, origin in all_origins {
      paths(draft.nodes, done_id, to) <= paths(tree.nodes, done, origin)
    }
  } by {
    trees.paths_stay(earlier.nodes, draft.nodes, done_id, to)
  }

  prove every to, origin in origins {
    paths(draft.nodes, new_id, to) <= paths(tree.nodes, id, origin)
  } by {
    trees.paths_of_node(tree, id, origin)
    sum_le(
      operands,
      operand => paths(earlier.nodes, new_ids.get(operand) else 0, to),
      operand => paths(tree.nodes, operand, origin),
    )
  }
}

proof fn root_shares_nothing(draft: Tree, new_ids: [NodeId], tree: Tree, origins: [Int]) {
  require is_one_tree(tree),
    new_ids.size == tree.nodes.size,
    shares_no_more(draft, new_ids, tree, origins)
  claim draft.shares_nothing_under(new_ids[tree.nodes.size - 1])

  trees.one_tree_has_one_path(tree, 0)
}
