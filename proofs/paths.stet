// Counts the paths between nodes. Nodes are one tree exactly when there's one path from the last
// of them to each. Unlike a count of uses, that also makes sense in a draft, where the version of a
// chain that lost still uses its operands.

part of trees

// The number of ways to go down from one node to another.
pub spec fn paths(nodes: [Node], from: Int, to: Int) -> Int {
  opaque

  claim result >= 0 and (to <= from or result == 0) and (to != from or result == 1)

  if to == from { 1 } else { paths_to(nodes, to).get(from) else 0 }
}

// The same, from each node.
spec fn paths_to(nodes: [Node], to: Int) -> [Int] {
  claim result.size == nodes.size
  claim every from, count in result {
    count >= 0 and (to <= from or count == 0) and (to != from or count == 1)
  }

  last = nodes.last() else return []
  earlier = paths_to(nodes[..nodes.size - 1], to)
  earlier + [if earlier.size == to { 1 } else { last.operands.sum(id => earlier.get(id) else 0) }]
}

pub spec fn paths_from(nodes: [Node], ids: [NodeId], to: Int) -> Int {
  ids.sum(id => paths(nodes, id, to))
}

// Adding nodes makes no new paths from the old ones.
pub proof fn paths_stay(earlier: [Node], later: [Node], from: Int, to: Int) {
  require earlier.is_prefix_of(later), 0 <= from < earlier.size
  decreases later.size
  claim paths(later, from, to) == paths(earlier, from, to)

  if later.size > earlier.size { paths_stay(earlier, later[..later.size - 1], from, to) }
}

pub proof fn paths_of_node(tree: Tree, from: Int, to: Int) {
  require 0 <= from < tree.nodes.size
  claim paths(tree.nodes, from, to)
    == if to == from { 1 } else { paths_from(tree.nodes, tree.nodes[from].operands, to) }
  claim if to >= from { paths_from(tree.nodes, tree.nodes[from].operands, to) == 0 }

  paths_stay(tree.nodes[..from + 1], tree.nodes, from, to)
  prove every id in tree.nodes[from].operands {
    paths(tree.nodes, id, to) == (paths_to(tree.nodes[..from], to).get(id) else 0)
  }
}

pub proof fn paths_from_stay(earlier: [Node], later: [Node], ids: [NodeId], to: Int) {
  require earlier.is_prefix_of(later), every id in ids { id < earlier.size }
  claim paths_from(later, ids, to) == paths_from(earlier, ids, to)
  claim if to >= earlier.size { paths_from(later, ids, to) == 0 }

  prove every id in ids { paths(later, id, to) == paths(earlier, id, to) } by {
    paths_stay(earlier, later, id, to)
  }
}

// The number of paths whose last step is from one of the first `users` nodes.
spec fn paths_via(nodes: [Node], from: Int, to: Int, users: Int) -> Int {
  require 0 <= users <= nodes.size
  decreases users
  claim result >= 0

  if users == 0 { return 0 }
  paths_via(nodes, from, to, users - 1)
    + paths(nodes, from, users - 1) * uses_by(nodes[users - 1], to)
}

spec fn uses_by(node: Node, id: Int) -> Int {
  claim result >= 0

  node.operands.count(each => each == id)
}

proof fn paths_via_operands(tree: Tree, from: Int, to: Int, users: Int) {
  require 0 <= from < tree.nodes.size, 0 <= users <= tree.nodes.size
  decreases users
  claim paths_via(tree.nodes, from, to, users)
    == (if from < users { uses_by(tree.nodes[from], to) } else { 0 })
      + tree.nodes[from].operands.sum(operand => paths_via(tree.nodes, operand, to, users))

  if users > 0 {
    paths_via_operands(tree, from, to, users - 1)
    paths_of_node(tree, from, users - 1)
    paths_via_one_more(tree.nodes, tree.nodes[from].operands, to, users)
  }
}

proof fn paths_via_one_more(nodes: [Node], ids: [NodeId], to: Int, users: Int) {
  require 0 < users <= nodes.size
  decreases ids.size
  claim ids.sum(id => paths_via(nodes, id, to, users))
    == ids.sum(id => paths_via(nodes, id, to, users - 1))
      + paths_from(nodes, ids, users - 1) * uses_by(nodes[users - 1], to)

  if ids.size > 0 { paths_via_one_more(nodes, ids[..ids.size - 1], to, users) }
}

// Paths can be counted by their last step as well as by their first.
proof fn paths_by_last_step(tree: Tree, from: Int, to: Int) {
  require 0 <= from < tree.nodes.size
  decreases from
  claim paths(tree.nodes, from, to)
    == paths_via(tree.nodes, from, to, tree.nodes.size) + if to == from { 1 } else { 0 }

  operands = tree.nodes[from].operands
  prove every operand in operands {
    paths(tree.nodes, operand, to)
      == paths_via(tree.nodes, operand, to, tree.nodes.size) + if operand == to { 1 } else { 0 }
  } by {
    paths_by_last_step(tree, operand, to)
  }

  paths_of_node(tree, from, to)
  paths_via_operands(tree, from, to, tree.nodes.size)
}

proof fn paths_via_are_uses(tree: Tree, to: Int, users: Int) {
  require 0 <= to, 0 <= users <= tree.nodes.size, has_one_path_to(tree.nodes, to + 1)
  decreases users
  claim paths_via(tree.nodes, tree.nodes.size - 1, to, users) == use_count(tree.nodes[..users], to)

  if users > 0 {
    paths_via_are_uses(tree, to, users - 1)
    prove if users - 1 <= to { uses_by(tree.nodes[users - 1], to) == 0 }
  }
}

// Whether there's just one path from the last node to each node from `first` on.
pub spec fn has_one_path_to(nodes: [Node], first: Int) -> Bool {
  every to in first..nodes.size { paths(nodes, nodes.size - 1, to) == 1 }
}

pub proof fn one_tree_has_one_path(tree: Tree, first: Int) {
  require is_one_tree(tree), 0 <= first < tree.nodes.size
  decreases tree.nodes.size - first
  claim has_one_path_to(tree.nodes, first)

  if first < tree.nodes.size - 1 {
    one_tree_has_one_path(tree, first + 1)
    paths_via_are_uses(tree, first, tree.nodes.size)
    paths_by_last_step(tree, tree.nodes.size - 1, first)
  }
}

proof fn one_path_makes_one_tree(tree: Tree) {
  require tree.nodes.size > 0, has_one_path_to(tree.nodes, 0)
  claim is_one_tree(tree)

  prove every id in 0..tree.nodes.size - 1 { use_count(tree.nodes, id) == 1 } by {
    paths_via_are_uses(tree, id, tree.nodes.size)
    paths_by_last_step(tree, tree.nodes.size - 1, id)
  }
}

proof fn paths_via_user(nodes: [Node], from: Int, to: NodeId, user: Int, users: Int) {
  require 0 <= user < users <= nodes.size, nodes[user].operands.has(to)
  decreases users
  claim paths_via(nodes, from, to, users) >= paths(nodes, from, user)

  if user < users - 1 { paths_via_user(nodes, from, to, user, users - 1) }
}

// If each marked node is the root or has a marked user, there's a path from the root to each.
proof fn marked_are_reached(tree: Tree, root: NodeId, is_marked: [Bool], id: NodeId) {
  require root < tree.nodes.size, is_marked.size == tree.nodes.size
  require id < tree.nodes.size, is_marked[id]
  require every other in 0..tree.nodes.size {
    if is_marked[other] { other == root or tree.has_marked_user(other, is_marked, 0) }
  }

  decreases tree.nodes.size - id
  claim paths(tree.nodes, root, id) >= 1

  prove every user in 0..tree.nodes.size {
    if is_marked[user] and tree.nodes[user].operands.has(id) { paths(tree.nodes, root, id) >= 1 }
  } by {
    marked_are_reached(tree, root, is_marked, user)
    paths_via_user(tree.nodes, root, id, user, tree.nodes.size)
    paths_by_last_step(tree, root, id)
  }
}

// Whether the node `copy` has the same paths as `original`, if `origins` says which of the source's
// nodes each copied one stands for.
spec fn has_same_paths(
  copies: [Node],
  copied: Int,
  source: [Node],
  original: Int,
  origins: [Int],
) -> Bool {
  opaque
  every to, origin in origins { paths(copies, copied, to) == paths(source, original, origin) }
}

proof fn copy_has_same_paths(
  before: Tree,
  after: Tree,
  source: Tree,
  id: Int,
  operands: [NodeId],
  origins: [Int],
) {
  require 0 <= id < source.nodes.size, origins.size == before.nodes.size
  require every origin in origins { origin < id }
  require before.nodes.is_prefix_of(after.nodes), after.nodes.size == before.nodes.size + 1
  require after.nodes[before.nodes.size].operands == operands
  require operands.size == source.nodes[id].operands.size
  require every at, operand in operands {
    has_same_paths(before.nodes, operand, source.nodes, source.nodes[id].operands[at], origins)
  }

  claim has_same_paths(after.nodes, before.nodes.size, source.nodes, id, origins + [id])

  prove every to, origin in origins {
    paths(after.nodes, before.nodes.size, to) == paths(source.nodes, id, origin)
  } by {
    paths_of_node(after, before.nodes.size, to)
    paths_of_node(source, id, origin)
    paths_from_stay(before.nodes, after.nodes, operands, to)
    prove operands.map(operand => paths(before.nodes, operand, to))
      == source.nodes[id].operands.map(operand => paths(source.nodes, operand, origin))
  }
}

proof fn same_paths_stay(
  before: [Node],
  after: [Node],
  copied: Int,
  source: [Node],
  original: Int,
  origins: [Int],
  id: Int,
) {
  require before.is_prefix_of(after), origins.size == before.size
  require 0 <= copied < before.size, original < id
  require has_same_paths(before, copied, source, original, origins)
  claim has_same_paths(after, copied, source, original, origins + [id])
}

proof fn copy_is_one_tree(
  kept: Tree,
  source: Tree,
  root: NodeId,
  is_needed: [Bool],
  origins: [Int],
) {
  require root < source.nodes.size, is_needed.size == source.nodes.size
  require every other in 0..source.nodes.size {
    if is_needed[other] { other == root or source.has_marked_user(other, is_needed, 0) }
  }

  require kept.nodes.size > 0, origins.size == kept.nodes.size
  require every origin in origins { 0 <= origin <= root and is_needed[origin] }
  require has_same_paths(kept.nodes, kept.nodes.size - 1, source.nodes, root, origins)
  require source.shares_nothing_under(root)
  claim is_one_tree(kept)

  prove every to, origin in origins { paths(kept.nodes, kept.nodes.size - 1, to) == 1 } by {
    marked_are_reached(source, root, is_needed, origin)
  }

  one_path_makes_one_tree(kept)
}
