// Leaves out the nodes that no result needs, so that what remains can be regrouped as a block.
//
// A node is *needed* if it's a result, or is an operand of a needed node.

part proofs/remainders, proofs/renumbering

import ./answers { Baseline, carried, old_id, whole_block }
import ./blocks
import ./chains
import ./terms
import ./trees { Node, NodeId, Tree, ids_where, is_in_fixed_group, use_count }

// The needed nodes, in their old order. What remains of each fixed group has a mark at its top.
pub data Remainder {
  tree: Tree,
  results: List<NodeId>,

  // Only these go by old id. They say whether each node remains, and if so, its id here.
  is_needed: List<Bool>,
  ids: List<NodeId>,
}

pub fn remainder_of(tree: Tree, results: [NodeId]) -> Remainder {
  proved require blocks.has_results(tree, results)
  claim is_remainder(result, tree, results)

  is_needed = find_needed(tree, results)
  var (remaining, ids) = tree.only(is_needed)
  spec needed = remaining
  is_top = find_outermost(tree, blocks.find_fixed(tree), is_needed)
  prove is_top == outermost_flags(tree, results)
  remaining.fix(of_needed(is_top, is_needed))
  remaining_results = trees.renumber(results, ids)
  proof marks_go_on_copy(needed, remaining, ids, tree, results)
  proof needed_nodes_are_a_block(remaining, remaining_results, ids, tree, results)
  Remainder { tree: remaining, results: remaining_results, is_needed, ids }
}

// Takes the new id of each remaining node, and returns that of each old one.
pub fn Remainder.by_old_id(self, new_ids: [NodeId?]) -> List<NodeId?> {
  proved require @ids.size == @is_needed.size
    and every id, needed in @is_needed { not needed or @ids[id] < new_ids.size }
  claim result.size == @ids.size and every id, needed in @is_needed {
    result[id] == if needed { new_ids[@ids[id]] } else { none }
  }

  List.filled_by(@ids.size, id => if @is_needed[id] { new_ids[@ids[id]] } else { none })
}

// Says of each node whether it's needed.
fn find_needed(tree: Tree, results: [NodeId]) -> List<Bool> {
  proved require blocks.has_results(tree, results)
  claim result == needed_flags(tree, results) and tree.has_all_operands(result)

  is_needed = tree.with_descendants(tree.flags_at(results))
  proof finds_needed_nodes(is_needed, tree, results, 0)
  is_needed
}

// Says of each node whether it's in a fixed group, but isn't an operand of a needed node that is.
fn find_outermost(tree: Tree, is_fixed: [Bool], is_needed: [Bool]) -> List<Bool> {
  require is_fixed.size == tree.nodes.size, is_needed.size == tree.nodes.size
  claim result.size == tree.nodes.size and every id in 0..tree.nodes.size {
    result[id]
      == (is_fixed[id] and not any user in 0..tree.nodes.size {
        is_fixed[user] and is_needed[user] and tree.nodes[user].operands.has(id)
      })
  }

  var is_outermost = copy is_fixed
  for id, node in tree.nodes {
    if not is_needed[id] or not is_fixed[id] { continue }
    for operand in node.operands { is_outermost[operand] = false }
  }

  is_outermost
}

// Takes a flag for each node, and returns those of the needed ones.
fn of_needed(flags: [Bool], is_needed: [Bool]) -> List<Bool> {
  require flags.size == is_needed.size
  claim result == ids_where(is_needed).map(id => flags[id])

  var found = List<Bool>()
  for id, flag in flags {
    if is_needed[id] { found.push(flag) }
  }

  found
}

// The claims on leaving nodes out are written in terms of these definitions. Their ids are those of
// the block as it was given.

// All that leaving nodes out changes about a good answer, next to `answers.whole_block`. Only the
// needed nodes and their uses count, and what's needed of a fixed group gets marks of its own.
pub spec fn needed_part(tree: Tree, results: [NodeId]) -> Baseline {
  Baseline {
    tree: with_new_marks(tree, results),
    results,
    is_needed: needed_flags(tree, results),
    needed_nodes: needed_nodes(tree, results),
    is_fixed: range_list(0, tree.nodes.size).map(id => stays_fixed(tree, results, id)),
  }
}

spec fn needs(tree: Tree, results: [NodeId], id: Int) -> Bool {
  require 0 <= id < tree.nodes.size
  decreases tree.nodes.size - id

  results.any(listed => listed == id) or any user in id + 1..tree.nodes.size {
    tree.nodes[user].operands.any(operand => operand == id) and needs(tree, results, user)
  }
}

spec fn needed_flags(tree: Tree, results: [NodeId]) -> [Bool] {
  range_list(0, tree.nodes.size).map(id => needs(tree, results, id))
}

// Whether a node is an operand of a needed one that's in a fixed group.
spec fn has_fixed_user(tree: Tree, results: [NodeId], id: NodeId) -> Bool {
  any user in 0..tree.nodes.size {
    is_in_fixed_group(tree.nodes, user)
      and needs(tree, results, user)
      and tree.nodes[user].operands.has(id)
  }
}

spec fn is_outermost(tree: Tree, results: [NodeId], id: Int) -> Bool {
  require 0 <= id < tree.nodes.size

  is_in_fixed_group(tree.nodes, id) and not has_fixed_user(tree, results, id)
}

spec fn outermost_flags(tree: Tree, results: [NodeId]) -> [Bool] {
  range_list(0, tree.nodes.size).map(id => is_outermost(tree, results, id))
}

// The nodes as they were given, with a mark on the outermost operations of what's needed of each
// fixed group.
spec fn with_new_marks(tree: Tree, results: [NodeId]) -> Tree {
  tree.with_fixed(outermost_flags(tree, results))
}

spec fn needed_nodes(tree: Tree, results: [NodeId]) -> [Node] {
  trees.nodes_at(with_new_marks(tree, results).nodes, ids_where(needed_flags(tree, results)))
}

// An operation stays in a fixed group if it was in one, and an input only along with a user.
spec fn stays_fixed(tree: Tree, results: [NodeId], id: Int) -> Bool {
  require 0 <= id < tree.nodes.size

  is_in_fixed_group(tree.nodes, id)
    and (tree.nodes[id].kind is not :input(_) or has_fixed_user(tree, results, id))
}
