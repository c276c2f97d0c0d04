// Leaves out the nodes that no result needs, so that what remains can be regrouped as a block.

import ./blocks { NotABlock }
import ./chains
import ./trees { NodeId, Tree }

// The needed nodes, in their old order. The results and the flags go by their ids here.
pub data Remainder {
  tree: Tree,
  results: List<NodeId>,
  is_kept: List<Bool>,   // The kept values, and the parts of a fixed group that have lost a user.
  is_fixed: List<Bool>,  // The nodes that were in a fixed group, even if its top was left out.
  ids: List<NodeId?>,    // The id here of each old node that's needed.
}

pub fn remainder_of(tree: Tree, results: [NodeId]) -> Remainder fails NotABlock {
  is_needed = blocks.find_needed(tree, results)
  (remaining, ids) = tree.only(is_needed)
  remaining_results = trees.renumber(results, ids)
  is_kept = blocks.find_kept(remaining, remaining_results)

  // A chain stops at the top of a fixed group. Where that's gone, it has to stop at the parts.
  is_fixed = chains.find_fixed(tree)
  is_part = of_needed(find_fixed_parts(tree, is_fixed, is_needed), is_needed)
  Remainder {
    tree: remaining,
    results: remaining_results,
    is_kept: List.filled_by(is_kept.size, at => is_kept[at] or is_part[at]),
    is_fixed: of_needed(is_fixed, is_needed),
    ids: List.filled_by(ids.size, id => if is_needed[id] { ids[id] } else { none }),
  }
}

// Says of each node whether it's an operand of a node in a fixed group that's left out.
fn find_fixed_parts(tree: Tree, is_fixed: [Bool], is_needed: [Bool]) -> List<Bool> {
  require is_fixed.size == tree.nodes.size, is_needed.size == tree.nodes.size

  var is_part = List.filled(tree.nodes.size, false)
  for id, node in tree.nodes {
    if is_needed[id] or not is_fixed[id] { continue }
    for operand in node.operands { is_part[operand] = true }
  }

  is_part
}

// Takes a flag for each node, and returns those of the needed ones.
fn of_needed(flags: [Bool], is_needed: [Bool]) -> List<Bool> {
  require flags.size == is_needed.size

  var found = List<Bool>()
  for id, flag in flags {
    if is_needed[id] { found.push(flag) }
  }

  found
}
