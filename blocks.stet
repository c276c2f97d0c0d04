// Checks that some nodes and results are a block, and finds its kept values and its fixed groups.
//
// A value is *kept* if it's a result, or is an operand more than once.

part proofs/blocks

import ./answers { Baseline, whole_block }

// The refusals have to be declared in the public module, or no wrapper could pass them to Python.
import ./regroup { NotABlock }
import ./terms { Labels }
import ./trees { NodeId, Tree, keeps_all_shared, use_count }

// A block that has been checked, with all that has to be known of its nodes to rebuild it.
pub type Block {
  pub readonly tree: read Tree,
  pub readonly results: [NodeId],
  pub readonly is_kept: List<Bool>,        // For each node, whether chains have to stop there.
  pub readonly is_fixed: List<Bool>,       // For each node, whether it's in a fixed group.
  pub readonly labels: ProofOnly<Labels>,  // terms.stet says what these mean.
} where is_kept.size == tree.nodes.size and is_fixed.size == tree.nodes.size
  claim is_block(@tree, @results) and uses_others_once(@is_kept, @tree, @results)
  claim flags_fixed(@is_fixed, @tree, @is_kept)
  claim are_labels_for(@labels, @tree, @is_kept, @is_fixed)

pub fn Block.new(tree: Tree, results: [NodeId]) -> Block fails NotABlock {
  claim succeeds == is_block(tree, results)
  claim if fails NotABlock(reason) { is_first_fault(reason, tree, results) }
  claim if succeeds {
    result.is_of(tree, results, whole_block(tree, results).labels())
  }

  claim if succeeds {
    every id in 0..tree.nodes.size { result.is_kept[id] == whole_block(tree, results).keeps(id) }
  }

  is_kept = find_kept(tree, results)
  is_fixed = find_fixed(tree)
  proof fixed_groups_are_flagged(is_fixed, tree, is_kept)
  Block {
    tree,
    results,
    is_kept,
    is_fixed,
    labels: proof_only(whole_block(tree, results).labels()),
  }
}

// One tree shares no node, so no chain has to stop early, and no value needs a label.
pub fn Block.of_one_tree(tree: Tree, results: [NodeId]) -> Block {
  proved require trees.is_one_tree(tree) and results == [tree.nodes.size - 1]
  claim result.is_of(tree, results, terms.no_labels())

  is_kept = List.filled(tree.nodes.size, false)
  is_fixed = find_fixed(tree)
  proof fixed_groups_are_flagged(is_fixed, tree, is_kept)
  Block { tree, results, is_kept, is_fixed, labels: proof_only(terms.no_labels()) }
}

// Says of each node whether it's kept.
pub fn find_kept(tree: Tree, results: [NodeId]) -> List<Bool> fails NotABlock {
  claim succeeds == is_block(tree, results)
  claim if fails NotABlock(reason) { is_first_fault(reason, tree, results) }
  claim if succeeds {
    result.size == tree.nodes.size
      and every id in 0..tree.nodes.size { result[id] == whole_block(tree, results).keeps(id) }
  }

  check_results(tree, results)
  var is_kept = tree.flags_at(results)
  var is_used = copy is_kept
  for done, node in tree.nodes {
    invariant every id in 0..tree.nodes.size {
      count = use_count(tree.nodes[..done], id)
      is_used[id] == (results.has(id) or count > 0)
        and is_kept[id] == (results.has(id) or count > 1)
    }

    for at, operand in node.operands {
      invariant every id in 0..tree.nodes.size {
        count = use_count(tree.nodes[..done], id) + node.operands[..at].count(each => each == id)
        is_used[id] == (results.has(id) or count > 0)
          and is_kept[id] == (results.has(id) or count > 1)
      }

      if is_used[operand] { is_kept[operand] = true }
      is_used[operand] = true
    }
  }

  if is_used.find(false) is some(id) { fail :unused(id) }
  is_kept
}

// Refuses a list of results that's empty, or that has an id which isn't a node's.
pub fn check_results(tree: Tree, results: [NodeId]) fails NotABlock {
  claim succeeds == has_results(tree, results)
  claim if fails NotABlock(reason) {
    reason is not :unused(_) and is_first_fault(reason, tree, results)
  }

  if results.is_empty() { fail :no_results }
  if results.first_where(id => id >= tree.nodes.size) is some(id) { fail :unknown_result(id) }
}

// Says of each node whether it's in a fixed group.
pub fn find_fixed(tree: Tree) -> List<Bool> {
  claim result.size == tree.nodes.size
  claim every id in 0..tree.nodes.size { result[id] == trees.is_in_fixed_group(tree.nodes, id) }

  is_fixed = tree.with_descendants(tree.nodes.map(node => node.kind is :fixed(_)))
  proof finds_fixed_groups(is_fixed, tree, 0)
  is_fixed
}

// The claims above are written in terms of these definitions.

// What the rebuilding is held to, which takes the block's word for what's fixed.
pub spec fn Block.baseline(self) -> Baseline {
  Baseline { ..whole_block(@tree, @results), is_fixed: @is_fixed }
}

spec fn Block.is_of(self, tree: Tree, results: [NodeId], labels: Labels) -> Bool {
  identical(@baseline(), whole_block(tree, results)) and @labels == labels
}

pub spec fn is_block(tree: Tree, results: [NodeId]) -> Bool {
  results.size > 0
    and are_nodes(results, tree)
    and every id in 0..tree.nodes.size { uses(tree, results, id) }
}

pub spec fn has_results(tree: Tree, results: [NodeId]) -> Bool {
  results.size > 0 and are_nodes(results, tree)
}

// Whether a refusal names a fault that's really there, and none that's checked before it is.
pub spec fn is_first_fault(reason: NotABlock, tree: Tree, results: [NodeId]) -> Bool {
  match reason {
    :no_results => results.size == 0
    :unknown_result(id) => id >= tree.nodes.size
      and any at, listed in results { listed == id and are_nodes(results[..at], tree) }
    :unused(id) => results.size > 0
      and are_nodes(results, tree)
      and id < tree.nodes.size
      and not uses(tree, results, id)
      and every lower in 0..id { uses(tree, results, lower) }
  }
}

spec fn are_nodes(ids: [NodeId], tree: Tree) -> Bool {
  every id in ids { id < tree.nodes.size }
}

spec fn uses(tree: Tree, results: [NodeId], id: NodeId) -> Bool {
  results.has(id) or use_count(tree.nodes, id) > 0
}

// Whether each node that isn't kept is either a result or an operand, just once.
spec fn uses_others_once(is_kept: [Bool], tree: Tree, results: [NodeId]) -> Bool {
  is_kept.size == tree.nodes.size and every id, kept in is_kept {
    kept or use_count(tree.nodes, id) == if results.any(each => each == id) { 0 } else { 1 }
  }
}

// Whether the flags are on each fixed node, and on all that's under a flagged one. An operation
// outside a group can only use its top, or a part of it whose label is fixed.
spec fn flags_fixed(is_fixed: [Bool], tree: Tree, is_kept: [Bool]) -> Bool {
  opaque
  is_fixed.size == tree.nodes.size
    and is_kept.size == tree.nodes.size
    and every id, node in tree.nodes {
      (if node.kind is :fixed(_) {
        is_fixed[id]
      } else {
        not is_fixed[id] or is_kept[id] or use_count(tree.nodes, id) > 0
      })
        and every operand in node.operands {
          if is_fixed[id] {
            is_fixed[operand]
          } else {
            not is_fixed[operand] or is_kept[operand] or tree.nodes[operand].kind is :fixed(_)
          }
        }
    }
}

// Whether there's a label for each kept node, which says if it's in a fixed group, and none for any
// other operation.
spec fn are_labels_for(labels: Labels, tree: Tree, is_kept: [Bool], is_fixed: [Bool]) -> Bool {
  is_kept.size == tree.nodes.size
    and is_fixed.size == tree.nodes.size
    and every id, node in tree.nodes {
      match labels.at(id) {
        some(label) => (is_kept[id] or node.kind is :input(_)) and label.is_fixed == is_fixed[id]
        none => not is_kept[id]
      }
    }
}
