// Checks that some nodes and results are a block, and finds the values that it keeps.
//
// A value is *kept* if it's a result, or is an operand more than once.

import ./finishes
import ./regroup { NotABlock }
import ./terms { Label, Labels }
import ./trees { NodeId, Tree, use_count }

// Says of each node whether it's kept.
pub fn find_kept(tree: Tree, results: [NodeId]) -> List<Bool> fails NotABlock {
  claim succeeds == is_block(tree, results)
  claim if fails NotABlock(reason) { is_first_fault(reason, tree, results) }
  claim if succeeds {
    result.size == tree.nodes.size
      and every id in 0..tree.nodes.size { result[id] == keeps(tree, results, id) }
  }

  check_results(tree, results)
  var is_kept = tree.flags_at(results)
  var is_used = copy is_kept
  for done, node in tree.nodes {
    invariant every id in 0..tree.nodes.size {
      count = use_count(tree.nodes[..done], id)
      is_used[id] == (results.has(id) or count > 0)
        and is_kept[id] == (results.has(id) or count > 1)
    }

    for at, operand in node.operands {
      invariant every id in 0..tree.nodes.size {
        count = use_count(tree.nodes[..done], id) + node.operands[..at].count(each => each == id)
        is_used[id] == (results.has(id) or count > 0)
          and is_kept[id] == (results.has(id) or count > 1)
      }

      if is_used[operand] { is_kept[operand] = true }
      is_used[operand] = true
    }
  }

  if is_used.find(false) is some(id) { fail :unused(id) }
  is_kept
}

// Refuses a list of results that's empty, or that has an id which isn't a node's.
pub fn check_results(tree: Tree, results: [NodeId]) fails NotABlock {
  claim succeeds == has_results(tree, results)
  claim if fails NotABlock(reason) {
    reason is not :unused(_) and is_first_fault(reason, tree, results)
  }

  if results.is_empty() { fail :no_results }
  if results.first_where(id => id >= tree.nodes.size) is some(id) { fail :unknown_result(id) }
}

// The claims above are written in terms of these definitions.

pub spec fn is_block(tree: Tree, results: [NodeId]) -> Bool {
  results.size > 0
    and are_nodes(results, tree)
    and every id in 0..tree.nodes.size { uses(tree, results, id) }
}

pub spec fn has_results(tree: Tree, results: [NodeId]) -> Bool {
  results.size > 0 and are_nodes(results, tree)
}

// Whether a refusal names a fault that's really there, and none that's checked before it is.
pub spec fn is_first_fault(reason: NotABlock, tree: Tree, results: [NodeId]) -> Bool {
  match reason {
    :no_results => results.size == 0
    :unknown_result(id) => id >= tree.nodes.size
      and any at, listed in results { listed == id and are_nodes(results[..at], tree) }
    :unused(id) => results.size > 0
      and are_nodes(results, tree)
      and id < tree.nodes.size
      and not uses(tree, results, id)
      and every lower in 0..id { uses(tree, results, lower) }
  }
}

spec fn are_nodes(ids: [NodeId], tree: Tree) -> Bool {
  every id in ids { id < tree.nodes.size }
}

spec fn uses(tree: Tree, results: [NodeId], id: NodeId) -> Bool {
  results.has(id) or use_count(tree.nodes, id) > 0
}

pub spec fn keeps(tree: Tree, results: [NodeId], id: NodeId) -> Bool {
  results.has(id) or use_count(tree.nodes, id) > 1
}

// Each kept value and each input is labeled with its id, so that no other can stand in for it.
pub spec fn labels_of(tree: Tree, results: [NodeId]) -> Labels {
  Labels { by_id: range_list(0, tree.nodes.size).map(id => label_of(tree, results, id)) }
}

spec fn label_of(tree: Tree, results: [NodeId], id: Int) -> Label? {
  require 0 <= id < tree.nodes.size

  if not keeps(tree, results, id) and tree.nodes[id].kind is not :input(_) { return none }
  Label { number: id, is_fixed: trees.is_in_fixed_group(tree.nodes, id) }
}

// The same labels, on the new nodes that the old ids lead to.
pub spec fn carried(labels: Labels, new_ids: [NodeId?], regrouped: Tree) -> Labels {
  Labels {
    by_id: range_list(0, regrouped.nodes.size).map(at => labels.at(try old_id(new_ids, at))),
  }
}

pub spec fn old_id(new_ids: [NodeId?], at: Int) -> Int? {
  new_ids.find_where(new_id => new_id is some(own) and own == at)
}

// Whether the old ids that lead nowhere are all of unlabeled, associative operations.
pub spec fn lacks_only_links(new_ids: [NodeId?], tree: Tree, labels: Labels) -> Bool {
  new_ids.size == tree.nodes.size and every id, new_id in new_ids {
    new_id is not none
      or (labels.at(id) is none
        and tree.nodes[id].kind is :operation(operator)
        and operator.is_associative)
  }
}

// Whether each old id leads to a node of its own, if any, which is of the same kind, is no later
// and is an operand just as often. Any other new node is an operand once.
pub spec fn has_same_nodes(regrouped: Tree, new_ids: [NodeId?], tree: Tree) -> Bool {
  new_ids.size == tree.nodes.size
    and (every id, new_id in new_ids {
      if new_id is some(at) {
        at < regrouped.nodes.size
          and old_id(new_ids, at) == id
          and regrouped.nodes[at].kind == tree.nodes[id].kind
          and regrouped.nodes[at].ready <= tree.nodes[id].ready
          and use_count(regrouped.nodes, at) == use_count(tree.nodes, id)
      }
    })
    and every at in 0..regrouped.nodes.size {
      old_id(new_ids, at) is not none or use_count(regrouped.nodes, at) == 1
    }
}

// Whether each node that an old id leads to is a regrouping of the old one, and is just the same if
// that's in a fixed group.
pub spec fn has_same_values(
  regrouped: Tree,
  new_ids: [NodeId?],
  tree: Tree,
  labels: Labels,
) -> Bool {
  before = tree.terms(labels)
  after = regrouped.terms(carried(labels, new_ids, regrouped))
  new_ids.size == tree.nodes.size and every id, new_id in new_ids {
    if new_id is some(at) {
      at < after.size
        and terms.is_regrouping(before[id], after[at])
        and (not trees.is_in_fixed_group(tree.nodes, id) or after[at] == before[id])
    }
  }
}

// Whether each node that was in a fixed group leads to one that's in a fixed group, and no others
// are.
pub spec fn has_same_protection(regrouped: Tree, new_ids: [NodeId?], tree: Tree) -> Bool {
  fixes_nothing_free(regrouped, new_ids, tree) and every id, new_id in new_ids {
    if trees.is_in_fixed_group(tree.nodes, id) { is_protected(regrouped, new_id) }
  }
}

pub spec fn is_protected(tree: Tree, id: NodeId?) -> Bool {
  id is some(at) and at < tree.nodes.size and trees.is_in_fixed_group(tree.nodes, at)
}

// Whether each new node that's in a fixed group comes from an old one that was.
pub spec fn fixes_nothing_free(regrouped: Tree, new_ids: [NodeId?], tree: Tree) -> Bool {
  new_ids.size == tree.nodes.size and every at in 0..regrouped.nodes.size {
    if trees.is_in_fixed_group(regrouped.nodes, at) {
      old_id(new_ids, at) is some(id) and trees.is_in_fixed_group(tree.nodes, id)
    }
  }
}

// Whether each kept value leads to a node, and no allowed regrouping of it is ready before that is.
pub spec fn has_unbeaten_values(
  regrouped: Tree,
  new_ids: [NodeId?],
  tree: Tree,
  results: [NodeId],
) -> Bool {
  before = tree.terms(labels_of(tree, results))
  new_ids.size == tree.nodes.size and every id in 0..tree.nodes.size {
    if keeps(tree, results, id) {
      new_ids[id] is some(at)
        and at < regrouped.nodes.size
        and finishes.is_unbeaten_in_any_block(regrouped.nodes[at].ready, before[id])
    }
  }
}
