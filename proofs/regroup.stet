// The lemmas that lead from what's known of the rebuilt nodes to what the calls claim.

part of regroup

// A tree is a block with one result, which is its last node, and with no labels.
proof fn one_tree_stays_one(tree: Tree, regrouped: Tree, new_ids: [NodeId?]) {
  require is_one_tree(tree), blocks.has_same_nodes(regrouped, new_ids, tree)
  require new_ids[tree.nodes.size - 1] is not none

  spec labels = blocks.carried(terms.no_labels(), new_ids, regrouped)
  spec root = regrouped.nodes.size - 1

  claim is_one_tree(regrouped) and new_ids[tree.nodes.size - 1] is some(at) and at == root
  claim regrouped.terms(labels) == regrouped.terms(terms.no_labels())

  trees.later_nodes_are_unused(regrouped, root)
  prove every id in 0..root { use_count(regrouped.nodes, id) == 1 }

  terms.terms_stay(regrouped.nodes, labels, regrouped.nodes, terms.no_labels())
}

proof fn block_stays_one(tree: Tree, results: [NodeId], rebuilt: chains.Rebuilt) {
  require blocks.is_block(tree, results), blocks.has_same_nodes(rebuilt.tree, rebuilt.new_ids, tree)
  require rebuilt.results.size == results.size
  require every at, id in results { rebuilt.new_ids[id] == rebuilt.results[at] }
  claim blocks.is_block(rebuilt.tree, rebuilt.results)

  prove every at in 0..rebuilt.tree.nodes.size {
    rebuilt.results.has(at) or use_count(rebuilt.tree.nodes, at) > 0
  }
}

proof fn kept_values_are_unbeaten(
  tree: Tree,
  results: [NodeId],
  is_kept: [Bool],
  rebuilt: chains.Rebuilt,
) {
  spec labels = blocks.labels_of(tree, results)

  require is_kept.size == tree.nodes.size
  require every id in 0..tree.nodes.size { is_kept[id] == blocks.keeps(tree, results, id) }
  require blocks.lacks_only_links(rebuilt.new_ids, tree, labels)
  require blocks.has_same_values(rebuilt.tree, rebuilt.new_ids, tree, labels)
  require chains.has_tight_values(rebuilt.tree, rebuilt.new_ids, results, is_kept, labels)

  claim blocks.has_unbeaten_values(rebuilt.tree, rebuilt.new_ids, tree, results)

  new_labels = blocks.carried(labels, rebuilt.new_ids, rebuilt.tree)
  prove every id, new_id in rebuilt.new_ids {
    if is_kept[id] and new_id is some(at) {
      finishes.is_unbeaten_in_any_block(rebuilt.tree.nodes[at].ready, tree.terms(labels)[id])
    }
  } by {
    if new_id is some(own) {
      finishes.tight_value_is_unbeaten(tree.terms(labels)[id], rebuilt.tree, new_labels, own)
    }
  }
}
