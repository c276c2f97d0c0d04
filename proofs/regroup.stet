// The lemmas that lead from what's known of the rebuilt nodes to what the calls claim.

part of regroup

// A tree is a block with one result, which is its last node, and with no labels.
proof fn one_tree_stays_one(tree: Tree, regrouped: Tree, new_ids: [NodeId?]) {
  require is_one_tree(tree)
  require answers.has_same_nodes(regrouped, new_ids, whole_block(tree, [tree.nodes.size - 1]))
  require new_ids[tree.nodes.size - 1] is not none

  spec labels = answers.carried(terms.no_labels(), new_ids, regrouped)
  spec root = regrouped.nodes.size - 1

  claim is_one_tree(regrouped) and new_ids[tree.nodes.size - 1] is some(at) and at == root
  claim regrouped.terms(labels) == regrouped.terms(terms.no_labels())

  trees.later_nodes_are_unused(regrouped, root)
  prove every id in 0..root { use_count(regrouped.nodes, id) == 1 }

  terms.terms_stay(regrouped.nodes, labels, regrouped.nodes, terms.no_labels())
}

// Each new node is a result or an operand, so none is left unused.
proof fn rebuilt_nodes_are_a_block(rebuilt: chains.Rebuilt, block: Block) {
  require answers.has_same_nodes(rebuilt.tree, rebuilt.new_ids, block.baseline())
  require rebuilt.results.size == block.results.size
  require every at, id in block.results { rebuilt.new_ids[id] == rebuilt.results[at] }
  claim blocks.is_block(rebuilt.tree, rebuilt.results)

  prove every at in 0..rebuilt.tree.nodes.size {
    rebuilt.results.has(at) or use_count(rebuilt.tree.nodes, at) > 0
  } by {
    // A node that an old id leads to is used as that one was.
    if answers.old_id(rebuilt.new_ids, at) is some(id) {
      prove block.results.has(id) or use_count(block.tree.nodes, id) > 0
      prove use_count(rebuilt.tree.nodes, at) == use_count(block.tree.nodes, id)
    }
  }
}

proof fn kept_values_are_unbeaten(rebuilt: chains.Rebuilt, block: Block) {
  spec baseline = block.baseline()
  spec labels = baseline.labels()

  require block.labels == labels, every id, kept in block.is_kept { kept == baseline.keeps(id) }
  require answers.has_expected_ids(rebuilt.new_ids, baseline, labels)
  require answers.has_same_values(rebuilt.tree, rebuilt.new_ids, baseline, labels)
  require chains.has_tight_values(rebuilt.tree, rebuilt.new_ids, block)

  claim answers.has_unbeaten_values(rebuilt.tree, rebuilt.new_ids, baseline)

  before = block.tree.terms(labels)
  new_labels = answers.carried(labels, rebuilt.new_ids, rebuilt.tree)
  prove every id, new_id in rebuilt.new_ids {
    if block.is_kept[id] and new_id is some(at) {
      finishes.is_unbeaten_in_any_block(rebuilt.tree.nodes[at].ready, before[id])
    }
  } by {
    if new_id is some(own) {
      finishes.tight_value_is_unbeaten(before[id], rebuilt.tree, new_labels, own)
    }
  }
}

// A good plan for the nodes that remain is good for those that were given, once it has their ids.
proof fn plan_is_good_by_old_ids(
  plan: BlockPlan,
  new_ids: [NodeId?],
  rest: remainders.Remainder,
  tree: Tree,
  results: [NodeId],
) {
  require remainders.is_remainder(rest, tree, results), is_good_plan(plan, rest.baseline())
  require remainders.leads_through(plan.tree, plan.new_ids, new_ids, rest)
  claim is_good_plan(BlockPlan { ..plan, new_ids }, remainders.needed_part(tree, results))

  remainders.needed_nodes_remain(rest, tree, results)
  remainders.old_ids_lead_to_same_nodes(plan.tree, plan.new_ids, new_ids, rest, tree, results)
  remainders.old_ids_lead_to_same_values(plan.tree, plan.new_ids, new_ids, rest, tree, results)
  remainders.old_ids_lead_to_same_protection(plan.tree, plan.new_ids, new_ids, rest, tree, results)
}
