// Shows that the nodes that no result reaches are just those that lost, and that what's known of
// the draft stays true once they're dropped.

part of chains

// Whether each node from `first` on either survives or has lost, once.
spec fn survive_or_lose(survives: [Bool], lost: [Int], first: Int) -> Bool {
  first >= 0 and every id in first..survives.size { lost.count_of(id) == one_if(not survives[id]) }
}

proof fn filter_keeps_count(ids: [Int], first: Int, id: Int) {
  claim ids.filter(each => each >= first).count_of(id)
    == if id >= first { ids.count_of(id) } else { 0 }
}

proof fn survivors_and_losers_are_all(survives: [Bool], lost: [Int], first: Int) {
  require survive_or_lose(survives, lost, first), every id in lost { 0 <= id < survives.size }

  spec all = range_list(0, survives.size)
  spec parts = ids_where(survives) + lost

  claim is_permutation(parts.filter(id => id >= first), all.filter(id => id >= first))

  prove every id in parts + all {
    parts.filter(each => each >= first).count_of(id)
      == all.filter(each => each >= first).count_of(id)
  } by {
    range_has_each_once(0, survives.size, id)
    filter_keeps_count(parts, first, id)
  }
}

spec fn uses_by(nodes: [Node], user: Int, id: Int) -> Int {
  if nodes.get(user) is some(node) { node.operands.count(each => each == id) } else { 0 }
}

proof fn earlier_nodes_are_no_users(tree: Tree, users: [Int], id: Int) {
  claim use_count(nodes_at(tree.nodes, users), id)
    == users.filter(user => user >= id + 1).sum(user => uses_by(tree.nodes, user, id))
  decreases users.size

  if users.last() is some(user) {
    earlier_nodes_are_no_users(tree, users[..users.size - 1], id)
  }
}

// Once that's known of the later nodes, a node's tally counts the survivors that use it.
proof fn tally_counts_surviving_users(draft: Tree, survives: [Bool], lost: [Int], id: Int) {
  require survives.size == draft.nodes.size, 0 <= id < survives.size
  require survive_or_lose(survives, lost, id + 1),
    every loser in lost { 0 <= loser < survives.size }

  spec uses = use_count(nodes_at(draft.nodes, ids_where(survives)), id)

  claim tally(draft.nodes, lost, id) == uses + lost.count_of(id) by {
    (all, parts) = (range_list(0, survives.size), ids_where(survives) + lost)
    survivors_and_losers_are_all(survives, lost, id + 1)
    earlier_nodes_are_no_users(draft, parts, id)
    earlier_nodes_are_no_users(draft, all, id)
    permutation_sum(
      parts.filter(user => user >= id + 1),
      all.filter(user => user >= id + 1),
      user => uses_by(draft.nodes, user, id),
    )
    prove nodes_at(draft.nodes, all) == draft.nodes
  }

  claim uses >= 0 and (uses > 0) == draft.has_flagged_user(id, survives, 0) by {
    counts_any_user(draft.nodes, ids_where(survives), id)
    prove every user in 0..survives.size {
      if survives[user] and draft.nodes[user].operands.has(id) { uses > 0 }
    } by {
      prove ids_where(survives).count_of(user) == 1
      prove ids_where(survives).has(user)
    }
  }
}

pub proof fn counts_any_user(nodes: [Node], users: [Int], id: NodeId) {
  require every user in users { 0 <= user < nodes.size }
  decreases users.size

  spec uses = use_count(nodes_at(nodes, users), id)

  claim uses >= 0 and (uses > 0) == any user in users { nodes[user].operands.has(id) }

  if users.size > 0 { counts_any_user(nodes, users[..users.size - 1], id) }
}

// By induction from the last node down.
proof fn just_the_lost_are_dropped(draft: Draft, block: Block, survives: [Bool], first: Int) {
  require is_finished(draft, block)
  require survives.size == draft.tree.nodes.size, 0 <= first <= survives.size
  require every id, is_survivor in survives {
    is_survivor
      == (block.results.any(listed => draft.ids[listed] == id)
        or draft.tree.has_flagged_user(id, survives, 0))
  }

  decreases survives.size - first
  claim survive_or_lose(survives, draft.history.lost, first)

  if first < survives.size {
    just_the_lost_are_dropped(draft, block, survives, first + 1)
    tally_counts_surviving_users(draft.tree, survives, draft.history.lost, first)
    times_lost = draft.history.lost.count_of(first)
    if draft.ids.find_where(id => id == first) is some(origin) {
      // A kept value never loses, and is a result or is used. Any other has one use or loss at
      // most.
      prove tally(draft.tree.nodes, draft.history.lost, first)
        == use_count(block.tree.nodes, origin)
      prove block.results.any(listed => draft.ids[listed] == first) == block.results.has(origin)
      prove if block.is_kept[origin] { times_lost == 0 }
    } else {
      // A node that no old id leads to either has one surviving user or has lost once.
      prove tally(draft.tree.nodes, draft.history.lost, first) == 1
    }
  }
}

// Whether these are the draft's nodes that haven't lost, and the ids that the old ones have there.
spec fn is_final(
  regrouped: Tree,
  new_ids: [NodeId?],
  draft: Draft,
  survives: [Bool],
  final_ids: [NodeId],
) -> Bool {
  draft.tree.has_all_operands(survives)
    and survive_or_lose(survives, draft.history.lost, 0)
    and regrouped.is_copy_of(draft.tree, ids_where(survives), final_ids)
    and new_ids.size == draft.ids.size
    and every done, id in draft.ids {
      id < survives.size and new_ids[done] == if survives[id] { final_ids[id] } else { none }
    }
}

// A surviving node of the draft is the new version of the same old node before and after.
proof fn old_id_stays(
  regrouped: Tree,
  new_ids: [NodeId?],
  draft: Draft,
  survives: [Bool],
  final_ids: [NodeId],
  tree: Tree,
  id: Int,
) {
  require is_final(regrouped, new_ids, draft, survives, final_ids),
    are_no_later(draft.tree, draft.ids, tree)
  require 0 <= id < survives.size, survives[id]
  claim every done, draft_id in draft.ids {
    (old_id(new_ids, final_ids[id]) == done) == (draft_id == id)
  }

  trees.chosen_are_copied(regrouped, draft.tree, survives, final_ids)
}

proof fn dropping_keeps_nodes(
  regrouped: Tree,
  new_ids: [NodeId?],
  draft: Draft,
  survives: [Bool],
  final_ids: [NodeId],
  block: Block,
) {
  spec nodes = draft.tree.nodes
  spec lost = draft.history.lost
  spec origins = ids_where(survives)

  require is_final(regrouped, new_ids, draft, survives, final_ids)
  require draft.ids.size == block.tree.nodes.size, are_no_later(draft.tree, draft.ids, block.tree)
  require are_carried(draft.history.labels, draft.ids, block.labels)
  require are_counted(draft.tree, draft.ids, lost, draft.history.labels, block.tree)

  claim has_expected_ids(new_ids, block.baseline(), block.labels) by {
    prove every id in draft.ids { survives[id] or lost.has(id) }
  }

  claim is_permutation(kinds_of(regrouped.nodes), kinds_of(block.tree.nodes)) by {
    all = range_list(0, nodes.size)
    survivors_and_losers_are_all(survives, lost, 0)
    prove is_permutation(origins + lost, all)
    prove nodes_at(nodes, all) == nodes
    prove is_permutation(nodes_at(nodes, origins + lost), nodes)
    prove kinds_of(nodes_at(nodes, origins + lost))
      == kinds_of(regrouped.nodes) + kinds_of(nodes_at(nodes, lost))
    prove is_permutation(
      kinds_of(regrouped.nodes) + kinds_of(nodes_at(nodes, lost)),
      kinds_of(nodes),
    )
  }

  claim has_same_nodes(regrouped, new_ids, block.baseline()) by {
    trees.chosen_are_copied(regrouped, draft.tree, survives, final_ids)
    prove every id, is_survivor in survives {
      if is_survivor {
        use_count(regrouped.nodes, final_ids[id]) == tally(nodes, lost, id)
      }
    } by {
      trees.copy_has_same_uses(regrouped, draft.tree, survives, final_ids, id)
      tally_counts_surviving_users(draft.tree, survives, lost, id)
    }

    prove every done, id in draft.ids {
      if survives[id] {
        old_id(new_ids, final_ids[id]) == done
          and use_count(regrouped.nodes, final_ids[id]) == use_count(block.tree.nodes, done)
      }
    } by {
      old_id_stays(regrouped, new_ids, draft, survives, final_ids, block.tree, id)

      // This step saves each user's first proof a long search.
      prove tally(nodes, lost, id) == use_count(block.tree.nodes, done)
    }

    prove every at in 0..regrouped.nodes.size {
      old_id(new_ids, at) is not none or use_count(regrouped.nodes, at) == 1
    } by {
      old_id_stays(regrouped, new_ids, draft, survives, final_ids, block.tree, origins[at])
    }
  }
}

proof fn dropping_keeps_values(
  regrouped: Tree,
  new_ids: [NodeId?],
  draft: Draft,
  survives: [Bool],
  final_ids: [NodeId],
  block: Block,
) {
  require is_final(regrouped, new_ids, draft, survives, final_ids), is_finished(draft, block)
  claim has_same_values(regrouped, new_ids, block.baseline(), block.labels)
  claim has_tight_values(regrouped, new_ids, block)

  new_labels = carried(block.labels, new_ids, regrouped)
  prove every id, is_survivor in survives {
    if is_survivor { new_labels.at(final_ids[id]) == draft.history.labels.at(id) }
  } by {
    old_id_stays(regrouped, new_ids, draft, survives, final_ids, block.tree, id)
  }

  done = draft.done()
  prove every id, new_id in new_ids {
    if new_id is some(at) {
      at < regrouped.nodes.size and regrouped.terms(new_labels)[at] == done[id]
    }
  } by {
    trees.copy_has_same_term(
      regrouped,
      new_labels,
      draft.tree,
      draft.history.labels,
      survives,
      final_ids,
      draft.ids[id],
    )
  }
}
