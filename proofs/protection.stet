// Shows that the nodes of a fixed group are still in one once they're rebuilt, and no others are.

part of chains

// Whether each flagged node that's done has the new versions of its own operands, and each fixed
// mark in the draft is on the new version of an old node.
spec fn are_intact(draft: Tree, ids: [NodeId], block: Block) -> Bool {
  opaque
  ids.size <= min(block.tree.nodes.size, block.is_fixed.size)
    and (every done, id in ids {
      id < draft.nodes.size
        and (not block.is_fixed[done]
          or draft.nodes[id].operands
            == block.tree.nodes[done].operands.map(operand => ids[operand]))
    })
    and every id, node in draft.nodes { node.kind is not :fixed(_) or ids.any(each => each == id) }
}

proof fn next_node_is_intact(step: Step, block: Block) {
  require step.copies_next_node(block), step.replaces_copy()
  require step.winner == step.copied() or not block.is_fixed[step.id()]
  require are_intact(step.earlier.tree, step.earlier.ids, block)
  claim are_intact(step.tree, step.earlier.ids + [step.winner], block)

  // The nodes that were added are of the same kinds as those that lost.
  prove every id in step.copied() + 1..step.tree.nodes.size {
    step.tree.nodes[id].kind is :operation(_)
  }
}

proof fn dropping_keeps_groups(
  regrouped: Tree,
  new_ids: [NodeId?],
  draft: Draft,
  survives: [Bool],
  final_ids: [NodeId],
  block: Block,
) {
  require is_final(regrouped, new_ids, draft, survives, final_ids), is_finished(draft, block)
  claim has_intact_groups(regrouped, new_ids, block)
}

// Whether the flags are on just the nodes in fixed groups, and those have been rebuilt intact.
spec fn is_rebuilt_intact(rebuilt: Rebuilt, block: Block) -> Bool {
  has_same_nodes(rebuilt.tree, rebuilt.new_ids, block.baseline())
    and has_expected_ids(rebuilt.new_ids, block.baseline(), block.labels)
    and has_intact_groups(rebuilt.tree, rebuilt.new_ids, block)
    and every id, flag in block.is_fixed { flag == trees.is_in_fixed_group(block.tree.nodes, id) }
}

// By induction from a group's top down.
proof fn fixed_node_stays_fixed(rebuilt: Rebuilt, block: Block, id: Int) {
  require is_rebuilt_intact(rebuilt, block), 0 <= id < block.tree.nodes.size
  decreases block.tree.nodes.size - id
  claim if block.is_fixed[id] { answers.is_protected(rebuilt.tree, rebuilt.new_ids[id]) }

  if block.is_fixed[id] and block.tree.nodes[id].kind is not :fixed(_) {
    user = trees.fixed_user(block.tree, id)
    fixed_node_stays_fixed(rebuilt, block, user)
    if rebuilt.new_ids[user] is some(new_user) { trees.operands_are_fixed(rebuilt.tree, new_user) }
  }
}

proof fn fixed_node_was_fixed(rebuilt: Rebuilt, block: Block, at: Int) {
  require is_rebuilt_intact(rebuilt, block), 0 <= at < rebuilt.tree.nodes.size
  decreases rebuilt.tree.nodes.size - at
  claim if trees.is_in_fixed_group(rebuilt.tree.nodes, at) {
    old_id(rebuilt.new_ids, at) is some(id) and block.is_fixed[id]
  }

  nodes = rebuilt.tree.nodes
  if trees.is_in_fixed_group(nodes, at) and nodes[at].kind is not :fixed(_) {
    user = trees.fixed_user(rebuilt.tree, at)
    fixed_node_was_fixed(rebuilt, block, user)
    if old_id(rebuilt.new_ids, user) is some(old_user)
        and nodes[user].operands.find(at) is some(place) {
      prove rebuilt.new_ids[block.tree.nodes[old_user].operands[place]]
        == nodes[user].operands[place]
    }
  }
}

pub proof fn protection_stays(rebuilt: Rebuilt, block: Block) {
  require is_rebuilt_intact(rebuilt, block)
  claim answers.has_same_protection(rebuilt.tree, rebuilt.new_ids, block.baseline())

  prove every id, flag in block.is_fixed {
    if flag { answers.is_protected(rebuilt.tree, rebuilt.new_ids[id]) }
  } by {
    fixed_node_stays_fixed(rebuilt, block, id)
  }

  prove every at in 0..rebuilt.tree.nodes.size {
    if trees.is_in_fixed_group(rebuilt.tree.nodes, at) {
      old_id(rebuilt.new_ids, at) is some(id) and block.is_fixed[id]
    }
  } by {
    fixed_node_was_fixed(rebuilt, block, at)
  }
}
