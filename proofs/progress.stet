// What's known of the nodes that `make_draft` has done, and why doing one more keeps it true.

part of chains

// What only the proof remembers about a draft.
spec data History {
  labels: Labels,           // Those of the draft's nodes.
  rewrites: List<Rewrite>,  // How each old node that's done became its new version.
  lost: List<Int>,          // The operations of the versions that lost.
}

spec fn no_history() -> History {
  History { labels: terms.no_labels(), rewrites: [], lost: [] }
}

// The new version of each old node that's done.
spec fn Draft.done(self) -> [Term] { pick(@tree.terms(@history.labels), @ids) }

// What's true before each step, and after the last.
spec fn is_sound(draft: Draft, block: Block, is_inner: [Bool]) -> Bool {
  draft.stops_chain.size == draft.tree.nodes.size
    and are_on_stops(draft.history.labels, draft.stops_chain, draft.tree.nodes)
    and are_accounted_for(draft, block)
    // Each node that's done was changed only as its laws allow, and is as early as it can be.
    and are_rewrites(draft.history.rewrites, block, draft.done())
    and are_tight(draft.done(), block, is_inner)
}

spec fn is_finished(draft: Draft, block: Block) -> Bool {
  draft.ids.size == block.tree.nodes.size
    and are_accounted_for(draft, block)
    and are_regrouped(draft.done(), block)
}

spec fn are_accounted_for(draft: Draft, block: Block) -> Bool {
  are_no_later(draft.tree, draft.ids, block.tree)
    and are_carried(draft.history.labels, draft.ids, block.labels)
    // Leaving out what lost, no node has been copied or merged.
    and are_counted(draft.tree, draft.ids, draft.history.lost, draft.history.labels, block.tree)
    // Each node in a fixed group has its own operands still.
    and are_intact(draft.tree, draft.ids, block)
}

// How one more node was done: it was copied, and then the copy may have been given a rival.
spec data Step { earlier: Draft, with_copy: Tree, tree: Tree, winner: NodeId }

// The node's id in the block, and that of its copy in the draft.
spec fn Step.id(self) -> Int { @earlier.ids.size }
spec fn Step.copied(self) -> Int { @earlier.tree.nodes.size }

spec fn Step.copies_next_node(self, block: Block) -> Bool {
  node = block.tree.nodes.get(@id()) else return false
  @with_copy.nodes.size == @copied() + 1
    and @with_copy.nodes[..@copied()] == @earlier.tree.nodes
    and @with_copy.nodes[@copied()].kind == node.kind
    and @with_copy.nodes[@copied()].operands == node.operands.map(operand => @earlier.ids[operand])
}

spec fn Step.losers(self) -> [Int] {
  require @copied() < @with_copy.nodes.size

  losing_links(@with_copy, @earlier.stops_chain, @copied(), @tree, @winner)
}

spec fn Step.replaces_copy(self) -> Bool {
  @copied() < @with_copy.nodes.size
    and @winner < @tree.nodes.size
    and replaces(@tree, @winner, @losers(), @with_copy, @copied(), @earlier.history.labels)
}

// The winner's term, without the label that it's about to get.
spec fn Step.after(self) -> Term { pick(@tree.terms(@earlier.history.labels), [@winner])[0] }

spec fn Step.labels(self, block: Block) -> Labels {
  with_label(@earlier.history.labels, @tree, @winner, block.labels.at(@id()))
}

spec fn Step.history(self, block: Block) -> History {
  require @copied() < @with_copy.nodes.size
  require @earlier.history.rewrites.size < block.tree.nodes.size

  rewrites = @earlier.history.rewrites
  History {
    labels: @labels(block),
    rewrites: rewrites + [next_rewrite(rewrites, block, @after())],
    lost: @earlier.history.lost + @losers(),
  }
}

proof fn step_leaves_sound(draft: Draft, step: Step, block: Block, is_inner: [Bool]) {
  spec earlier = step.earlier
  spec labels = earlier.history.labels
  spec id = step.id()

  require flags_inner_links(is_inner, block), is_sound(earlier, block, is_inner)
  require step.copies_next_node(block), is_inner.size == block.tree.nodes.size
  require if is_inner[id] or block.is_fixed[id] {
    identical(step.tree, step.with_copy) and step.winner == step.copied()
  } else {
    is_best_version(
      step.tree,
      step.winner,
      step.with_copy,
      step.copied(),
      earlier.stops_chain,
      labels,
    )
  }

  require identical(draft.tree, step.tree), draft.ids == earlier.ids + [step.winner]
  require draft.history == step.history(block), draft.stops_chain.size == draft.tree.nodes.size
  require every at, stops in draft.stops_chain {
    stops == if at == step.winner { block.is_kept[id] } else { earlier.stops_chain.get(at) == true }
  }

  claim is_sound(draft, block, is_inner)

  prove step.with_copy.terms(labels)[step.copied()] == next_copy(block.tree, earlier.done())
  replaces_itself(step.with_copy, step.copied(), labels)
  prove step.replaces_copy()
  finishes.ready_is_finish(step.tree, step.winner, labels)
  next_node_is_no_later(step, block)
  next_node_is_labeled(step, block)
  next_node_is_rewritten(earlier.history.rewrites, block, earlier.done(), step.after())
  next_node_is_tight(earlier.history.rewrites, block, is_inner, earlier.done(), step.after())
  next_node_is_counted(step, block)
  next_node_is_intact(step, block)
}

// Whether every node that's flagged is in the chain of the one operation that uses it.
spec fn flags_inner_links(is_inner: [Bool], block: Block) -> Bool {
  opaque
  is_inner.size == block.tree.nodes.size
    and block.is_kept.size == block.tree.nodes.size
    and every id, node in block.tree.nodes {
      (not is_inner[id]
          or (not block.is_kept[id]
            and node.kind is :operation(_)
            and use_count(block.tree.nodes, id) > 0))
        and every operand in node.operands {
          not is_inner[operand] or is_in_chain_of(block.tree.nodes[operand].kind, node.kind)
        }
    }
}

spec fn is_in_chain_of(operand: Kind, user: Kind) -> Bool {
  user is :operation(operator) and operator.is_associative and operand == user
}

// Whether the first nodes of a tree have these ids in the draft, in the same order, and each is
// still of its kind and is no later.
spec fn are_no_later(draft: Tree, ids: [NodeId], tree: Tree) -> Bool {
  ids.size <= tree.nodes.size and every done, id in ids {
    id < draft.nodes.size
      and draft.nodes[id].kind == tree.nodes[done].kind
      and draft.nodes[id].ready <= tree.nodes[done].ready
      and every before in 0..done { ids[before] < id }
  }
}

proof fn next_node_is_no_later(step: Step, block: Block) {
  spec nodes = step.tree.nodes

  require are_no_later(step.earlier.tree, step.earlier.ids, block.tree),
    step.copies_next_node(block)
  require step.with_copy.nodes.is_prefix_of(nodes), step.copied() <= step.winner < nodes.size
  require nodes[step.winner].kind == nodes[step.copied()].kind
  require nodes[step.winner].ready <= nodes[step.copied()].ready

  claim are_no_later(step.tree, step.earlier.ids + [step.winner], block.tree)
}

// Whether the nodes at `ids` have the labels of the old nodes, and no others have any.
spec fn are_carried(draft_labels: Labels, ids: [NodeId], labels: Labels) -> Bool {
  opaque
  (every done, id in ids { draft_labels.at(id) == labels.at(done) })
    and every id, label in draft_labels.by_id { label is none or ids.any(each => each == id) }
}

spec fn with_label(labels: Labels, draft: Tree, id: NodeId, label: Label?) -> Labels {
  added =
    range_list(labels.by_id.size, draft.nodes.size).map(new => if new == id { label } else { none })
  Labels { by_id: labels.by_id + added }
}

proof fn next_node_is_labeled(step: Step, block: Block) {
  spec earlier = step.earlier.tree
  spec draft = step.tree
  spec ids = step.earlier.ids
  spec id = step.winner
  spec draft_labels = step.earlier.history.labels

  require earlier.nodes.is_prefix_of(draft.nodes), earlier.nodes.size <= id < draft.nodes.size
  require draft_labels.by_id.size == earlier.nodes.size,
    every done in ids { done < earlier.nodes.size }
  require are_carried(draft_labels, ids, block.labels)

  spec label = block.labels.at(ids.size)
  spec all_labels = step.labels(block)

  claim are_carried(all_labels, ids + [id], block.labels)
  claim pick(draft.terms(all_labels), ids + [id])
    == pick(earlier.terms(draft_labels), ids) + [labeled(draft.terms(draft_labels)[id], label)]

  terms.terms_stay(earlier.nodes, draft_labels, draft.nodes, all_labels)
  terms.terms_stay(draft.nodes[..id], draft_labels, draft.nodes, all_labels)
  terms.terms_stay(draft.nodes[..id], draft_labels, draft.nodes, draft_labels)
  terms.term_of_node(draft.nodes, id, draft_labels)
  terms.term_of_node(draft.nodes, id, all_labels)
  prove pick(draft.terms(all_labels), draft.nodes[id].operands)
    == pick(draft.terms(draft_labels), draft.nodes[id].operands)
  prove draft.terms(all_labels)[id] == labeled(draft.terms(draft_labels)[id], label)
}

// Whether these are allowed rewrites of the first nodes of a tree, and give the draft's terms.
spec fn are_rewrites(rewrites: [Rewrite], block: Block, done: [Term]) -> Bool {
  opaque
  rewrites.size == done.size
    and rewrites.size <= min(block.tree.nodes.size, block.is_fixed.size)
    and every id, rewrite in rewrites {
      rewrite.before == block.tree.terms(block.labels)[id]
        and rewrite.after == done[id]
        and (block.labels.at(id) is not none or rewrite.after.kind == block.tree.nodes[id].kind)
        and is_allowed(rewrite)
        and (not block.is_fixed[id] or rewrite.after == rewrite.before)
    }
}

// The next node, with the new versions of its operands.
spec fn next_copy(tree: Tree, done: [Term]) -> Term {
  require done.size < tree.nodes.size

  node = tree.nodes[done.size]
  Term { kind: node.kind, operands: pick(done, node.operands) }
}

// How the next node became `after`, inside any label that it has.
spec fn inner_rewrite(rewrites: [Rewrite], block: Block, after: Term) -> Rewrite {
  require rewrites.size < block.tree.nodes.size

  node = block.tree.nodes[rewrites.size]
  Rewrite {
    before: Term { kind: node.kind, operands: pick(block.tree.terms(block.labels), node.operands) },
    after,
    of_operands: node.operands.map(operand => rewrites[operand]),
  }
}

spec fn next_rewrite(rewrites: [Rewrite], block: Block, after: Term) -> Rewrite {
  require rewrites.size < block.tree.nodes.size

  terms.labeled_rewrite(inner_rewrite(rewrites, block, after), block.labels.at(rewrites.size))
}

proof fn next_node_is_rewritten(rewrites: [Rewrite], block: Block, done: [Term], after: Term) {
  require done.size < block.tree.nodes.size
  require are_rewrites(rewrites, block, done)
  require after == next_copy(block.tree, done)
    or (not block.is_fixed[done.size] and is_same_chain(next_copy(block.tree, done), after))
  claim rewrites.size == done.size
  claim are_rewrites(
    rewrites + [next_rewrite(rewrites, block, after)],
    block,
    done + [labeled(after, block.labels.at(done.size))],
  )

  id = done.size
  terms.term_of_node(block.tree.nodes, id, block.labels)
  rewrite = inner_rewrite(rewrites, block, after)
  prove rewrite.of_operands.map(inner => inner.before) == rewrite.before.operands
  prove rewrite.of_operands.map(inner => inner.after) == next_copy(block.tree, done).operands
  prove if block.is_fixed[id] or block.tree.nodes[id].kind is :input(_) { after == rewrite.before }
  prove is_allowed(rewrite)
  terms.labeled_rewrite_is_allowed(rewrite, block.labels.at(id))
}

// Whether each node that's done is as early as it can be. Unless it's kept, an inner link only
// needs operands that are, and what's in a fixed group stays as it is.
spec fn are_tight(done: [Term], block: Block, is_inner: [Bool]) -> Bool {
  opaque
  done.size <= min(block.is_kept.size, min(is_inner.size, block.is_fixed.size))
    and every id, term in done {
      (block.is_fixed[id] and not block.is_kept[id])
        or if is_inner[id] { has_tight_operands(term) } else { is_tight(term) }
    }
}

proof fn next_node_is_tight(
  rewrites: [Rewrite],
  block: Block,
  is_inner: [Bool],
  done: [Term],
  after: Term,
) {
  require done.size < block.tree.nodes.size
  require flags_inner_links(is_inner, block)
  require are_rewrites(rewrites, block, done), are_tight(done, block, is_inner)
  require after == next_copy(block.tree, done) or is_same_chain(next_copy(block.tree, done), after)
  require if is_inner[done.size] or block.is_fixed[done.size] {
    after == next_copy(block.tree, done)
  } else {
    finishes.is_binary(after) and finishes.is_best_shape(after, next_copy(block.tree, done))
  }

  claim are_tight(done + [labeled(after, block.labels.at(done.size))], block, is_inner)

  id = done.size
  if not block.is_fixed[id] {
    prove every operand in block.tree.nodes[id].operands {
      if block.is_fixed[operand] { is_tight(done[operand]) }
    } by {
      // An operand that's fixed but not kept is the top of its group, which can't change.
      if not block.is_kept[operand] { finishes.pieces_are_tight(done[operand]) }
    }

    prove has_tight_operands(next_copy(block.tree, done))
    if not is_inner[id] {
      finishes.best_shape_is_tight(next_copy(block.tree, done), after)
      finishes.labeled_is_tight(after, block.labels.at(id))
    }
  } else if block.is_kept[id] {
    // Its label is a fixed one, which leaves nothing to improve.
    finishes.labeled_is_tight(after, block.labels.at(id))
  }
}

// Whether each node became a regrouping of itself, or stayed as it was if it's in a fixed group.
// One that's kept, or that no operation uses, is as early as it can be.
spec fn are_regrouped(done: [Term], block: Block) -> Bool {
  opaque
  done.size == block.tree.nodes.size
    and block.is_kept.size == done.size
    and block.is_fixed.size == done.size
    and every id, term in done {
      is_regrouping(block.tree.terms(block.labels)[id], term)
        and (not block.is_fixed[id] or term == block.tree.terms(block.labels)[id])
        and (is_tight(term) or (not block.is_kept[id] and use_count(block.tree.nodes, id) > 0))
    }
}

proof fn all_are_done(draft: Draft, block: Block, is_inner: [Bool]) {
  require draft.ids.size == block.tree.nodes.size, flags_inner_links(is_inner, block)
  require is_sound(draft, block, is_inner)
  claim is_finished(draft, block)

  // A fixed root can't change, so it's already as early as it can be.
  prove every id, term in draft.done() {
    if not block.is_kept[id] and block.tree.nodes[id].kind is :fixed(_) { is_tight(term) }
  }
}
