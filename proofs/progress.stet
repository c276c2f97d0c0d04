// What's known of the nodes that `make_draft` has done, and why doing one more keeps it true.

part of chains

proof fn finds_fixed_groups(is_fixed: [Bool], tree: Tree, first: Int) {
  require is_fixed.size == tree.nodes.size, 0 <= first <= tree.nodes.size
  require every id, node in tree.nodes {
    is_fixed[id] == (node.kind is :fixed(_) or tree.has_flagged_user(id, is_fixed, 0))
  }

  decreases tree.nodes.size - first
  claim every id in first..tree.nodes.size {
    is_fixed[id] == trees.is_in_fixed_group(tree.nodes, id)
  }

  if first < tree.nodes.size { finds_fixed_groups(is_fixed, tree, first + 1) }
}

// Whether the flags are on each fixed node, and on all that's under a flagged one. An operation
// outside a group can only use its top, or a part of it whose label is fixed.
pub spec fn flags_fixed(is_fixed: [Bool], tree: Tree, is_kept: [Bool]) -> Bool {
  opaque
  is_fixed.size == tree.nodes.size
    and is_kept.size == tree.nodes.size
    and every id, node in tree.nodes {
      (if node.kind is :fixed(_) {
        is_fixed[id]
      } else {
        not is_fixed[id] or is_kept[id] or use_count(tree.nodes, id) > 0
      })
        and every operand in node.operands {
          if is_fixed[id] {
            is_fixed[operand]
          } else {
            not is_fixed[operand] or is_kept[operand] or tree.nodes[operand].kind is :fixed(_)
          }
        }
    }
}

pub proof fn fixed_groups_are_flagged(is_fixed: [Bool], tree: Tree, is_kept: [Bool]) {
  require is_fixed.size == tree.nodes.size, keeps_all_shared(is_kept, tree)
  require every id in 0..tree.nodes.size { is_fixed[id] == trees.is_in_fixed_group(tree.nodes, id) }
  claim flags_fixed(is_fixed, tree, is_kept)

  // A part that's used outside its group has a user inside it too, so it's kept.
  trees.only_kept_have_two_users(tree, is_kept)
}

// Whether every node that's flagged is in the chain of the one operation that uses it.
spec fn flags_inner_links(is_inner: [Bool], tree: Tree, is_kept: [Bool]) -> Bool {
  opaque
  is_inner.size == tree.nodes.size
    and is_kept.size == tree.nodes.size
    and every id, node in tree.nodes {
      (not is_inner[id]
          or (not is_kept[id] and node.kind is :operation(_) and use_count(tree.nodes, id) > 0))
        and every operand in node.operands {
          not is_inner[operand] or is_in_chain_of(tree.nodes[operand].kind, node.kind)
        }
    }
}

spec fn is_in_chain_of(operand: Kind, user: Kind) -> Bool {
  user is :operation(operator) and operator.is_associative and operand == user
}

// Whether the first nodes of a tree have these ids in the draft, in the same order, and each is
// still of its kind and is no later.
spec fn are_no_later(draft: Tree, ids: [NodeId], tree: Tree) -> Bool {
  ids.size <= tree.nodes.size and every done, id in ids {
    id < draft.nodes.size
      and draft.nodes[id].kind == tree.nodes[done].kind
      and draft.nodes[id].ready <= tree.nodes[done].ready
      and every before in 0..done { ids[before] < id }
  }
}

proof fn next_node_is_no_later(earlier: Tree, draft: Tree, ids: [NodeId], id: NodeId, tree: Tree) {
  require are_no_later(earlier, ids, tree), ids.size < tree.nodes.size
  require earlier.nodes.is_prefix_of(draft.nodes), earlier.nodes.size <= id < draft.nodes.size

  spec node = tree.nodes[ids.size]
  spec copied = draft.nodes[earlier.nodes.size]

  require copied.kind == node.kind, copied.operands == node.operands.map(operand => ids[operand])
  require draft.nodes[id].kind == copied.kind, draft.nodes[id].ready <= copied.ready

  claim are_no_later(draft, ids + [id], tree)
}

// Whether the nodes at `ids` have the labels of the old nodes, and no others have any.
spec fn are_carried(draft_labels: Labels, ids: [NodeId], labels: Labels) -> Bool {
  opaque
  (every done, id in ids { draft_labels.at(id) == labels.at(done) })
    and every id, label in draft_labels.by_id { label is none or ids.any(each => each == id) }
}

spec fn with_label(labels: Labels, draft: Tree, id: NodeId, label: Label?) -> Labels {
  added =
    range_list(labels.by_id.size, draft.nodes.size).map(new => if new == id { label } else { none })
  Labels { by_id: labels.by_id + added }
}

proof fn next_node_is_labeled(
  earlier: Tree,
  draft: Tree,
  ids: [NodeId],
  id: NodeId,
  draft_labels: Labels,
  labels: Labels,
) {
  require earlier.nodes.is_prefix_of(draft.nodes), earlier.nodes.size <= id < draft.nodes.size
  require draft_labels.by_id.size == earlier.nodes.size,
    every done in ids { done < earlier.nodes.size }
  require are_carried(draft_labels, ids, labels)

  spec label = labels.at(ids.size)
  spec all_labels = with_label(draft_labels, draft, id, label)

  claim are_carried(all_labels, ids + [id], labels)
  claim pick(draft.terms(all_labels), ids + [id])
    == pick(earlier.terms(draft_labels), ids) + [labeled(draft.terms(draft_labels)[id], label)]

  terms.terms_stay(earlier.nodes, draft_labels, draft.nodes, all_labels)
  terms.terms_stay(draft.nodes[..id], draft_labels, draft.nodes, all_labels)
  terms.terms_stay(draft.nodes[..id], draft_labels, draft.nodes, draft_labels)
  terms.term_of_node(draft.nodes, id, draft_labels)
  terms.term_of_node(draft.nodes, id, all_labels)
  prove pick(draft.terms(all_labels), draft.nodes[id].operands)
    == pick(draft.terms(draft_labels), draft.nodes[id].operands)
  prove draft.terms(all_labels)[id] == labeled(draft.terms(draft_labels)[id], label)
}

// Whether these are allowed rewrites of the first nodes of a tree, and give the draft's terms.
spec fn are_rewrites(
  rewrites: [Rewrite],
  tree: Tree,
  labels: Labels,
  is_fixed: [Bool],
  done: [Term],
) -> Bool {
  opaque
  rewrites.size == done.size
    and rewrites.size <= min(tree.nodes.size, is_fixed.size)
    and every id, rewrite in rewrites {
      rewrite.before == tree.terms(labels)[id]
        and rewrite.after == done[id]
        and (labels.at(id) is not none or rewrite.after.kind == tree.nodes[id].kind)
        and is_allowed(rewrite)
        and (not is_fixed[id] or rewrite.after == rewrite.before)
    }
}

// The next node, with the new versions of its operands.
spec fn next_copy(tree: Tree, done: [Term]) -> Term {
  require done.size < tree.nodes.size

  node = tree.nodes[done.size]
  Term { kind: node.kind, operands: pick(done, node.operands) }
}

// How the next node became `after`, inside any label that it has.
spec fn inner_rewrite(rewrites: [Rewrite], tree: Tree, labels: Labels, after: Term) -> Rewrite {
  require rewrites.size < tree.nodes.size

  node = tree.nodes[rewrites.size]
  Rewrite {
    before: Term { kind: node.kind, operands: pick(tree.terms(labels), node.operands) },
    after,
    of_operands: node.operands.map(operand => rewrites[operand]),
  }
}

spec fn next_rewrite(rewrites: [Rewrite], tree: Tree, labels: Labels, after: Term) -> Rewrite {
  require rewrites.size < tree.nodes.size

  terms.labeled_rewrite(inner_rewrite(rewrites, tree, labels, after), labels.at(rewrites.size))
}

proof fn next_node_is_rewritten(
  rewrites: [Rewrite],
  tree: Tree,
  labels: Labels,
  is_kept: [Bool],
  is_fixed: [Bool],
  done: [Term],
  after: Term,
) {
  require done.size < tree.nodes.size, flags_fixed(is_fixed, tree, is_kept)
  require are_labels_for(labels, tree, is_kept, is_fixed),
    are_rewrites(rewrites, tree, labels, is_fixed, done)
  require after == next_copy(tree, done)
    or (not is_fixed[done.size] and is_same_chain(next_copy(tree, done), after))
  claim rewrites.size == done.size
  claim are_rewrites(
    rewrites + [next_rewrite(rewrites, tree, labels, after)],
    tree,
    labels,
    is_fixed,
    done + [labeled(after, labels.at(done.size))],
  )

  id = done.size
  terms.term_of_node(tree.nodes, id, labels)
  rewrite = inner_rewrite(rewrites, tree, labels, after)
  prove rewrite.of_operands.map(inner => inner.before) == rewrite.before.operands
  prove rewrite.of_operands.map(inner => inner.after) == next_copy(tree, done).operands
  prove if is_fixed[id] or tree.nodes[id].kind is :input(_) { after == rewrite.before }
  prove is_allowed(rewrite)
  terms.labeled_rewrite_is_allowed(rewrite, labels.at(id))
}

// Whether each node that's done is as early as it can be. Unless it's kept, an inner link only
// needs operands that are, and what's in a fixed group stays as it is.
spec fn are_tight(done: [Term], is_kept: [Bool], is_inner: [Bool], is_fixed: [Bool]) -> Bool {
  opaque
  done.size <= min(is_kept.size, min(is_inner.size, is_fixed.size)) and every id, term in done {
    (is_fixed[id] and not is_kept[id])
      or if is_inner[id] { has_tight_operands(term) } else { is_tight(term) }
  }
}

proof fn next_node_is_tight(
  rewrites: [Rewrite],
  tree: Tree,
  labels: Labels,
  is_kept: [Bool],
  is_inner: [Bool],
  is_fixed: [Bool],
  done: [Term],
  after: Term,
) {
  require done.size < tree.nodes.size, are_labels_for(labels, tree, is_kept, is_fixed)
  require flags_fixed(is_fixed, tree, is_kept), flags_inner_links(is_inner, tree, is_kept)
  require are_rewrites(rewrites, tree, labels, is_fixed, done),
    are_tight(done, is_kept, is_inner, is_fixed)
  require after == next_copy(tree, done) or is_same_chain(next_copy(tree, done), after)
  require if is_inner[done.size] or is_fixed[done.size] {
    after == next_copy(tree, done)
  } else {
    finishes.is_binary(after) and finishes.is_best_shape(after, next_copy(tree, done))
  }

  claim are_tight(done + [labeled(after, labels.at(done.size))], is_kept, is_inner, is_fixed)

  id = done.size
  if not is_fixed[id] {
    prove every operand in tree.nodes[id].operands {
      if is_fixed[operand] { is_tight(done[operand]) }
    } by {
      if not is_kept[operand] { finishes.pieces_are_tight(done[operand]) }
    }

    prove has_tight_operands(next_copy(tree, done))
    if not is_inner[id] {
      finishes.best_shape_is_tight(next_copy(tree, done), after)
      finishes.labeled_is_tight(after, labels.at(id))
    }
  } else if is_kept[id] {
    finishes.labeled_is_tight(after, labels.at(id))
  }
}

// Whether each node became a regrouping of itself, or stayed as it was if it's in a fixed group.
// One that's kept, or that no operation uses, is as early as it can be.
spec fn are_regrouped(
  done: [Term],
  tree: Tree,
  is_kept: [Bool],
  is_fixed: [Bool],
  labels: Labels,
) -> Bool {
  opaque
  done.size == tree.nodes.size
    and is_kept.size == done.size
    and is_fixed.size == done.size
    and every id, term in done {
      is_regrouping(tree.terms(labels)[id], term)
        and (not is_fixed[id] or term == tree.terms(labels)[id])
        and (is_tight(term) or (not is_kept[id] and use_count(tree.nodes, id) > 0))
    }
}

proof fn all_are_done(
  rewrites: [Rewrite],
  tree: Tree,
  labels: Labels,
  is_kept: [Bool],
  is_inner: [Bool],
  is_fixed: [Bool],
  done: [Term],
) {
  require done.size == tree.nodes.size, are_labels_for(labels, tree, is_kept, is_fixed)
  require flags_fixed(is_fixed, tree, is_kept), flags_inner_links(is_inner, tree, is_kept)
  require are_rewrites(rewrites, tree, labels, is_fixed, done),
    are_tight(done, is_kept, is_inner, is_fixed)
  claim are_regrouped(done, tree, is_kept, is_fixed, labels)

  // A fixed root can't change, so it's already as early as it can be.
  prove every id, term in done {
    if not is_kept[id] and tree.nodes[id].kind is :fixed(_) { is_tight(term) }
  }
}
