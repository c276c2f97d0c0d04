// What's known of the nodes that `rebuild_all` has done, and why doing one more keeps it true.

part of chains

// Whether the marks are on just the nodes that are in a fixed group.
spec fn marks_fixed(is_fixed: [Bool], tree: Tree) -> Bool {
  opaque
  is_fixed.size == tree.nodes.size
    and (every id, node in tree.nodes {
      (is_fixed[id] or node.kind is not :fixed(_)) and every operand in node.operands {
        is_fixed[operand] == (is_fixed[id] or tree.nodes[operand].kind is :fixed(_))
      }
    })
    and (is_fixed.last() != true or tree.nodes[tree.nodes.size - 1].kind is :fixed(_))
}

// Whether every node that's marked is in the chain of the operation that uses it.
spec fn marks_inner_links(is_inner: [Bool], tree: Tree) -> Bool {
  opaque
  is_inner.size == tree.nodes.size and is_inner.last() != true and every node in tree.nodes {
    every operand in node.operands {
      not is_inner[operand] or is_in_chain_of(tree.nodes[operand].kind, node.kind)
    }
  }
}

spec fn is_in_chain_of(operand: Kind, user: Kind) -> Bool {
  user is :operation(operator) and operator.is_associative and operand == user
}

// Whether these are allowed rewrites of the first nodes of a tree, and give the draft's terms.
spec fn are_rewrites(rewrites: [Rewrite], tree: Tree, is_fixed: [Bool], results: [Term]) -> Bool {
  opaque
  rewrites.size == results.size
    and rewrites.size <= min(tree.nodes.size, is_fixed.size)
    and every id, rewrite in rewrites {
      rewrite.before == tree.terms(terms.no_marks())[id]
        and rewrite.after == results[id]
        and rewrite.after.kind == tree.nodes[id].kind
        and is_allowed(rewrite)
        and (not is_fixed[id] or rewrite.after == rewrite.before)
    }
}

// The next node, with the new versions of its operands.
spec fn next_copy(tree: Tree, results: [Term]) -> Term {
  require results.size < tree.nodes.size

  node = tree.nodes[results.size]
  Term { kind: node.kind, operands: pick(results, node.operands) }
}

spec fn next_rewrite(rewrites: [Rewrite], tree: Tree, after: Term) -> Rewrite {
  require rewrites.size < tree.nodes.size

  Rewrite {
    before: tree.terms(terms.no_marks())[rewrites.size],
    after,
    of_operands: tree.nodes[rewrites.size].operands.map(operand => rewrites[operand]),
  }
}

proof fn next_node_is_rewritten(
  rewrites: [Rewrite],
  tree: Tree,
  is_fixed: [Bool],
  results: [Term],
  after: Term,
) {
  require results.size < tree.nodes.size, marks_fixed(is_fixed, tree)
  require are_rewrites(rewrites, tree, is_fixed, results)
  require after == next_copy(tree, results)
    or (not is_fixed[results.size] and is_same_chain(next_copy(tree, results), after))
  claim rewrites.size == results.size
  claim are_rewrites(
    rewrites + [next_rewrite(rewrites, tree, after)],
    tree,
    is_fixed,
    results + [after],
  )

  id = results.size
  terms.term_of_node(tree.nodes, id, terms.no_marks())
  rewrite = next_rewrite(rewrites, tree, after)
  prove rewrite.of_operands.map(inner => inner.before) == rewrite.before.operands
  prove rewrite.of_operands.map(inner => inner.after) == next_copy(tree, results).operands
  prove if is_fixed[id] or tree.nodes[id].kind is :input(_) { after == rewrite.before }
  prove is_allowed(rewrite)
}

// Whether each result is as early as it can be. An inner link only needs operands that are, and
// what's in a fixed group stays as it is.
spec fn are_tight(results: [Term], is_inner: [Bool], is_fixed: [Bool]) -> Bool {
  opaque
  results.size <= min(is_inner.size, is_fixed.size) and every id, term in results {
    is_fixed[id] or if is_inner[id] { has_tight_operands(term) } else { is_tight(term) }
  }
}

proof fn next_node_is_tight(
  rewrites: [Rewrite],
  tree: Tree,
  is_inner: [Bool],
  is_fixed: [Bool],
  results: [Term],
  after: Term,
) {
  require results.size < tree.nodes.size,
    marks_fixed(is_fixed, tree),
    marks_inner_links(is_inner, tree)
  require are_rewrites(rewrites, tree, is_fixed, results), are_tight(results, is_inner, is_fixed)
  require after == next_copy(tree, results) or is_same_chain(next_copy(tree, results), after)
  require if is_inner[results.size] or is_fixed[results.size] {
    after == next_copy(tree, results)
  } else {
    finishes.is_binary(after) and finishes.is_best_shape(after, next_copy(tree, results))
  }

  claim are_tight(results + [after], is_inner, is_fixed)

  id = results.size
  if not is_fixed[id] {
    prove has_tight_operands(next_copy(tree, results))
    if not is_inner[id] {
      finishes.best_shape_is_tight(next_copy(tree, results), after)
    }
  }
}

proof fn root_is_done(
  rewrites: [Rewrite],
  tree: Tree,
  is_inner: [Bool],
  is_fixed: [Bool],
  results: [Term],
) {
  require results.size == tree.nodes.size, results.size > 0
  require marks_fixed(is_fixed, tree), marks_inner_links(is_inner, tree)
  require are_rewrites(rewrites, tree, is_fixed, results), are_tight(results, is_inner, is_fixed)

  spec root = results[results.size - 1]

  claim is_tight(root) and is_regrouping(terms.root_term(tree.nodes), root)

  // A fixed root can't change, so it's already as early as it can be.
  if is_fixed[results.size - 1] { finishes.pieces_are_tight(root) }
}

proof fn results_grow(earlier: Tree, draft: Tree, new_ids: [NodeId], new_id: NodeId) {
  require draft.extends(earlier, terms.no_marks()), new_id < draft.nodes.size
  require every id in new_ids { id < earlier.nodes.size }
  claim pick(draft.terms(terms.no_marks()), new_ids + [new_id])
    == pick(earlier.terms(terms.no_marks()), new_ids) + [draft.terms(terms.no_marks())[new_id]]
}
