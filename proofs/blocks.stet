// Shows that `find_fixed` flags just the fixed groups, and what follows for the nodes around them.

part of blocks

proof fn finds_fixed_groups(is_fixed: [Bool], tree: Tree, first: Int) {
  require is_fixed.size == tree.nodes.size, 0 <= first <= tree.nodes.size
  require every id, node in tree.nodes {
    is_fixed[id] == (node.kind is :fixed(_) or tree.has_flagged_user(id, is_fixed, 0))
  }

  decreases tree.nodes.size - first
  claim every id in first..tree.nodes.size {
    is_fixed[id] == trees.is_in_fixed_group(tree.nodes, id)
  }

  if first < tree.nodes.size { finds_fixed_groups(is_fixed, tree, first + 1) }
}

proof fn fixed_groups_are_flagged(is_fixed: [Bool], tree: Tree, is_kept: [Bool]) {
  require is_fixed.size == tree.nodes.size, keeps_all_shared(is_kept, tree)
  require every id in 0..tree.nodes.size { is_fixed[id] == trees.is_in_fixed_group(tree.nodes, id) }
  claim flags_fixed(is_fixed, tree, is_kept)

  // A part that's used outside its group has a user inside it too, so it's kept.
  trees.only_kept_have_two_users(tree, is_kept)
}
