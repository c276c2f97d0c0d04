// Shows that the needed nodes are a block, with the same fixed groups and labels.

part of remainders

proof fn finds_needed_nodes(is_needed: [Bool], tree: Tree, results: [NodeId], first: Int) {
  require is_needed.size == tree.nodes.size, 0 <= first <= tree.nodes.size
  require every id in 0..tree.nodes.size {
    is_needed[id] == (results.has(id) or tree.has_flagged_user(id, is_needed, 0))
  }

  decreases tree.nodes.size - first
  claim every id in first..tree.nodes.size { is_needed[id] == needs(tree, results, id) }

  if first < tree.nodes.size { finds_needed_nodes(is_needed, tree, results, first + 1) }
}

// Whether these are just the needed nodes with their new marks, and the ids that the results and
// the old nodes have there.
spec fn is_trimmed(
  remaining: Tree,
  remaining_results: [NodeId],
  ids: [NodeId],
  tree: Tree,
  results: [NodeId],
) -> Bool {
  marked = with_new_marks(tree, results)
  blocks.has_results(tree, results)
    and marked.has_all_operands(needed_flags(tree, results))
    and remaining.is_copy_of(marked, ids_where(needed_flags(tree, results)), ids)
    and remaining_results == results.map(id => ids[id])
}

// It makes no difference whether the nodes are marked before or after they're copied.
proof fn marks_go_on_copy(
  needed: Tree,
  remaining: Tree,
  ids: [NodeId],
  tree: Tree,
  results: [NodeId],
) {
  spec origins = ids_where(needed_flags(tree, results))

  require needed.is_copy_of(tree, origins, ids), tree.has_all_operands(needed_flags(tree, results))
  require remaining.nodes
    == needed.with_fixed(origins.map(id => outermost_flags(tree, results)[id])).nodes

  claim remaining.is_copy_of(with_new_marks(tree, results), origins, ids)
  claim with_new_marks(tree, results).has_all_operands(needed_flags(tree, results))
}

// A remaining node is a result if it was, and has just the uses that needed nodes made of it.
proof fn uses_remain(
  remaining: Tree,
  remaining_results: [NodeId],
  ids: [NodeId],
  tree: Tree,
  results: [NodeId],
  id: Int,
) {
  require is_trimmed(remaining, remaining_results, ids, tree, results)
  require 0 <= id < tree.nodes.size, needs(tree, results, id)
  claim remaining_results.has(ids[id]) == results.has(id)
  claim use_count(remaining.nodes, ids[id]) == use_count(needed_nodes(tree, results), id)

  trees.chosen_are_copied(
    remaining,
    with_new_marks(tree, results),
    needed_flags(tree, results),
    ids,
  )
  trees.copy_has_same_uses(
    remaining,
    with_new_marks(tree, results),
    needed_flags(tree, results),
    ids,
    id,
  )
  prove every listed in results { needs(tree, results, listed) }
}

proof fn needed_node_is_used(tree: Tree, results: [NodeId], id: Int) {
  require 0 <= id < tree.nodes.size, needs(tree, results, id)
  claim results.has(id) or use_count(needed_nodes(tree, results), id) > 0

  origins = ids_where(needed_flags(tree, results))
  chains.counts_any_user(with_new_marks(tree, results).nodes, origins, id)
  prove every user in 0..tree.nodes.size {
    if needs(tree, results, user) { origins.has(user) }
  } by {
    prove origins.count_of(user) == 1
  }
}

proof fn needed_nodes_are_a_block(
  remaining: Tree,
  remaining_results: [NodeId],
  ids: [NodeId],
  tree: Tree,
  results: [NodeId],
) {
  require is_trimmed(remaining, remaining_results, ids, tree, results)
  claim blocks.is_block(remaining, remaining_results)

  trees.chosen_are_copied(
    remaining,
    with_new_marks(tree, results),
    needed_flags(tree, results),
    ids,
  )
  prove every listed in results { needs(tree, results, listed) }
  origins = ids_where(needed_flags(tree, results))
  prove every at in 0..remaining.nodes.size {
    remaining_results.has(at) or use_count(remaining.nodes, at) > 0
  } by {
    uses_remain(remaining, remaining_results, ids, tree, results, origins[at])
    needed_node_is_used(tree, results, origins[at])
  }
}

pub spec fn is_remainder(rest: Remainder, tree: Tree, results: [NodeId]) -> Bool {
  rest.is_needed == needed_flags(tree, results)
    and is_trimmed(rest.tree, rest.results, rest.ids, tree, results)
    and blocks.is_block(rest.tree, rest.results)
}

pub spec fn Remainder.baseline(self) -> Baseline { whole_block(@tree, @results) }

// Going up from an operation through its needed, fixed users ends at one that has a mark.
proof fn part_stays_fixed(rest: Remainder, tree: Tree, results: [NodeId], id: Int) {
  require is_remainder(rest, tree, results), 0 <= id < tree.nodes.size, needs(tree, results, id)
  require stays_fixed(tree, results, id)
  decreases tree.nodes.size - id
  claim rest.ids[id] < rest.tree.nodes.size and is_in_fixed_group(rest.tree.nodes, rest.ids[id])

  trees.chosen_are_copied(rest.tree, with_new_marks(tree, results), rest.is_needed, rest.ids)
  prove every user in 0..tree.nodes.size {
    if is_in_fixed_group(tree.nodes, user)
        and needs(tree, results, user)
        and tree.nodes[user].operands.has(id) {
      is_in_fixed_group(rest.tree.nodes, rest.ids[id])
    }
  } by {
    part_stays_fixed(rest, tree, results, user)
    prove rest.tree.nodes[rest.ids[user]].operands.has(rest.ids[id])
  }
}

proof fn only_parts_are_fixed(rest: Remainder, tree: Tree, results: [NodeId], at: Int) {
  spec origins = ids_where(rest.is_needed)

  require is_remainder(rest, tree, results), 0 <= at < rest.tree.nodes.size
  require is_in_fixed_group(rest.tree.nodes, at)
  decreases rest.tree.nodes.size - at

  claim stays_fixed(tree, results, origins[at])

  trees.chosen_are_copied(rest.tree, with_new_marks(tree, results), rest.is_needed, rest.ids)
  if rest.tree.nodes[at].kind is not :fixed(_) {
    user = trees.fixed_user(rest.tree, at)
    only_parts_are_fixed(rest, tree, results, user)
    trees.operands_are_fixed(tree, origins[user])
    if rest.tree.nodes[user].operands.find(at) is some(place) {
      prove tree.nodes[origins[user]].operands[place] == origins[at]
      prove has_fixed_user(tree, results, origins[at])
    }
  }
}

proof fn groups_remain(rest: Remainder, tree: Tree, results: [NodeId]) {
  require is_remainder(rest, tree, results)
  claim every at, id in ids_where(rest.is_needed) {
    is_in_fixed_group(rest.tree.nodes, at) == stays_fixed(tree, results, id)
  } by {
    if is_in_fixed_group(rest.tree.nodes, at) { only_parts_are_fixed(rest, tree, results, at) }
    if stays_fixed(tree, results, id) { part_stays_fixed(rest, tree, results, id) }
  }
}

proof fn place_counts_earlier_flags(flags: [Bool]) {
  decreases flags.size
  claim ids_where(flags).size == flags.count(flag => flag)
  claim every at, id in ids_where(flags) { flags[..id].count(flag => flag) == at }

  if flags.size > 0 { place_counts_earlier_flags(flags[..flags.size - 1]) }
}

proof fn labels_remain(rest: Remainder, tree: Tree, results: [NodeId]) {
  require is_remainder(rest, tree, results)
  claim every at, id in ids_where(rest.is_needed) {
    rest.baseline().keeps(at) == needed_part(tree, results).keeps(id)
      and rest.baseline().labels().at(at) == needed_part(tree, results).labels().at(id)
  } by {
    groups_remain(rest, tree, results)
    place_counts_earlier_flags(rest.is_needed)
    uses_remain(rest.tree, rest.results, rest.ids, tree, results, id)
  }
}

pub proof fn needed_nodes_remain(rest: Remainder, tree: Tree, results: [NodeId]) {
  require is_remainder(rest, tree, results)
  claim every id, needed in rest.is_needed { not needed or rest.ids[id] < rest.tree.nodes.size }
  claim every id in results { rest.is_needed[id] }
}

// In a block, following a node's users always ends at a result.
proof fn block_needs_all(tree: Tree, results: [NodeId], first: Int) {
  require blocks.is_block(tree, results), 0 <= first <= tree.nodes.size
  decreases tree.nodes.size - first
  claim every id in first..tree.nodes.size { needs(tree, results, id) }

  if first < tree.nodes.size { block_needs_all(tree, results, first + 1) }
}

proof fn all_flags_give_all_ids(flags: [Bool]) {
  require every flag in flags { flag }
  decreases flags.size
  claim ids_where(flags) == range_list(0, flags.size)

  if flags.size > 0 { all_flags_give_all_ids(flags[..flags.size - 1]) }
}

// If every node is needed, each fixed group still has its top.
proof fn block_gets_no_marks(tree: Tree, results: [NodeId]) {
  require every id in 0..tree.nodes.size { needs(tree, results, id) }
  claim with_new_marks(tree, results).nodes == tree.nodes
}

// Nothing is left out of a block, so it keeps its nodes and their ids.
pub proof fn whole_block_remains(rest: Remainder, tree: Tree, results: [NodeId]) {
  require is_remainder(rest, tree, results), blocks.is_block(tree, results)
  claim rest.ids.size == tree.nodes.size
    and every id in 0..tree.nodes.size { rest.is_needed[id] and rest.ids[id] == id }
  claim identical(rest.tree, tree) and rest.results == results

  block_needs_all(tree, results, 0)
  block_gets_no_marks(tree, results)
  all_flags_give_all_ids(rest.is_needed)
}
