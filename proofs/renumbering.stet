// Shows that what's known of the remaining nodes, once they're rebuilt, holds by their old ids too.

part of remainders

// Whether `new_ids` leads each old id through the remainder to the rebuilt nodes.
pub spec fn leads_through(new_ids: [NodeId?], rest: Remainder, rebuilt: Rebuilt) -> Bool {
  blocks.has_same_nodes(rebuilt.tree, rebuilt.new_ids, rest.tree)
    and new_ids.size == rest.is_needed.size
    and new_ids.size == rest.ids.size
    and every id, needed in rest.is_needed {
      if needed {
        rest.ids[id] < rebuilt.new_ids.size and new_ids[id] == rebuilt.new_ids[rest.ids[id]]
      } else {
        new_ids[id] is none
      }
    }
}

proof fn old_id_is_origin(
  rebuilt: Rebuilt,
  new_ids: [NodeId?],
  rest: Remainder,
  source: Tree,
  at: Int,
) {
  spec origins = ids_where(rest.is_needed)

  require rest.tree.is_copy_of(source, origins, rest.ids), leads_through(new_ids, rest, rebuilt)

  claim match old_id(rebuilt.new_ids, at) {
    some(between) => old_id(new_ids, at) == origins[between]
    none => old_id(new_ids, at) is none
  }

  trees.chosen_are_copied(rest.tree, source, rest.is_needed, rest.ids)
}

pub proof fn old_ids_lead_to_same_nodes(
  rebuilt: Rebuilt,
  new_ids: [NodeId?],
  rest: Remainder,
  tree: Tree,
  results: [NodeId],
) {
  spec marked = with_new_marks(tree, results)

  require is_remainder(rest, tree, results), leads_through(new_ids, rest, rebuilt)
  require blocks.lacks_only_links(rebuilt.new_ids, rest.tree, remaining_labels(tree, results))

  claim trees.kinds_of(rest.tree.nodes) == trees.kinds_of(needed_nodes(tree, results))
  claim lacks_unneeded(new_ids, tree, results) by {
    trees.chosen_are_copied(rest.tree, marked, rest.is_needed, rest.ids)
  }

  claim has_same_nodes(rebuilt.tree, new_ids, tree, results) by {
    prove every id, new_id in new_ids {
      if new_id is some(at) {
        old_id(new_ids, at) == id
          and use_count(rebuilt.tree.nodes, at) == use_count(needed_nodes(tree, results), id)
      }
    } by {
      if new_id is some(own) {
        old_id_is_origin(rebuilt, new_ids, rest, marked, own)
        uses_remain(rest.tree, rest.results, rest.ids, tree, results, id)
      }
    }

    prove every at in 0..rebuilt.tree.nodes.size {
      old_id(new_ids, at) is not none or use_count(rebuilt.tree.nodes, at) == 1
    }
  }
}

// A needed node has the same term once the others are left out.
proof fn terms_remain(rest: Remainder, tree: Tree, results: [NodeId]) {
  spec rest_labels = remaining_labels(tree, results)
  spec labels = labels_of(tree, results)
  spec marked = with_new_marks(tree, results)

  require is_remainder(rest, tree, results)

  claim every id, needed in rest.is_needed {
    if needed {
      rest.tree.terms(rest_labels).get(rest.ids[id]) == marked.terms(labels)[id]
    }
  } by {
    trees.copy_has_same_term(rest.tree, rest_labels, marked, labels, rest.is_needed, rest.ids, id)
  }
}

// The new nodes get the same labels, whether those come from the old nodes or the remaining ones.
proof fn same_labels_are_carried(
  rebuilt: Rebuilt,
  new_ids: [NodeId?],
  rest: Remainder,
  tree: Tree,
  results: [NodeId],
) {
  spec direct = carried(labels_of(tree, results), new_ids, rebuilt.tree)
  spec indirect = carried(remaining_labels(tree, results), rebuilt.new_ids, rebuilt.tree)

  require is_remainder(rest, tree, results), leads_through(new_ids, rest, rebuilt)

  claim rebuilt.tree.terms(direct) == rebuilt.tree.terms(indirect)

  prove every at in 0..rebuilt.tree.nodes.size { direct.at(at) == indirect.at(at) } by {
    old_id_is_origin(rebuilt, new_ids, rest, with_new_marks(tree, results), at)
  }

  terms.terms_stay(rebuilt.tree.nodes, direct, rebuilt.tree.nodes, indirect)
}

pub proof fn old_ids_lead_to_same_values(
  rebuilt: Rebuilt,
  new_ids: [NodeId?],
  rest: Remainder,
  tree: Tree,
  results: [NodeId],
) {
  spec rest_labels = remaining_labels(tree, results)
  spec labels = labels_of(tree, results)
  spec marked = with_new_marks(tree, results)

  require is_remainder(rest, tree, results), leads_through(new_ids, rest, rebuilt)
  require lacks_unneeded(new_ids, tree, results)
  require chains.has_regrouped_values(
    rebuilt.tree, rebuilt.new_ids, rest.tree, rest.is_fixed, rest_labels,
  )
  require chains.has_tight_values(
    rebuilt.tree, rebuilt.new_ids, rest.results, rest.is_kept, rest_labels,
  )

  claim has_same_values(rebuilt.tree, new_ids, tree, results) by {
    groups_remain(rest, tree, results)
    trees.chosen_are_copied(rest.tree, marked, rest.is_needed, rest.ids)
    terms_remain(rest, tree, results)
    same_labels_are_carried(rebuilt, new_ids, rest, tree, results)
  }

  claim has_unbeaten_values(rebuilt.tree, new_ids, tree, results) by {
    trees.chosen_are_copied(rest.tree, marked, rest.is_needed, rest.ids)
    terms_remain(rest, tree, results)
    new_labels = carried(rest_labels, rebuilt.new_ids, rebuilt.tree)
    prove every id, new_id in new_ids {
      if keeps(tree, results, id) and new_id is some(at) {
        finishes.is_unbeaten_in_any_block(rebuilt.tree.nodes[at].ready, marked.terms(labels)[id])
      }
    } by {
      if new_id is some(own) {
        uses_remain(rest.tree, rest.results, rest.ids, tree, results, id)
        prove rest.is_kept[rest.ids[id]]
        finishes.tight_value_is_unbeaten(marked.terms(labels)[id], rebuilt.tree, new_labels, own)
      }
    }
  }
}

pub proof fn old_ids_lead_to_same_protection(
  rebuilt: Rebuilt,
  new_ids: [NodeId?],
  rest: Remainder,
  tree: Tree,
  results: [NodeId],
) {
  spec marked = with_new_marks(tree, results)

  require is_remainder(rest, tree, results), leads_through(new_ids, rest, rebuilt)
  require blocks.has_same_protection(rebuilt.tree, rebuilt.new_ids, rest.tree)

  claim has_same_protection(rebuilt.tree, new_ids, tree, results)

  groups_remain(rest, tree, results)
  prove every at in 0..rebuilt.tree.nodes.size {
    if is_in_fixed_group(rebuilt.tree.nodes, at) {
      old_id(new_ids, at) is some(id) and is_in_fixed_group(tree.nodes, id)
    }
  } by {
    old_id_is_origin(rebuilt, new_ids, rest, marked, at)
  }
}
