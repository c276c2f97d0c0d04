// Shows that what's known of the remaining nodes, once they're regrouped, holds by their old ids
// too.

part of remainders

// Whether `new_ids` leads each old id to the remainder, and on from there as `rest_ids` does.
pub spec fn leads_through(
  regrouped: Tree,
  rest_ids: [NodeId?],
  new_ids: [NodeId?],
  rest: Remainder,
) -> Bool {
  answers.has_same_nodes(regrouped, rest_ids, rest.baseline())
    and new_ids.size == rest.is_needed.size
    and new_ids.size == rest.ids.size
    and every id, needed in rest.is_needed {
      if needed {
        rest.ids[id] < rest_ids.size and new_ids[id] == rest_ids[rest.ids[id]]
      } else {
        new_ids[id] is none
      }
    }
}

proof fn old_id_is_origin(
  regrouped: Tree,
  rest_ids: [NodeId?],
  new_ids: [NodeId?],
  rest: Remainder,
  source: Tree,
  at: Int,
) {
  spec origins = ids_where(rest.is_needed)

  require rest.tree.is_copy_of(source, origins, rest.ids),
    leads_through(regrouped, rest_ids, new_ids, rest)

  claim match old_id(rest_ids, at) {
    some(between) => old_id(new_ids, at) == origins[between]
    none => old_id(new_ids, at) is none
  }

  trees.chosen_are_copied(rest.tree, source, rest.is_needed, rest.ids)
}

pub proof fn old_ids_lead_to_same_nodes(
  regrouped: Tree,
  rest_ids: [NodeId?],
  new_ids: [NodeId?],
  rest: Remainder,
  tree: Tree,
  results: [NodeId],
) {
  spec baseline = needed_part(tree, results)

  require is_remainder(rest, tree, results), leads_through(regrouped, rest_ids, new_ids, rest)
  require answers.has_expected_ids(rest_ids, rest.baseline(), rest.baseline().labels())

  claim trees.kinds_of(rest.tree.nodes) == trees.kinds_of(needed_nodes(tree, results))
  claim answers.has_expected_ids(new_ids, baseline, baseline.labels()) by {
    labels_remain(rest, tree, results)
    trees.chosen_are_copied(rest.tree, baseline.tree, rest.is_needed, rest.ids)
  }

  claim answers.has_same_nodes(regrouped, new_ids, baseline) by {
    prove every id, new_id in new_ids {
      if new_id is some(at) {
        old_id(new_ids, at) == id
          and use_count(regrouped.nodes, at) == use_count(needed_nodes(tree, results), id)
      }
    } by {
      if new_id is some(own) {
        old_id_is_origin(regrouped, rest_ids, new_ids, rest, baseline.tree, own)
        uses_remain(rest.tree, rest.results, rest.ids, tree, results, id)
      }
    }

    prove every at in 0..regrouped.nodes.size {
      old_id(new_ids, at) is not none or use_count(regrouped.nodes, at) == 1
    } by {
      old_id_is_origin(regrouped, rest_ids, new_ids, rest, baseline.tree, at)
    }
  }
}

// A needed node has the same term once the others are left out.
proof fn terms_remain(rest: Remainder, tree: Tree, results: [NodeId]) {
  spec rest_labels = rest.baseline().labels()
  spec labels = needed_part(tree, results).labels()
  spec marked = with_new_marks(tree, results)

  require is_remainder(rest, tree, results)

  claim every id, needed in rest.is_needed {
    if needed {
      rest.tree.terms(rest_labels).get(rest.ids[id]) == marked.terms(labels)[id]
    }
  } by {
    labels_remain(rest, tree, results)
    trees.chosen_are_copied(rest.tree, marked, rest.is_needed, rest.ids)
    trees.copy_has_same_term(rest.tree, rest_labels, marked, labels, rest.is_needed, rest.ids, id)
  }
}

// The new nodes get the same labels, whether those come from the old nodes or the remaining ones.
proof fn same_labels_are_carried(
  regrouped: Tree,
  rest_ids: [NodeId?],
  new_ids: [NodeId?],
  rest: Remainder,
  tree: Tree,
  results: [NodeId],
) {
  spec direct = carried(needed_part(tree, results).labels(), new_ids, regrouped)
  spec indirect = carried(rest.baseline().labels(), rest_ids, regrouped)

  require is_remainder(rest, tree, results), leads_through(regrouped, rest_ids, new_ids, rest)

  claim regrouped.terms(direct) == regrouped.terms(indirect)

  labels_remain(rest, tree, results)
  prove every at in 0..regrouped.nodes.size { direct.at(at) == indirect.at(at) } by {
    old_id_is_origin(regrouped, rest_ids, new_ids, rest, with_new_marks(tree, results), at)
  }

  terms.terms_stay(regrouped.nodes, direct, regrouped.nodes, indirect)
}

pub proof fn old_ids_lead_to_same_values(
  regrouped: Tree,
  rest_ids: [NodeId?],
  new_ids: [NodeId?],
  rest: Remainder,
  tree: Tree,
  results: [NodeId],
) {
  spec rest_labels = rest.baseline().labels()
  spec baseline = needed_part(tree, results)

  require is_remainder(rest, tree, results), leads_through(regrouped, rest_ids, new_ids, rest)
  require answers.has_expected_ids(new_ids, baseline, baseline.labels())
  require answers.has_same_values(regrouped, rest_ids, rest.baseline(), rest_labels)
  require answers.has_unbeaten_values(regrouped, rest_ids, rest.baseline())

  claim answers.has_same_values(regrouped, new_ids, baseline, baseline.labels()) by {
    groups_remain(rest, tree, results)
    trees.chosen_are_copied(rest.tree, baseline.tree, rest.is_needed, rest.ids)
    terms_remain(rest, tree, results)
    same_labels_are_carried(regrouped, rest_ids, new_ids, rest, tree, results)
  }

  claim answers.has_unbeaten_values(regrouped, new_ids, baseline) by {
    // A kept value is a node of the remainder, with the same term, so the same trees may beat it.
    trees.chosen_are_copied(rest.tree, baseline.tree, rest.is_needed, rest.ids)
    terms_remain(rest, tree, results)
    labels_remain(rest, tree, results)
  }
}

pub proof fn old_ids_lead_to_same_protection(
  regrouped: Tree,
  rest_ids: [NodeId?],
  new_ids: [NodeId?],
  rest: Remainder,
  tree: Tree,
  results: [NodeId],
) {
  spec baseline = needed_part(tree, results)

  require is_remainder(rest, tree, results), leads_through(regrouped, rest_ids, new_ids, rest)
  require answers.has_same_protection(regrouped, rest_ids, rest.baseline())

  claim answers.has_same_protection(regrouped, new_ids, baseline)

  groups_remain(rest, tree, results)
  prove every at in 0..regrouped.nodes.size {
    if is_in_fixed_group(regrouped.nodes, at) {
      old_id(new_ids, at) is some(id) and baseline.fixes(id)
    }
  } by {
    old_id_is_origin(regrouped, rest_ids, new_ids, rest, baseline.tree, at)
  }
}
