// Says what a good answer for a block is, whether or not nodes were left out of it. All of this is
// for claims, and none of it runs.
//
// An answer is its nodes, `regrouped`, and the new id of each old one. It's judged against a
// baseline, which is the only thing that differs between the two calls on blocks.

import ./finishes
import ./terms { Label, Labels }
import ./trees { Node, NodeId, Tree, is_in_fixed_group, use_count }

// What an answer is held to. The ids here are the old ones.
pub spec data Baseline {
  tree: Tree,  // All the old nodes, with the marks that they should come back with.
  results: List<NodeId>,
  is_needed: List<Bool>,     // For each node, whether the answer has to account for it.
  needed_nodes: List<Node>,  // Just those nodes, whose uses are the only ones that count.
  is_fixed: List<Bool>,      // For each needed node, whether it should come back in a fixed group.
}

// The baseline when nothing is left out. The other is `remainders.needed_part`.
pub spec fn whole_block(tree: Tree, results: [NodeId]) -> Baseline {
  Baseline {
    tree,
    results,
    is_needed: range_list(0, tree.nodes.size).map(_ => true),
    needed_nodes: tree.nodes,
    is_fixed: range_list(0, tree.nodes.size).map(id => is_in_fixed_group(tree.nodes, id)),
  }
}

pub spec fn Baseline.needs(self, id: Int) -> Bool { @is_needed.get(id) == true }

pub spec fn Baseline.fixes(self, id: Int) -> Bool { @needs(id) and @is_fixed.get(id) == true }

pub spec fn Baseline.keeps(self, id: NodeId) -> Bool {
  @needs(id) and (@results.has(id) or use_count(@needed_nodes, id) > 1)
}

// Each kept value and each needed input is labeled with its place among the needed nodes, so that
// no other can stand in for it.
pub spec fn Baseline.labels(self) -> Labels {
  Labels { by_id: range_list(0, @tree.nodes.size).map(id => @label_of(id)) }
}

spec fn Baseline.label_of(self, id: Int) -> Label? {
  require 0 <= id < @tree.nodes.size

  if not @needs(id) or (not @keeps(id) and @tree.nodes[id].kind is not :input(_)) { return none }
  Label { number: @is_needed[..id].count(needed => needed), is_fixed: @fixes(id) }
}

// The same labels, on the new nodes that the old ids lead to.
pub spec fn carried(labels: Labels, new_ids: [NodeId?], regrouped: Tree) -> Labels {
  Labels {
    by_id: range_list(0, regrouped.nodes.size).map(at => labels.at(try old_id(new_ids, at))),
  }
}

pub spec fn old_id(new_ids: [NodeId?], at: Int) -> Int? {
  new_ids.find_where(new_id => new_id is some(own) and own == at)
}

// Whether the old ids that lead nowhere are all those that aren't needed, and otherwise only those
// of unlabeled, associative operations.
pub spec fn has_expected_ids(new_ids: [NodeId?], baseline: Baseline, labels: Labels) -> Bool {
  new_ids.size == baseline.tree.nodes.size and every id, new_id in new_ids {
    if baseline.needs(id) {
      new_id is not none
        or (labels.at(id) is none
          and baseline.tree.nodes[id].kind is :operation(operator)
          and operator.is_associative)
    } else {
      new_id is none
    }
  }
}

// Whether each old id leads to a node of its own, if any, which is of the same kind, is no later
// and is an operand as often as it was of needed nodes. Any other new node is an operand once.
pub spec fn has_same_nodes(regrouped: Tree, new_ids: [NodeId?], baseline: Baseline) -> Bool {
  new_ids.size == baseline.tree.nodes.size
    and (every id, new_id in new_ids {
      if new_id is some(at) {
        at < regrouped.nodes.size
          and old_id(new_ids, at) == id
          and regrouped.nodes[at].kind == baseline.tree.nodes[id].kind
          and regrouped.nodes[at].ready <= baseline.tree.nodes[id].ready
          and use_count(regrouped.nodes, at) == use_count(baseline.needed_nodes, id)
      }
    })
    and every at in 0..regrouped.nodes.size {
      old_id(new_ids, at) is not none or use_count(regrouped.nodes, at) == 1
    }
}

// Whether each node that an old id leads to is a regrouping of the old one, and is just the same if
// that's fixed.
pub spec fn has_same_values(
  regrouped: Tree,
  new_ids: [NodeId?],
  baseline: Baseline,
  labels: Labels,
) -> Bool {
  before = baseline.tree.terms(labels)
  after = regrouped.terms(carried(labels, new_ids, regrouped))
  new_ids.size == baseline.tree.nodes.size and every id, new_id in new_ids {
    if new_id is some(at) {
      at < after.size
        and terms.is_regrouping(before[id], after[at])
        and (not baseline.fixes(id) or after[at] == before[id])
    }
  }
}

// Whether each fixed node leads to one that's in a fixed group, and no other new node is in one.
pub spec fn has_same_protection(regrouped: Tree, new_ids: [NodeId?], baseline: Baseline) -> Bool {
  new_ids.size == baseline.tree.nodes.size
    and (every id, new_id in new_ids {
      if baseline.fixes(id) { is_protected(regrouped, new_id) }
    })
    and every at in 0..regrouped.nodes.size {
      if is_in_fixed_group(regrouped.nodes, at) {
        old_id(new_ids, at) is some(id) and baseline.fixes(id)
      }
    }
}

pub spec fn is_protected(tree: Tree, id: NodeId?) -> Bool {
  id is some(at) and at < tree.nodes.size and is_in_fixed_group(tree.nodes, at)
}

// Whether each kept value leads to a node, and no allowed regrouping of it is ready before that is.
pub spec fn has_unbeaten_values(regrouped: Tree, new_ids: [NodeId?], baseline: Baseline) -> Bool {
  before = baseline.tree.terms(baseline.labels())
  new_ids.size == baseline.tree.nodes.size and every id in 0..baseline.tree.nodes.size {
    if baseline.keeps(id) {
      new_ids[id] is some(at)
        and at < regrouped.nodes.size
        and finishes.is_unbeaten_in_any_block(regrouped.nodes[at].ready, before[id])
    }
  }
}
