// The lemmas about copying some of a tree's nodes to a new one.

part of trees

pub spec fn ids_where(flags: [Bool]) -> [Int] {
  claim every id in result { 0 <= id < flags.size and flags[id] }
  claim every id, flag in flags {
    result.count_of(id) == if flag { 1 } else { 0 }
  }

  last = flags.last() else return []
  ids_where(flags[..flags.size - 1]) + if last { [flags.size - 1] } else { [] }
}

// Whether this tree has just the source's nodes at `origins`, and `new_ids` says where they went.
internal spec fn Tree.is_copy_of(self, source: Tree, origins: [Int], new_ids: [NodeId]) -> Bool {
  @nodes.size == origins.size and new_ids.size == source.nodes.size and every at, id in origins {
    0 <= id < source.nodes.size
      and new_ids[id] == at
      and @nodes[at].kind == source.nodes[id].kind
      and @nodes[at].ready == source.nodes[id].ready
      and @nodes[at].operands == source.nodes[id].operands.map(operand => new_ids[operand])
  }
}

pub proof fn chosen_are_copied(copied: Tree, source: Tree, is_chosen: [Bool], new_ids: [NodeId]) {
  require copied.is_copy_of(source, ids_where(is_chosen), new_ids), is_chosen.size <= new_ids.size
  claim every id, chosen in is_chosen {
    if chosen {
      new_ids[id] < copied.nodes.size and ids_where(is_chosen)[new_ids[id]] == id
    }
  }
}

proof fn operands_are_copied(
  copied: Tree,
  source: Tree,
  is_chosen: [Bool],
  id: Int,
  new_ids: [NodeId],
) {
  require source.has_all_operands(is_chosen), 0 <= id < is_chosen.size, is_chosen[id]
  require copied.is_copy_of(source, ids_where(is_chosen[..id]), new_ids)
  claim every operand in source.nodes[id].operands {
    new_ids[operand] < copied.nodes.size
      and copied.nodes[new_ids[operand]].ready == source.nodes[operand].ready
  }

  chosen_are_copied(copied, source, is_chosen[..id], new_ids)
}

proof fn copy_grows(
  earlier: Tree,
  earlier_ids: [NodeId],
  copied: Tree,
  new_ids: [NodeId],
  source: Tree,
  origins: [Int],
  id: Int,
) {
  require earlier.is_copy_of(source, origins, earlier_ids), 0 <= id < source.nodes.size
  require every origin in origins { origin < id }

  spec node = source.nodes[id]

  require new_ids.size == earlier_ids.size, new_ids[..id] == earlier_ids[..id]
  require copied.has_added(
    earlier,
    new_ids[id],
    node.kind,
    node.operands.map(operand => earlier_ids[operand]),
  )
  require copied.nodes[new_ids[id]].ready == node.ready

  claim copied.is_copy_of(source, origins + [id], new_ids)
}

pub proof fn copy_has_same_term(
  copied: Tree,
  new_labels: Labels,
  source: Tree,
  labels: Labels,
  is_chosen: [Bool],
  new_ids: [NodeId],
  id: Int,
) {
  require source.has_all_operands(is_chosen),
    copied.is_copy_of(source, ids_where(is_chosen), new_ids)
  require every other, chosen in is_chosen {
    not chosen or new_labels.at(new_ids[other]) == labels.at(other)
  }

  require 0 <= id < is_chosen.size, is_chosen[id]
  decreases id
  claim copied.terms(new_labels).get(new_ids[id]) == source.terms(labels)[id]

  chosen_are_copied(copied, source, is_chosen, new_ids)
  operands = source.nodes[id].operands
  prove every operand in operands {
    copied.terms(new_labels).get(new_ids[operand]) == source.terms(labels)[operand]
  } by {
    copy_has_same_term(copied, new_labels, source, labels, is_chosen, new_ids, operand)
  }

  terms.term_of_node(source.nodes, id, labels)
  terms.term_of_node(copied.nodes, new_ids[id], new_labels)
  prove terms.pick(copied.terms(new_labels), copied.nodes[new_ids[id]].operands)
    == terms.pick(source.terms(labels), operands)
}

pub proof fn copy_has_same_uses(
  copied: Tree,
  source: Tree,
  is_chosen: [Bool],
  new_ids: [NodeId],
  id: Int,
) {
  require source.has_all_operands(is_chosen),
    copied.is_copy_of(source, ids_where(is_chosen), new_ids)
  require 0 <= id < is_chosen.size, is_chosen[id]

  spec originals = nodes_at(source.nodes, ids_where(is_chosen))

  claim use_count(copied.nodes, new_ids[id]) == use_count(originals, id)

  chosen_are_copied(copied, source, is_chosen, new_ids)
  prove every at, node in originals {
    copied.nodes[at].operands.count(each => each == new_ids[id])
      == node.operands.count(each => each == id)
  } by {
    prove every operand in node.operands { (new_ids[operand] == new_ids[id]) == (operand == id) }
  }

  prove copied.nodes.map(node => node.operands.count(each => each == new_ids[id]))
    == originals.map(node => node.operands.count(each => each == id))
}
