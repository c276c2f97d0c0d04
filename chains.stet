// Finds the chains of a tree or a block, and rebuilds them.
//
// A *chain* is a connected set of operations that all have the same associative operator. Its top
// operation is its *head*, and its operands are the nodes just below it. A fixed group or a kept
// value is one operand, whatever its operator is.

part proofs/links, proofs/progress, proofs/sharing, proofs/dropping, proofs/protection

import ./answers { carried, has_expected_ids, has_same_nodes, has_same_values, old_id }
import ./blocks { Block }
import ./finishes { has_tight_operands, is_tight }
import ./groupings
import ./shapes { Shape, are_all_by, finish_with, is_grouping, joined, stack_after }
import ./terms {
  Label, Labels, Rewrite, Term, is_allowed, is_regrouping, is_same_chain, labeled, pick, spread,
  spread_all,
}
import ./trees { Kind, Node, NodeId, Operator, Tree, ids_where, kinds_of, nodes_at, use_count }

// The new nodes, and the ids that the results and the old nodes have among them.
pub data Rebuilt { tree: Tree, results: List<NodeId>, new_ids: List<NodeId?> }

// Gives every chain outside the fixed groups its earliest shape.
pub fn rebuild_all(block: Block) -> Rebuilt {
  claim result.results.size == block.results.size
    and every id in result.results { id < result.tree.nodes.size }
  claim has_same_nodes(result.tree, result.new_ids, block.baseline())
  claim every at, id in block.results { result.new_ids[id] == result.results[at] }
  claim is_permutation(kinds_of(result.tree.nodes), kinds_of(block.tree.nodes))
  claim has_expected_ids(result.new_ids, block.baseline(), block.labels)
  claim has_same_values(result.tree, result.new_ids, block.baseline(), block.labels)
  claim has_tight_values(result.tree, result.new_ids, block)
  claim has_intact_groups(result.tree, result.new_ids, block)

  draft = make_draft(block)
  draft_results = trees.renumber(block.results, draft.ids)

  // The version of a chain that lost is all that can't be reached from a result.
  survives = draft.tree.with_descendants(draft.tree.flags_at(draft_results))
  proof just_the_lost_are_dropped(draft, block, survives, 0)
  (regrouped, final_ids) = draft.tree.only(survives)
  new_ids = draft.ids.map(id => if survives[id] { final_ids[id] } else { none })

  proof dropping_keeps_nodes(regrouped, new_ids, draft, survives, final_ids, block)
  proof dropping_keeps_values(regrouped, new_ids, draft, survives, final_ids, block)
  proof dropping_keeps_groups(regrouped, new_ids, draft, survives, final_ids, block)
  Rebuilt { tree: regrouped, results: trees.renumber(draft_results, final_ids), new_ids }
}

// A copy of each node, and a second version of each chain. The version that loses is left unused.
type Draft {
  tree: Tree = Tree(),
  ids: List<NodeId> = [],  // For each old node that's done, the version that won.

  // For each node of the draft, whether it's a kept value that's done. The flags are added only
  // once a node is done, so a kept value stops its users' chains, but doesn't stop its own.
  stops_chain: List<Bool> = [],
  history: ProofOnly<History> = proof_only(no_history()),
}

// A node is only helped by an operand that comes sooner, so the best shape for each chain, taken
// from the inputs up, is the best for every result. The argument is in proofs/progress.stet.
fn make_draft(block: Block) -> Draft {
  claim is_finished(result, block)

  is_inner = find_inner_links(block)
  var draft = Draft {}
  for id, node in block.tree.nodes {
    invariant draft.ids.size == id and is_sound(draft, block, is_inner)

    spec earlier = draft
    copied = draft.tree.add(node.kind, trees.renumber(node.operands, draft.ids))
    spec with_copy = draft.tree
    winner = if is_inner[id] or block.is_fixed[id] {
      copied
    } else {
      improve(edit draft.tree, draft.stops_chain, copied, proof_only(draft.history.labels))
    }

    draft.ids.push(winner)
    draft.stops_chain.grow_to(draft.tree.nodes.size, false)
    draft.stops_chain[winner] = block.is_kept[id]

    spec step = Step { earlier, with_copy, tree: draft.tree, winner }
    draft.history = proof_only(step.history(block))
    proof step_leaves_sound(draft, step, block, is_inner)
  }

  proof all_are_done(draft, block, is_inner)
  draft
}

// Says of each node whether it's in a chain, below the head.
fn find_inner_links(block: Block) -> List<Bool> {
  claim result.size == block.tree.nodes.size and flags_inner_links(result, block)

  var is_inner = List.filled(block.tree.nodes.size, false)
  for node in block.tree.nodes {
    operator = chain_operator(node.kind) else continue
    for operand in node.operands {
      is_inner[operand] =
        not block.is_kept[operand] and is_link(block.tree.nodes[operand].kind, operator)
    }
  }

  is_inner
}

fn chain_operator(kind: Kind) -> read Operator? {
  if kind is :operation(operator) and operator.is_associative { operator } else { none }
}

fn is_link(kind: Kind, operator: Operator) -> Bool { kind is :operation(own) and own == operator }

// Returns the head of a faster version of the chain under `head`, or `head` itself if there's none.
fn improve(
  edit draft: Tree,
  stops_chain: [Bool],
  head: NodeId,
  labels: ProofOnly<Labels>,
) -> NodeId {
  proved require stops_chain.size <= head < draft.nodes.size
    and are_on_stops(labels, stops_chain, draft.nodes)
  claim is_best_version(draft, result, old draft, head, stops_chain, labels)

  proof terms.term_of_node(draft.nodes, head, labels)
  operator = chain_operator(draft.nodes[head].kind) else return head
  var operands = chain_operands(draft, stops_chain, head, operator)
  proof operands_are_spread(draft, stops_chain, head, operator, labels)
  proof finishes.best_shape_is_no_later(draft.terms(labels)[head], operator)
  if operands.size <= 2 or operator.delay == 0 { return head }  // Every shape takes the same time.

  spec as_written = operands
  spec chain = operator
  proof finishes.all_ready_are_finishes(draft, operands, labels)

  // This order is as good as any, as proofs/sorting.stet shows.
  if operator.is_commutative { sort_by_ready(draft, edit operands) }
  proof terms.reordering_permutes_spread(draft.terms(labels), operands, as_written, operator)

  times = operands.map(id => draft.nodes[id].ready)
  prove times == draft.ready_at(operands)
  shape = shapes.earliest(times, operator.delay)
  rebuilt = build(edit draft, operator, operands, shape, labels)
  proof finishes.ready_is_finish(draft, rebuilt, labels)
  proof either_version_can_lose(
    old draft,
    stops_chain,
    head,
    chain,
    operands,
    draft,
    rebuilt,
    labels,
  )
  if draft.nodes[rebuilt].ready < draft.nodes[head].ready { rebuilt } else { head }
}

fn sort_by_ready(tree: Tree, edit ids: List<NodeId>) {
  proved require every id in ids { id < tree.nodes.size }
  claim is_permutation(ids, old ids)
  claim tree.ready_at(ids) == groupings.earliest_first(tree.ready_at(old ids))

  ids.sort_by(id => tree.nodes[id].ready)
  proof groupings.only_one_sorted_order(
    tree.ready_at(ids),
    groupings.earliest_first(tree.ready_at(old ids)),
  )
}

// Returns a chain's operands from left to right. A node that has no flag yet doesn't stop it.
fn chain_operands(
  tree: Tree,
  stops_chain: [Bool],
  head: NodeId,
  operator: Operator,
) -> List<NodeId> {
  proved require head < tree.nodes.size and operator.is_associative
  claim every id in result { id < tree.nodes.size }
  claim result == operands_under(tree.nodes, stops_chain, head, operator)

  var found = List<NodeId>(), pending: List<NodeId> = [head]
  while pending.pop() is some(id) {
    invariant pending.flat_map(top => operands_under(tree.nodes, stops_chain, top, operator))
        + found.reversed()
      == operands_under(tree.nodes, stops_chain, head, operator)

    // A user's project needs a measure that takes no claims, so this is the room left in the lists.
    decreases (2 * Size.max_items() - pending.size - found.size, pending.size)

    node = tree.nodes[id]
    proof terms.term_of_node(tree.nodes, id, terms.no_labels())
    prove pending + (found + [id]).reversed() == pending + [id] + found.reversed()
    spec nodes_left = terms.total_size(pick(tree.terms(terms.no_labels()), pending + [id]))
    if is_link(node.kind, operator) and stops_chain.get(id) != true {
      // A link has just these two, and naming them shows that the room left falls.
      prove node.operands[..2] == node.operands
      pending.extend(node.operands[..2])
    } else {
      found.push(id)
    }

    // Each pass leaves fewer nodes to walk, so the loop would end even with unlimited memory.
    prove 0 <= terms.total_size(pick(tree.terms(terms.no_labels()), pending)) < nodes_left
  }

  found.reverse()
  found
}

// Adds a chain of the given shape, and returns its head.
fn build(
  edit draft: Tree,
  operator: Operator,
  operands: [NodeId],
  shape: Shape,
  labels: ProofOnly<Labels>,
) -> NodeId {
  spec times = (old draft).ready_at(operands)

  proved require every id in operands { id < draft.nodes.size }
  proved require labels.by_id.size <= draft.nodes.size
  proved require operands.size > 0 and is_grouping(shape.joins_before, operands.size)
  proved require finish_with(shape.joins_before, times, operator.delay) <= Int.max_value()
  claim draft.extends(old draft, labels) and result < draft.nodes.size
  claim if operands.size > 1 {
    result >= (old draft).nodes.size and draft.nodes[result].kind == :operation(operator)
  }

  claim spread(draft.terms(labels)[result], operator)
    == spread_at(old draft, operands, operator, labels)
  claim draft.nodes[result].ready == finish_with(shape.joins_before, times, operator.delay)
  claim is_joined_from(draft, [result], old draft, operands, operator)

  proof is_joined_from_itself(draft, [], operator)
  var stack = List<NodeId>()
  for at, operand in operands {
    invariant draft.extends(old draft, labels) and every id in stack { id < draft.nodes.size }
    invariant spread_at(draft, stack, operator, labels)
      == spread_at(old draft, operands[..at], operator, labels)
    invariant draft.ready_at(stack) == stack_after(shape.joins_before[..at], times, operator.delay)
    invariant stack.size == at - shape.joins_before[..at].sum() and (at == 0 or stack.size > 0)
    invariant is_joined_from(draft, stack, old draft, operands[..at], operator)

    proof shapes.no_join_is_after_finish(shape.joins_before, times, at, operator.delay)
    join_top(edit draft, operator, edit stack, shape.joins_before[at], labels)
    proof pushing_adds_no_use(draft, stack, old draft, operands, at, operator)
    stack.push(operand)
  }

  proof shapes.no_join_is_after_finish(shape.joins_before, times, operands.size, operator.delay)
  join_top(edit draft, operator, edit stack, stack.size - 1, labels)
  prove stack == [stack[0]]
  stack[0]
}

// Joins the top two nodes of the stack, the given number of times.
fn join_top(
  edit draft: Tree,
  operator: Operator,
  edit stack: List<NodeId>,
  joins: Size,
  labels: ProofOnly<Labels>,
) {
  proved require labels.by_id.size <= draft.nodes.size
  proved require every id in stack { id < draft.nodes.size }
  proved require joins == 0 or joins < stack.size
  proved require are_all_by(joined(draft.ready_at(stack), joins, operator.delay), Int.max_value())
  claim draft.extends(old draft, labels) and every id in stack { id < draft.nodes.size }
  claim stack.size == old stack.size - joins
  claim if joins > 0 {
    stack[stack.size - 1] >= (old draft).nodes.size
      and draft.nodes[stack[stack.size - 1]].kind == :operation(operator)
  }

  claim spread_at(draft, stack, operator, labels)
    == spread_at(old draft, old stack, operator, labels)
  claim draft.ready_at(stack) == joined((old draft).ready_at(old stack), joins, operator.delay)
  claim is_joined_from(draft, stack, old draft, old stack, operator)

  for done in 0..joins {
    // The nodes on the stack are ready when the shape's stack machine says that they are.
    invariant draft.ready_at(stack) == joined((old draft).ready_at(old stack), done, operator.delay)

    // The joins so far use no node twice.
    invariant is_joined_from(draft, stack, old draft, old stack, operator)

    spec earlier = draft
    spec ids = stack
    spec times = draft.ready_at(stack)
    proof shapes.fewer_joins_are_sooner(
      (old draft).ready_at(old stack),
      done + 1,
      joins,
      operator.delay,
      Int.max_value(),
    )
    pair = stack.split_off(stack.size - 2)
    stack.push(draft.add(:operation(operator), pair))
    proof join_takes_two(earlier, ids, draft, stack, operator)
    proof terms.join_keeps_spread(earlier.terms(labels), draft.terms(labels), ids, stack, operator)
    prove draft.ready_at(stack) == groupings.join_at(times, ids.size - 2, operator.delay)
  }
}

// Whether each fixed node that leads anywhere has the nodes that its own operands lead to, and
// each fixed mark is on a node that an old id leads to.
pub spec fn has_intact_groups(regrouped: Tree, new_ids: [NodeId?], block: Block) -> Bool {
  opaque
  new_ids.size == block.tree.nodes.size
    and block.is_fixed.size == new_ids.size
    and (every id, node in block.tree.nodes {
      if block.is_fixed[id] and new_ids[id] is some(at) {
        at < regrouped.nodes.size
          and regrouped.nodes[at].operands.size == node.operands.size
          and every place, operand in node.operands {
            new_ids[operand] == regrouped.nodes[at].operands[place]
          }
      }
    })
    and every at, node in regrouped.nodes {
      node.kind is not :fixed(_) or old_id(new_ids, at) is not none
    }
}

// Whether each result and each kept value is as early as it can be.
pub spec fn has_tight_values(regrouped: Tree, new_ids: [NodeId?], block: Block) -> Bool {
  after = regrouped.terms(carried(block.labels, new_ids, regrouped))
  block.is_kept.size == new_ids.size and every id, new_id in new_ids {
    if new_id is some(at) and (block.is_kept[id] or block.results.any(each => each == id)) {
      at < after.size and is_tight(after[at])
    }
  }
}

// Whether the draft has only gained a version of the chain under `head`, if anything, and `winner`
// is the head of one that no shape beats.
spec fn is_best_version(
  draft: Tree,
  winner: NodeId,
  earlier: Tree,
  head: NodeId,
  stops_chain: [Bool],
  labels: Labels,
) -> Bool {
  all = draft.terms(labels)
  head < earlier.nodes.size
    and draft.extends(earlier, labels)
    and head <= winner < draft.nodes.size
    and draft.nodes[winner].kind == draft.nodes[head].kind
    and draft.nodes[winner].ready <= draft.nodes[head].ready
    and (winner == head or is_same_chain(all[head], all[winner]))
    and finishes.is_best_shape(all[winner], all[head])
    and replaces(
      draft,
      winner,
      losing_links(earlier, stops_chain, head, draft, winner),
      earlier,
      head,
      labels,
    )
}

// The operands of the chains under some nodes, from left to right.
spec fn spread_at(tree: Tree, ids: [NodeId], operator: Operator, labels: Labels) -> [Term] {
  spread_all(pick(tree.terms(labels), ids), operator)
}
