// Reshapes chains of associative operations so that an expression's result is ready soonest.

pub module

must not panic
must terminate

part proofs/regroup

import ./answers { Baseline, whole_block }
import ./blocks { Block }
import ./chains
import ./finishes
import ./formulas
import ./remainders
import ./terms
import ./trees { is_one_tree, use_count }

pub type Tree = trees.Tree
pub type Node = trees.Node
pub type NodeId = trees.NodeId
pub type Kind = trees.Kind
pub type Input = trees.Input
pub type Operator = trees.Operator
pub type Delay = trees.Delay

// The ids here are positions in the new tree, whose nodes have their own ready times.
pub data Plan {
  tree: Tree,
  root: NodeId,
  finish: Int,                  // When the root is ready.
  critical_path: List<NodeId>,  // From an input to the root.
}

// The same for a block. The ids are again positions in the new nodes.
pub data BlockPlan {
  tree: Tree,
  results: List<NodeId>,  // In the order that they were listed.
  finish: Int,            // When the latest result is ready.
  // From an input to that result, or the first listed of those that tie.
  critical_path: List<NodeId>,

  // For each old id, the node that computes the same value. Only the inner operations of a chain
  // that was rebuilt have none, and any nodes that were left out.
  new_ids: List<NodeId?>,
}

// The three refusals are declared here, and not given aliases, because a wrapper can't pass a
// failure on to Python if its type is from a private module.

// The ways in which an operation can be refused.
pub type BuildError = no_operands | unknown_operand(NodeId) | not_binary | time_overflow

BuildError is Shown {
  fn text(self) -> Text {
    match self {
      :no_operands => "an operation needs at least one operand"
      :unknown_operand(id) => "the tree has no node {id}"
      :not_binary => "an associative operator takes exactly two operands"
      :time_overflow => "the operation's ready time doesn't fit in an Int"
    }
  }
}

// The ways in which nodes and results can fail to be a block, in the order that they're checked.
pub type NotABlock = no_results | unknown_result(NodeId) | unused(NodeId)

NotABlock is Shown {
  fn text(self) -> Text {
    match self {
      :no_results => "the block has no results"
      :unknown_result(id) => "the block has no node {id}, which is listed as a result"
      :unused(id) => "node {id} is neither a result nor an operand"
    }
  }
}

// The ways in which a list of nodes can fail to be one tree.
pub type NotATree = empty | unused(NodeId) | shared(NodeId)

NotATree is Shown {
  fn text(self) -> Text {
    match self {
      :empty => "the tree has no nodes"
      :unused(id) => "node {id} isn't the last node, and isn't an operand of any other"
      :shared(id) => "node {id} is used as an operand more than once"
    }
  }
}

// Regroups a tree, whose root is its last node, so that its result is ready as soon as its
// operators allow. A chain that can't be made faster is left as it was written.
pub fn for_earliest_finish(tree: Tree) -> Plan fails NotATree {
  claim succeeds == is_one_tree(tree)
  claim if fails NotATree(reason) { is_true_of(reason, tree) }

  // The new tree has no shared or unused nodes, so the claims about its root cover all of it.
  claim if succeeds { is_one_tree(result.tree) }
  claim if succeeds {
    result.root == result.tree.nodes.size - 1
      and result.finish == result.tree.nodes[result.root].ready
  }

  // Only associative chains are regrouped, only commutative ones are reordered, and nothing in a
  // fixed group changes.
  claim if succeeds {
    terms.is_regrouping(terms.root_term(tree.nodes), terms.root_term(result.tree.nodes))
  }

  // Every input and every fixed group is used exactly as often as it was.
  claim if succeeds {
    terms.has_same_pieces(terms.root_term(tree.nodes), terms.root_term(result.tree.nodes))
  }

  // The new tree never finishes later than the old one.
  claim if succeeds { result.finish <= tree.nodes[tree.nodes.size - 1].ready }

  // No other tree that's allowed would finish sooner.
  claim if succeeds {
    finishes.is_unbeaten(result.finish, terms.root_term(tree.nodes))
  }

  // The same goes for every chain in the new tree, whether or not the root waits for it.
  claim if succeeds {
    finishes.has_unbeaten_operands(terms.root_term(result.tree.nodes))
  }

  claim if succeeds {
    trees.is_critical_path(result.critical_path, result.tree.nodes, result.root)
  }

  check_is_one_tree(tree)
  chains.Rebuilt { tree: regrouped, new_ids, .. } =
    chains.rebuild_all(Block.of_one_tree(tree, [tree.nodes.size - 1]))
  proof one_tree_stays_one(tree, regrouped, new_ids)
  proof terms.regrouping_keeps_pieces(terms.root_term(tree.nodes), terms.root_term(regrouped.nodes))
  proof finishes.tight_tree_is_unbeaten(terms.root_term(tree.nodes), regrouped)
  root = regrouped.nodes.size - 1
  Plan {
    root,
    finish: regrouped.nodes[root].ready,
    critical_path: regrouped.critical_path(root),
    tree: regrouped,
  }
}

// An unused node would silently be lost, and a shared one would be an operand of two chains.
fn check_is_one_tree(tree: Tree) fails NotATree {
  claim succeeds == is_one_tree(tree)
  claim if fails NotATree(reason) { is_true_of(reason, tree) }

  if tree.nodes.is_empty() { fail :empty }
  var is_used = List.filled(tree.nodes.size, false)
  for done, node in tree.nodes {
    invariant every id in 0..tree.nodes.size {
      use_count(tree.nodes[..done], id) == if is_used[id] { 1 } else { 0 }
    }

    for at, operand in node.operands {
      invariant every id in 0..tree.nodes.size {
        use_count(tree.nodes[..done], id) + node.operands[..at].count(each => each == id)
          == if is_used[id] { 1 } else { 0 }
      }

      if is_used[operand] {
        prove use_count(tree.nodes, operand) >= use_count(tree.nodes[..done + 1], operand)
        fail :shared(operand)
      }

      is_used[operand] = true
    }
  }

  if is_used[..tree.nodes.size - 1].find(false) is some(id) { fail :unused(id) }
}

// Whether a refusal names a fault that the tree really has.
spec fn is_true_of(reason: NotATree, tree: Tree) -> Bool {
  match reason {
    :empty => tree.nodes.size == 0
    :unused(id) => id < tree.nodes.size - 1 and use_count(tree.nodes, id) == 0
    :shared(id) => use_count(tree.nodes, id) > 1
  }
}

// Regroups a block, whose nodes may be shared, so that each result is ready as soon as the
// operators allow. A value that's a result, or is an operand more than once, is *kept*: it stays
// one node, and the chains that use it stop there.
pub fn block_for_earliest_finish(tree: Tree, results: [NodeId]) -> BlockPlan fails NotABlock {
  claim succeeds == blocks.is_block(tree, results)
  claim if fails NotABlock(reason) { blocks.is_first_fault(reason, tree, results) }
  claim if succeeds { is_good_plan(result, whole_block(tree, results)) }

  block = Block(tree, results)
  rebuilt = chains.rebuild_all(block)
  proof rebuilt_nodes_are_a_block(rebuilt, block)
  proof kept_values_are_unbeaten(rebuilt, block)
  proof chains.protection_stays(rebuilt, block)
  plan_of(rebuilt)
}

// Regroups just the nodes that the results need, and leaves out the rest. A node is *needed* if
// it's a result, or is an operand of a needed node, and only uses by those make a value kept.
// What's needed of a fixed group stays as written. If the group's top is left out, the outermost
// operations that remain of it get a fixed mark.
pub fn needed_for_earliest_finish(tree: Tree, results: [NodeId]) -> BlockPlan fails NotABlock {
  claim succeeds == blocks.has_results(tree, results)
  claim if fails NotABlock(reason) {
    reason is not :unused(_) and blocks.is_first_fault(reason, tree, results)
  }

  claim if succeeds { is_good_plan(result, remainders.needed_part(tree, results)) }

  blocks.check_results(tree, results)
  rest = remainders.remainder_of(tree, results)
  plan = block_for_earliest_finish(rest.tree, rest.results)
  proof remainders.needed_nodes_remain(rest, tree, results)
  new_ids = rest.by_old_id(plan.new_ids)
  proof plan_is_good_by_old_ids(plan, new_ids, rest, tree, results)
  BlockPlan { ..plan, new_ids }
}

// What both calls on blocks promise. answers.stet spells out each part.
spec fn is_good_plan(plan: BlockPlan, baseline: Baseline) -> Bool {
  (regrouped, new_ids) = (plan.tree, plan.new_ids)

  // The new nodes are a block, whose results are the old ones, in the same order.
  blocks.is_block(regrouped, plan.results)
    and plan.results.size == baseline.results.size
    and (every at, id in baseline.results { id < new_ids.size and new_ids[id] == plan.results[at] })
    // There are just as many of each input, and of each operator's operations, as were needed.
    and is_permutation(trees.kinds_of(regrouped.nodes), trees.kinds_of(baseline.needed_nodes))
    // A node that isn't needed leads nowhere. Of the rest, only an associative operation that isn't
    // kept can.
    and answers.has_expected_ids(new_ids, baseline, baseline.labels())
    // No node is copied or merged, and none is later than it was.
    and answers.has_same_nodes(regrouped, new_ids, baseline)
    // Each value changes only as its laws allow, and still reads the very same inputs and kept
    // values.
    and answers.has_same_values(regrouped, new_ids, baseline, baseline.labels())
    // What was protected still is, so a second pass can't change it, and nothing else is.
    and answers.has_same_protection(regrouped, new_ids, baseline)
    // No other block that's allowed would have any result, or any other kept value, sooner.
    and answers.has_unbeaten_values(regrouped, new_ids, baseline)
    // The finish is that of the latest result, and the path leads to one that's ready then.
    and (every id in plan.results { regrouped.nodes[id].ready <= plan.finish })
    and any id in plan.results {
      regrouped.nodes[id].ready == plan.finish
        and trees.is_critical_path(plan.critical_path, regrouped.nodes, id)
    }
}

// A block that's accepted as it is gets just the same answer from both calls, whose own claims say
// that neither refuses it. As a claim on the call above, this would slow each user's first proof.
pub proof fn whole_block_gets_same_plan(tree: Tree, results: [NodeId]) {
  require blocks.is_block(tree, results)
  claim if needed_for_earliest_finish(tree, results) returns asked {
    if block_for_earliest_finish(tree, results) returns plain { identical(asked, plain) }
  }

  if remainders.remainder_of(tree, results) returns rest {
    remainders.whole_block_remains(rest, tree, results)
  }
}

fn plan_of(take rebuilt: chains.Rebuilt) -> BlockPlan {
  proved require rebuilt.results.size > 0
    and every id in rebuilt.results { id < rebuilt.tree.nodes.size }

  last = trees.latest(rebuilt.tree.nodes, rebuilt.results)
  BlockPlan {
    finish: rebuilt.tree.nodes[last].ready,
    critical_path: rebuilt.tree.critical_path(last),
    tree: rebuilt.tree,
    results: rebuilt.results,
    new_ids: rebuilt.new_ids,
  }
}

// Returns the expression under `root` as text, as in "((a + b) * neg(c))".
pub fn formula(tree: Tree, root: NodeId) -> Text {
  require root < tree.nodes.size

  formulas.write_formula(tree, root)
}

// Returns a line such as "%4 = ((%2 * %2) + a)" for each kept operation of a block, by rising id.
// There's no newline after the last. An input's name is quoted if it has a `%` or a `"` in it.
pub fn listing(tree: Tree, results: [NodeId]) -> Text fails NotABlock {
  claim succeeds == blocks.is_block(tree, results)
  claim if fails NotABlock(reason) { blocks.is_first_fault(reason, tree, results) }

  formulas.write_listing(tree, blocks.find_kept(tree, results))
}
