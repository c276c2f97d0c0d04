// Expression trees that know when each of their nodes is ready.
//
// A tree is a flat list, and nothing here recurses, because the usual input is as deep as it is
// long: a million values added from left to right.

part proofs/trees, proofs/copies

// The refusals have to be declared in the public module, or no wrapper could pass them to Python.
import ./regroup { BuildError }
import ./terms { Labels, Term, terms_of }

// Times are whole numbers, in whatever unit suits the caller.
pub type Delay = Int where it >= 0

// Two operators are the same only if all of their fields are.
pub data Operator {
  name: Text,
  delay: Delay,                  // The time from its last operand to its result.
  is_associative: Bool = false,  // Allows (a + b) + c to become a + (b + c).
  is_commutative: Bool = false,  // Allows a + b to become b + a.
}

pub data Input { name: Text, arrival: Int }

// A fixed operation is the top of a group in which nothing may change.
pub type Kind = input(Input) | operation(Operator) | fixed(Operator)

// A position in one tree's nodes.
pub type NodeId = Size

pub data Node { kind: Kind, operands: List<NodeId>, ready: Int }

// The nodes of one tree, or of a block. Each comes after its operands, so one tree's root is its
// last node, while a block's results may be anywhere.
pub type Tree { pub readonly nodes: List<Node> }
  claim every id, node in @nodes { is_well_formed(node.kind, node.operands, id) }
  claim every node in @nodes { has_right_time(node, @nodes) }

pub fn Tree.new() -> Tree {
  claim result.nodes.is_empty()

  Tree { nodes: [] }
}

// Adds a value that becomes available at the given time.
pub fn Tree.input(edit self, name: Str, arrival: Int = 0) -> NodeId {
  claim @has_added(old self, result, :input(Input { name, arrival }), [])

  @add(:input(Input { name, arrival }), [])
}

// Adds an operation on nodes that are already in the tree. A refused call changes nothing.
pub fn Tree.apply(edit self, operator: Operator, operands: [NodeId]) -> NodeId fails BuildError {
  claim succeeds == (old self).can_apply(operator, operands)
  claim if fails BuildError(reason) { (old self).has_fault(reason, operator, operands) }
  claim if succeeds {
    @has_added(old self, result, :operation(operator), operands)
  } else {
    @nodes == old @nodes
  }

  @check_operation(operator, operands)
  @add(:operation(operator), operands)
}

// Like `apply`, but marks the operation and everything under it as a group that has to stay intact.
pub fn Tree.apply_fixed(edit self, operator: Operator, operands: [NodeId]) -> NodeId
    fails BuildError {
  claim succeeds == (old self).can_apply(operator, operands)
  claim if fails BuildError(reason) { (old self).has_fault(reason, operator, operands) }
  claim if succeeds {
    @has_added(old self, result, :fixed(operator), operands)
  } else {
    @nodes == old @nodes
  }

  @check_operation(operator, operands)
  @add(:fixed(operator), operands)
}

fn Tree.check_operation(self, operator: Operator, operands: [NodeId]) fails BuildError {
  claim succeeds == @can_apply(operator, operands)
  claim if fails BuildError(reason) { @has_fault(reason, operator, operands) }

  if operands.is_empty() { fail :no_operands }
  if operands.first_where(id => id >= @nodes.size) is some(id) { fail :unknown_operand(id) }
  if operator.is_associative and operands.size != 2 { fail :not_binary }
  if @start_time(operands) > Int.max_value() - operator.delay { fail :time_overflow }
}

internal fn Tree.add(edit self, take kind: Kind, take operands: List<NodeId>) -> NodeId {
  proved require is_well_formed(kind, operands, @nodes.size)
  proved require if kind is :operation(operator) | :fixed(operator) {
    @can_apply(operator, operands)
  }

  claim @has_added(old self, result, old kind, old operands)

  ready = match kind {
    :input(input) => input.arrival
    :operation(operator) | :fixed(operator) => @start_time(operands) + operator.delay
  }

  @nodes.push(Node { kind, operands, ready })
  @nodes.size - 1
}

// Any number of operations can run at once, so one waits for nothing but its operands.
fn Tree.start_time(self, operands: [NodeId]) -> Int {
  proved require operands.size > 0 and every operand in operands { operand < @nodes.size }

  @nodes[latest(@nodes, operands)].ready
}

// Returns the one of `ids` that's ready last, or the first listed of those that tie.
internal fn latest(nodes: [Node], ids: [NodeId]) -> NodeId {
  require not ids.is_empty()
  proved require every id in ids { id < nodes.size }
  claim result < nodes.size
  claim ids.has(result)
  claim every id in ids { nodes[id].ready <= nodes[result].ready }

  var found = ids[0]
  for id in ids {
    if nodes[id].ready > nodes[found].ready { found = id }
  }

  found
}

// Returns the nodes that hold up `end`, from an input to `end` itself. Each of them starts the
// moment that the one before it is ready.
pub fn Tree.critical_path(self, end: NodeId) -> List<NodeId> {
  require end < @nodes.size
  claim is_critical_path(result, @nodes, end)

  var path: List<NodeId> = [end], id = end
  while not @nodes[id].operands.is_empty() {
    invariant path.size > 0 and path[0] == end and path[path.size - 1] == id

    // The path is built backward, so each node holds up the one before it.
    invariant every at in 1..path.size { holds_up(path[at], path[at - 1], @nodes) }
    decreases id

    // Looking only at the earlier nodes lets a user's project see that `id` falls, without claims.
    id = latest(@nodes[..id], @nodes[id].operands)
    path.push(id)
  }

  path.reverse()
  path
}

// Returns just the chosen nodes, in the order that they have here, and the id that each one gets.
internal fn Tree.only(self, is_chosen: [Bool]) -> (Tree, List<NodeId>) {
  require is_chosen.size == @nodes.size
  proved require @has_all_operands(is_chosen)
  claim result.0.is_copy_of(self, ids_where(is_chosen), result.1)

  var copied = Tree(), new_ids = List<NodeId>.filled(@nodes.size, 0)
  for id, node in @nodes {
    // The chosen nodes so far have been copied, and no others.
    invariant copied.is_copy_of(self, ids_where(is_chosen[..id]), new_ids)

    if not is_chosen[id] { continue }
    spec earlier = copied
    spec earlier_ids = new_ids
    proof operands_are_copied(copied, self, is_chosen, id, new_ids)
    new_ids[id] = copied.add(node.kind, renumber(node.operands, new_ids))
    proof copy_grows(earlier, earlier_ids, copied, new_ids, self, ids_where(is_chosen[..id]), id)
  }

  (copied, new_ids)
}

// Puts a fixed mark on each flagged node that's an operation.
internal fn Tree.fix(edit self, is_top: [Bool]) {
  require is_top.size == @nodes.size
  claim @nodes == (old self).with_fixed(is_top).nodes

  for id, flag in is_top {
    if flag and @nodes[id].kind is :operation(operator) { @nodes[id].kind = :fixed(operator) }
  }
}

// Returns the ids that some nodes have in a copy of their tree.
internal fn renumber(ids: [NodeId], new_ids: [NodeId]) -> List<NodeId> {
  proved require every id in ids { id < new_ids.size }
  claim never panics

  ids.map(id => new_ids[id])
}

// Returns a flag for each node, which is set for just the given ones.
internal fn Tree.flags_at(self, ids: [NodeId]) -> List<Bool> {
  proved require every id in ids { id < @nodes.size }
  claim result.size == @nodes.size and every id in 0..@nodes.size { result[id] == ids.has(id) }

  var flags = List.filled(@nodes.size, false)
  for id in ids { flags[id] = true }
  flags
}

// Takes a flag for each node, and also flags every node that's under a flagged one.
internal fn Tree.with_descendants(self, take flags: List<Bool>) -> List<Bool> {
  require flags.size == @nodes.size
  claim result.size == @nodes.size
  claim every id in 0..@nodes.size {
    if (old flags)[id] { result[id] }
  }

  claim @has_all_operands(result)
  claim every id in 0..@nodes.size {
    if result[id] { (old flags)[id] or @has_flagged_user(id, result, 0) }
  }

  for id, node in reverse @nodes {
    invariant every other in 0..@nodes.size {
      if flags[other] { (old flags)[other] or @has_flagged_user(other, flags, id) }
    }

    if not flags[id] { continue }
    for operand in node.operands { flags[operand] = true }
  }

  flags
}

// The claims above are written in terms of these definitions.

internal spec fn Tree.terms(self, labels: Labels) -> [Term] { terms_of(@nodes, labels) }

internal spec fn Tree.ready_at(self, ids: [NodeId]) -> [Int] {
  ids.map(id => if id < @nodes.size { @nodes[id].ready } else { 0 })
}

// The same nodes, with a fixed mark on each flagged operation.
internal spec fn Tree.with_fixed(self, is_top: [Bool]) -> Tree {
  claim result.nodes.size == @nodes.size and every id, node in @nodes {
    result.nodes[id].operands == node.operands and result.nodes[id].ready == node.ready
  }

  Tree {
    nodes: range_list(0, @nodes.size).map(id => match @nodes[id].kind {
      :operation(operator) if is_top.get(id) == true => Node {
        ..@nodes[id],
        kind: :fixed(operator),
      }
      else => @nodes[id]
    }),
  }
}

// Whether the operands of each flagged node are flagged too.
internal spec fn Tree.has_all_operands(self, flags: [Bool]) -> Bool {
  flags.size == @nodes.size and every id, node in @nodes {
    if flags[id] {
      every operand in node.operands { flags[operand] }
    }
  }
}

// Whether a node is an operand of a flagged one, whose id is `from` or more.
internal spec fn Tree.has_flagged_user(self, id: NodeId, flags: [Bool], from: Int) -> Bool {
  any user in from..@nodes.size {
    0 <= user < flags.size and flags[user] and @nodes[user].operands.has(id)
  }
}

// Whether this tree is an earlier one with some nodes added.
internal spec fn Tree.extends(self, earlier: Tree, labels: Labels) -> Bool {
  earlier.nodes.is_prefix_of(@nodes) and earlier.terms(labels).is_prefix_of(@terms(labels))
}

// Whether this tree is an earlier one with just this node added.
spec fn Tree.has_added(self, earlier: Tree, id: NodeId, kind: Kind, operands: [NodeId]) -> Bool {
  id == earlier.nodes.size
    and @nodes.size == id + 1
    and @nodes[..id] == earlier.nodes
    and @nodes[id].kind == kind
    and @nodes[id].operands == operands
}

// Whether an operation has the right number of operands, all of them in this tree, and would be
// ready at a time that fits in an Int.
internal spec fn Tree.can_apply(self, operator: Operator, operands: [NodeId]) -> Bool {
  (if operator.is_associative { operands.size == 2 } else { operands.size >= 1 })
    and every id in operands {
      id < @nodes.size and @nodes[id].ready + operator.delay <= Int.max_value()
    }
}

// Whether a refusal names a fault that the operation really has.
spec fn Tree.has_fault(self, reason: BuildError, operator: Operator, operands: [NodeId]) -> Bool {
  match reason {
    :no_operands => operands.size == 0
    :unknown_operand(id) => operands.has(id) and id >= @nodes.size
    :not_binary => operator.is_associative and operands.size != 2
    :time_overflow => any id in operands {
      id < @nodes.size and @nodes[id].ready + operator.delay > Int.max_value()
    }
  }
}

// Every node but the last is an operand exactly once.
pub spec fn is_one_tree(tree: Tree) -> Bool {
  tree.nodes.size > 0 and every id in 0..tree.nodes.size - 1 { use_count(tree.nodes, id) == 1 }
}

pub spec fn use_count(nodes: [Node], id: Int) -> Int {
  nodes.sum(node => node.operands.count(each => each == id))
}

pub spec fn kinds_of(nodes: [Node]) -> [Kind] { nodes.map(node => node.kind) }

// The nodes with the given ids. No proof has an id that's out of range, so that node is arbitrary.
internal spec fn nodes_at(nodes: [Node], ids: [Int]) -> [Node] {
  ids.map(id => nodes.get(id)
    else Node { kind: :input(Input { name: "", arrival: 0 }), operands: [], ready: 0 })
}

// Whether these flags are on every node that's an operand more than once.
pub spec fn keeps_all_shared(is_kept: [Bool], tree: Tree) -> Bool {
  is_kept.size == tree.nodes.size
    and every id, kept in is_kept { kept or use_count(tree.nodes, id) <= 1 }
}

// Whether a node is fixed, or is anywhere under one that is.
pub spec fn is_in_fixed_group(nodes: [Node], id: Int) -> Bool {
  require 0 <= id < nodes.size
  decreases nodes.size - id

  nodes[id].kind is :fixed(_) or any user in id + 1..nodes.size {
    nodes[user].operands.any(operand => operand == id) and is_in_fixed_group(nodes, user)
  }
}

// Whether a node could stand at position `id`.
pub spec fn is_well_formed(kind: Kind, operands: [NodeId], id: Int) -> Bool {
  (every operand in operands { operand < id }) and match kind {
    :input(_) => operands.size == 0
    :operation(operator) | :fixed(operator) => if operator.is_associative {
      operands.size == 2
    } else {
      operands.size > 0
    }
  }
}

// An input is ready when it arrives, and an operation one delay after its last operand.
pub spec fn has_right_time(node: Node, nodes: [Node]) -> Bool {
  match node.kind {
    :input(input) => node.ready == input.arrival
    :operation(operator) | :fixed(operator) => {
      start = node.ready - operator.delay
      (every id in node.operands { id < nodes.size and nodes[id].ready <= start })
        and (any id in node.operands { id < nodes.size and nodes[id].ready == start })
    }
  }
}

// Whether `path` leads from an input to `end` with no wait anywhere along it.
pub spec fn is_critical_path(path: [NodeId], nodes: [Node], end: NodeId) -> Bool {
  path.size > 0
    and path[path.size - 1] == end
    and (every id in path { id < nodes.size })
    and nodes[path[0]].kind is :input(_)
    and every at in 1..path.size { holds_up(path[at - 1], path[at], nodes) }
}

spec fn holds_up(operand: NodeId, user: NodeId, nodes: [Node]) -> Bool {
  operand < nodes.size
    and user < nodes.size
    and nodes[user].operands.has(operand)
    and match nodes[user].kind {
      :input(_) => false
      :operation(operator) | :fixed(operator) =>
        nodes[operand].ready + operator.delay == nodes[user].ready
    }
}
