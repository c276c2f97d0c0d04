// Expression trees that know when each of their nodes is ready.
//
// A tree is a flat list, and nothing here recurses, because the usual input is as deep as it is
// long: a million values added from left to right.

// Times are whole numbers, in whatever unit suits the caller.
pub type Delay = Int where it >= 0

// Two operators are the same only if all of their fields are.
pub data Operator {
  name: Text,
  delay: Delay,                  // The time from its last operand to its result.
  is_associative: Bool = false,  // Allows (a + b) + c to become a + (b + c).
  is_commutative: Bool = false,  // Allows a + b to become b + a.
}

pub data Input { name: Text, arrival: Int }

// A fixed operation is the top of a group in which nothing may change.
pub type Kind = input(Input) | operation(Operator) | fixed(Operator)

// A position in one tree's nodes.
pub type NodeId = Size

pub data Node { kind: Kind, operands: List<NodeId>, ready: Int }

// Each node comes after its operands, so the last one is the root.
pub type Tree { pub readonly nodes: List<Node> }

pub type BuildError = no_operands | unknown_operand(NodeId) | not_binary | time_overflow

BuildError is Shown {
  fn text(self) -> Text {
    match self {
      :no_operands => "an operation needs at least one operand"
      :unknown_operand(id) => "the tree has no node {id}"
      :not_binary => "an associative operator takes exactly two operands"
      :time_overflow => "the operation's ready time doesn't fit in an Int"
    }
  }
}

pub fn Tree.new() -> Tree { Tree { nodes: [] } }

// Adds a value that becomes available at the given time.
pub fn Tree.input(edit self, name: Str, arrival: Int = 0) -> NodeId {
  @add(:input(Input { name, arrival }), [])
}

// Adds an operation on nodes that are already in the tree. A refused call changes nothing.
pub fn Tree.apply(edit self, operator: Operator, operands: [NodeId]) -> NodeId fails BuildError {
  @check_operation(operator, operands)
  @add(:operation(operator), operands)
}

// Like `apply`, but marks the operation and everything under it as a group that has to stay intact.
pub fn Tree.apply_fixed(edit self, operator: Operator, operands: [NodeId]) -> NodeId
    fails BuildError {
  @check_operation(operator, operands)
  @add(:fixed(operator), operands)
}

fn Tree.check_operation(self, operator: Operator, operands: [NodeId]) fails BuildError {
  if operands.is_empty() { fail :no_operands }
  if operands.first_where(id => id >= @nodes.size) is some(id) { fail :unknown_operand(id) }
  if operator.is_associative and operands.size != 2 { fail :not_binary }
  if @start_time(operands) > Int.max_value() - operator.delay { fail :time_overflow }
}

// Adds a node that the caller knows to be valid.
internal fn Tree.add(edit self, take kind: Kind, take operands: List<NodeId>) -> NodeId {
  ready = match kind {
    :input(input) => input.arrival
    :operation(operator) | :fixed(operator) => @start_time(operands) + operator.delay
  }

  @nodes.push(Node { kind, operands, ready })
  @nodes.size - 1
}

// Any number of operations can run at once, so one waits for nothing but its operands.
fn Tree.start_time(self, operands: [NodeId]) -> Int { @nodes[@latest(operands)].ready }

// Returns the operand that's ready last, or the leftmost of those that tie.
fn Tree.latest(self, operands: [NodeId]) -> NodeId {
  require not operands.is_empty()

  var latest = operands[0]
  for operand in operands {
    if @nodes[operand].ready > @nodes[latest].ready { latest = operand }
  }

  latest
}

// Returns the nodes that hold up `end`, from an input to `end` itself. Each of them starts the
// moment that the one before it is ready.
pub fn Tree.critical_path(self, end: NodeId) -> List<NodeId> {
  require end < @nodes.size

  var path: List<NodeId> = [end], id = end
  while not @nodes[id].operands.is_empty() {
    id = @latest(@nodes[id].operands)
    path.push(id)
  }

  path.reverse()
  path
}

// Returns a tree of just `root` and the nodes under it, in the order that they have here.
internal fn Tree.subtree(self, root: NodeId) -> Tree {
  require root < @nodes.size

  is_needed = @with_descendants(List.filled_by(@nodes.size, id => id == root))
  var kept = Tree(), new_ids = List<NodeId>.filled(root + 1, 0)
  for id in 0..=root {
    if not is_needed[id] { continue }
    node = @nodes[id]
    new_ids[id] = kept.add(node.kind, node.operands.map(operand => new_ids[operand]))
  }

  kept
}

// Takes a mark for each node, and also marks every node that's under a marked one.
internal fn Tree.with_descendants(self, take is_marked: List<Bool>) -> List<Bool> {
  require is_marked.size == @nodes.size

  for id, node in reverse @nodes {
    if not is_marked[id] { continue }
    for operand in node.operands { is_marked[operand] = true }
  }

  is_marked
}
