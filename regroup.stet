// Reshapes chains of associative operations so that an expression's result is ready soonest.

pub module

import ./formulas
import ./trees

pub type Tree = trees.Tree
pub type Node = trees.Node
pub type NodeId = trees.NodeId
pub type Kind = trees.Kind
pub type Input = trees.Input
pub type Operator = trees.Operator
pub type Delay = trees.Delay
pub type BuildError = trees.BuildError

// Returns the expression under `root` as text, as in "((a + b) * neg(c))".
pub fn formula(tree: Tree, root: NodeId) -> Text { formulas.write(tree, root) }
