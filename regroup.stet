// Reshapes chains of associative operations so that an expression's result is ready soonest.

pub module

import ./trees

pub type Tree = trees.Tree
pub type Node = trees.Node
pub type NodeId = trees.NodeId
pub type Kind = trees.Kind
pub type Input = trees.Input
pub type Operator = trees.Operator
pub type Delay = trees.Delay
pub type BuildError = trees.BuildError
