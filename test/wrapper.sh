#!/bin/sh
# Wraps the package for Python, in a new project that catches no refusal, and calls it from there.
set -eu

package=$(pwd)
scratch=$(mktemp -d)
trap 'rm -rf "$scratch"' EXIT

cd "$scratch"
stet new wrapper package empty
cd wrapper
stet add "$package" local/regroup

cat > wrapper.stet <<'END'
import local/regroup { BuildError, NodeId, NotABlock, NotATree, Operator, Tree }

const plus = Operator { name: "+", delay: 1, is_associative: true, is_commutative: true }

export fn finish(arrival: Int, results: [NodeId]) -> Int fails BuildError | NotABlock {
  var tree = Tree()
  _ = tree.apply(plus, [tree.input("a", arrival), tree.input("b")])
  regroup.block_for_earliest_finish(tree, results).finish
}

// Each call that can be refused.
pub type Builder { tree: Tree }

export fn Builder.new() -> Builder { Builder { tree: Tree() } }
export fn Builder.input(edit self, arrival: Int) -> NodeId { @tree.input("x", arrival) }
export fn Builder.add(edit self, ids: [NodeId]) -> NodeId fails BuildError { @tree.apply(plus, ids) }

export fn Builder.add_fixed(edit self, ids: [NodeId]) -> NodeId fails BuildError {
  @tree.apply_fixed(plus, ids)
}

export fn Builder.as_tree(self) -> Int fails NotATree { regroup.for_earliest_finish(@tree).finish }

export fn Builder.as_block(self, results: [NodeId]) -> Int fails NotABlock {
  regroup.block_for_earliest_finish(@tree, results).finish
}

export fn Builder.as_needed(self, results: [NodeId]) -> Int fails NotABlock {
  regroup.needed_for_earliest_finish(@tree, results).finish
}

export fn Builder.listing(self, results: [NodeId]) -> Text fails NotABlock {
  regroup.listing(@tree, results)
}
END

stet release --lib python wrapper.stet -o dist
python3 -m zipfile -e dist/*.whl host
cd host
python3 - <<'END'
import stet_wrapper as wrapper


def expect_refusal(kind, wording, call, *arguments):
    try:
        call(*arguments)
    except kind as refusal:
        assert str(refusal) == wording, refusal
    else:
        raise AssertionError(f"not refused: {wording}")


assert wrapper.finish(5, [2]) == 6
expect_refusal(wrapper.NotABlock, "the block has no node 9, which is listed as a result",
               wrapper.finish, 5, [9])
expect_refusal(wrapper.BuildError, "the operation's ready time doesn't fit in an Int",
               wrapper.finish, 2**63 - 1, [2])

# Every reason, from every call that can give it.
nodes = wrapper.Builder()
expect_refusal(wrapper.NotATree, "the tree has no nodes", nodes.as_tree)
early, late = nodes.input(0), nodes.input(2**63 - 1)
expect_refusal(wrapper.NotATree, "node 0 isn't the last node, and isn't an operand of any other",
               nodes.as_tree)
nodes.add([early, early])
expect_refusal(wrapper.NotATree, "node 0 is used as an operand more than once", nodes.as_tree)

for call in nodes.add, nodes.add_fixed:
    for wording, operands in [
        ("an operation needs at least one operand", []),
        ("the tree has no node 9", [early, 9]),
        ("an associative operator takes exactly two operands", [early]),
        ("the operation's ready time doesn't fit in an Int", [early, late]),
    ]:
        expect_refusal(wrapper.BuildError, wording, call, operands)

for call in nodes.as_block, nodes.as_needed, nodes.listing:
    expect_refusal(wrapper.NotABlock, "the block has no results", call, [])
    expect_refusal(wrapper.NotABlock, "the block has no node 9, which is listed as a result",
                   call, [9])

for call in nodes.as_block, nodes.listing:
    expect_refusal(wrapper.NotABlock, "node 1 is neither a result nor an operand", call, [2])
END
