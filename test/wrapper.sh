#!/bin/sh
# Wraps the package for Python, in a new project that catches no refusal, and calls it from there.
set -eu

package=$(pwd)
scratch=$(mktemp -d)
trap 'rm -rf "$scratch"' EXIT

cd "$scratch"
stet new wrapper package empty
cd wrapper
stet add "$package" local/regroup

cat > wrapper.stet <<'END'
import local/regroup { BuildError, NodeId, NotABlock, Operator, Tree }

const plus = Operator { name: "+", delay: 1, is_associative: true, is_commutative: true }

export fn finish(arrival: Int, results: [NodeId]) -> Int fails BuildError | NotABlock {
  var tree = Tree()
  _ = tree.apply(plus, [tree.input("a", arrival), tree.input("b")])
  regroup.block_for_earliest_finish(tree, results).finish
}
END

stet release --lib python wrapper.stet -o dist
python3 -m zipfile -e dist/*.whl host
cd host
python3 - <<'END'
import stet_wrapper as wrapper


def expect_refusal(kind, wording, call, *arguments):
    try:
        call(*arguments)
    except kind as refusal:
        assert str(refusal) == wording, refusal
    else:
        raise AssertionError(f"not refused: {wording}")


assert wrapper.finish(5, [2]) == 6
expect_refusal(wrapper.NotABlock, "the block has no node 9, which is listed as a result",
               wrapper.finish, 5, [9])
expect_refusal(wrapper.BuildError, "the operation's ready time doesn't fit in an Int",
               wrapper.finish, 2**63 - 1, [2])
END
