#!/bin/sh
# Adds the package to a new project, and releases and runs the README's examples there, under the
# two lines that it says a program can have.
#
# A user's project proves the package's guards again, and without proofs/found. So a proof that only
# just passes here can fail there, and then nobody can use the package.
set -eu

package=$(pwd)
scratch=$(mktemp -d)
trap 'rm -rf "$scratch"' EXIT

stet new "$scratch/user" tool empty
cd "$scratch/user"
stet add "$package" local/regroup > added.txt 2>&1 || { cat added.txt; exit 1; }

# This covers all of the package, and not just what the example calls. Users should be shown no loop
# that may not end, and nothing that could panic.
if grep -E 'terminate|panic' added.txt; then exit 1; fi

# Releases the README's next example, and compares what it prints with standard input.
examples=0
expect_example() {
  examples=$((examples + 1))
  cat > expected.txt
  printf 'must terminate\nmust only panic explicitly\n\n' > src/main.stet
  awk -v wanted="$examples" '/^```/ { inside = /stet/ && ++seen == wanted; next } inside' \
    "$package/README.md" >> src/main.stet
  stet prove --thorough
  stet release -o out/example
  out/example > printed.txt
  diff expected.txt printed.txt

  # Each line that it prints is in one of its comments.
  while IFS= read -r line; do
    grep -o '//.*' src/main.stet | grep -qF -- "$line" || { echo "no comment has: $line"; exit 1; }
  done < printed.txt
}

expect_example <<'END'
(((b + c) + d) + a)
ready at 6
a at 5
(((b + c) + d) + a) at 6
END

expect_example <<'END'
%6 = ((a + b) + (c + d))
%12 = (((e + f) + g) + %6)
%13 = (%6 * %6)
%12 at 3
%13 at 5
t is now %6
END

expect_example <<'END'
%4 = ((b + c) + a)
ready at 6
v is left out
END

# An example that's added later has to be released here too.
test "$(grep -c '^```stet' "$package/README.md")" -eq "$examples"
