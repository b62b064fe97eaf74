#!/bin/sh
# Releases README.md's example as a user would. A `must` line in the wrong module passes every proof
# here, and yet makes that release fail.
set -eu

package=$PWD
scratch=$(mktemp -d)
trap 'rm -rf "$scratch"' EXIT

stet new "$scratch/studio" tool empty
cd "$scratch/studio"
stet add "$package" studio/mixcores
sed -n '/^```stet$/,/^```$/p' "$package/README.md" | grep -v '^```' > src/main.stet
stet release

test "$(out/main)" = "1000 delivered, 0 missed
2 cores free"
