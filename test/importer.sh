#!/bin/sh
# Releases README.md's example as a user would. A `must` line in the wrong module passes every proof
# here, and yet makes that release fail.
set -eu

package=$PWD
scratch=$(mktemp -d)
trap 'rm -rf "$scratch"' EXIT

stet new "$scratch/studio" tool empty
cd "$scratch/studio"
stet add "$package" studio/mixcores
sed -n '/^```stet$/,/^```$/p' "$package/README.md" | grep -v '^```' > src/main.stet
stet release

shown=$(sed -n '/^```text$/,/^```$/p' "$package/README.md" | grep -v '^```')
test "$(out/main)" = "$shown"
