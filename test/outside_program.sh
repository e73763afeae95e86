#!/bin/sh
# Follows the README's steps in a new program. That has to be outside this project, since inside it
# the package's files are the project's own, and other rules apply to them.
set -eu

package=$PWD
scratch=$(mktemp -d)
trap 'rm -rf "$scratch"' EXIT
cd "$scratch"

stet new program tool empty
cd program
stet add "$package" local/splitjoin

# The README's example runs as it's written, and prints what it says.
awk '/^```/ { is_stet = ($0 == "```stet"); next } is_stet' "$package/README.md" > src/main.stet
stet run > ../printed
printf 'point = (\n  x,\n  [y, z],\n)\n12\n' | diff - ../printed

# The tests in tests/ use only what's public, so they have to pass for a user too.
mkdir -p tests/support
for file in "$package"/tests/*.tests "$package"/tests/support/*.tests; do
  sed 's|^import splitjoin|import local/splitjoin|' "$file" > "${file#"$package"/}"
done
stet test
