#!/bin/sh
# Proves the claims of the copy that a user gets, which comes without proofs/. Run it from the
# project's top. It takes over a minute.
set -eu

package=$PWD
scratch=$(mktemp -d)
trap 'rm -rf "$scratch"' EXIT
cd "$scratch"

stet new program tool empty
cd program
stet add "$package" local/splitjoin
stet prove deps
