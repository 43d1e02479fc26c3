#!/bin/sh
# Runs each command in README.md's console blocks, and expects just what the block shows.
set -eu

project=$PWD
scratch=$(mktemp -d)
trap 'rm -rf "$scratch"' EXIT
cd "$scratch"

mkdir tmp
ln -s "$PROGRAM" tmp/unwind
ln -s "$project/examples" examples

sed -n '/^```console$/,/^```$/p' "$project/README.md" | grep -v '^```' > shown
sed -n 's/^\$ //p' shown | while read -r command; do
  printf '$ %s\n' "$command"
  sh -c "$command" < /dev/null
done > printed
diff shown printed
