#!/bin/sh
# Types the commands in README.md's `console` blocks, with the built program, $PROGRAM, and expects
# them to print just what's shown.
set -eu

scratch=$(mktemp -d)
trap 'rm -rf "$scratch"' EXIT
awk '/^```/ { inside = $0 == "```console"; next } inside' README.md > "$scratch/shown"
mkdir "$scratch/examples" "$scratch/tmp"
cp examples/*.txt "$scratch/examples"
cd "$scratch"
ln -s "$PROGRAM" tmp/meltwater

sed -n 's/^\$ //p' shown | while read -r command; do
  printf '$ %s\n' "$command"
  sh -c "$command" < /dev/null
done > printed

grep -q '^Cycle' printed
diff shown printed
