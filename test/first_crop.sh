#!/bin/sh
# Runs the built program, $PROGRAM, on 300 plots with a first crop at the tail of a branch, for
# cycles of 30 days. A cycle that sets it aside is the slowest, since it's planned both ways.
set -eu
. test/large_village

scratch=$(mktemp -d)
trap 'rm -rf "$scratch"' EXIT
cd "$scratch"

{
  thirty_days "$freezing_flow"
  ditches
  fields 299
  echo "garden Herbs: holder Nunnery, from ditch 59, share 3"
} > village

# Its three ditches take 35 minutes to fill, and it has one turn in each cycle.
echo "first: Herbs" | cat village - | timeout 60 "$PROGRAM" --cycles 2 | awk '
  /^Cycle/ { opened = 0 }
  /opens (plot|Herbs)/ { opened++ }
  /opens Herbs/ { turns++; if (opened != 1 || $2 != 1 || $3 != "06:35") wrong++ }
  END { exit turns != 2 || wrong }'

# Once the Nunnery alone is far behind with its nights, the rota is the one with no first crop.
awk 'BEGIN { for (p = 0; p < 299; p++) printf "worked house %d: %d min\n", p % 70, 2000 * (1 + p % 5) }' \
  >> village
"$PROGRAM" village > unnamed
echo "first: Herbs" | cat village - | timeout 60 "$PROGRAM" > named 2> told
cmp named unnamed
grep -q "^worked Nunnery" named
grep -q "cycle 1 sets .first: Herbs. aside" told
