#!/bin/sh
# Runs the built program, $PROGRAM, where the search for a share's worth is longest. Filling takes
# most of the water, and of 300 plots only the pond can use much more, so each order has thousands of
# percents to try. It takes a few seconds, and trying them all for every order would take minutes.
set -eu
. test/large_village

scratch=$(mktemp -d)
trap 'rm -rf "$scratch"' EXIT
cd "$scratch"

{
  thirty_days "$afternoon_flow"
  ditches 120 0 "d % 13"
  fields 299 1500
  echo "pond Zing: holder Nunnery, from ditch 7, share 2, room 90000000 L"
} > village

meets_every_need() {
  timeout 60 "$PROGRAM" village > rota
  tr -d , < rota | awk '
    /^plot / { plots++; if ($8 < $6) short++ }
    END { exit plots != 299 || short }'
}

meets_every_need

# Now all but one of the households are far behind. The water stops so soon after dusk that calling
# out each of their plots has to be tried at several hours.
echo "worked house 0: 60000 min" >> village
meets_every_need
