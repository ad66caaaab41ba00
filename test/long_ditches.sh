#!/bin/sh
# Runs the built program, $PROGRAM, where the search for a share's worth is longest. Filling takes
# most of the water, and of 300 plots only the pond can use much more, so each order has thousands of
# percents to try. It takes a few seconds, and trying them all for every order would take minutes.
set -eu

scratch=$(mktemp -d)
trap 'rm -rf "$scratch"' EXIT
cd "$scratch"

awk 'BEGIN {
  print "cycle: 30 days"
  print "night: 20:00 to 06:00"
  print "flow: 0 0 0 0 0 0 0 0 0 0 0 10 10 10 10 10 10 10 10 10 10 0 0 0"
  for (d = 0; d < 60; d++) {
    source = d < 4 ? "channel" : "ditch " int(d / 4) - 1
    printf "ditch ditch %d: from %s, fill 120 min, drain 0 min, seepage %d%%\n", d, source, d % 13
  }
  for (p = 0; p < 299; p++)
    printf "field plot %d: holder house %d, from ditch %d, share %d, need %d L\n", p, p % 70, p % 60, 1 + p % 5, 1500 * (1 + p % 5)
  print "pond Zing: holder Nunnery, from ditch 7, share 2, room 90000000 L"
}' > village

meets_every_need() {
  timeout 60 "$PROGRAM" village > rota
  tr -d , < rota | awk '
    /^plot / { plots++; if ($8 < $6) short++ }
    END { exit plots != 299 || short }'
}

meets_every_need

# Now all but one of the households are far behind. The water stops so soon after dusk that calling
# out each of their plots has to be tried at several hours.
echo "worked house 0: 60000 min" >> village
meets_every_need
