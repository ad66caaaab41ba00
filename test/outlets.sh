#!/bin/sh
# Runs the built program, $PROGRAM, on 300 plots of which 30 are ponds with outlets, for two cycles
# of 30 days. Three of the ponds draw from the channel, and so serve every crop.
set -eu

awk 'BEGIN {
  print "cycle: 30 days"
  print "night: 20:00 to 06:00"
  print "flow: 9 8 7 6 0 0 5 5 6 7 9 12 15 18 21 23 24 23 21 18 15 13 11 10"
  for (d = 0; d < 60; d++) {
    source = d < 4 ? "channel" : "ditch " int(d / 4) - 1
    printf "ditch ditch %d: from %s, fill %d min, drain %d min, seepage %d%%\n", d, source, 8 + d % 9, d % 8, d % 13
  }
  for (p = 0; p < 270; p++)
    printf "field plot %d: holder house %d, from ditch %d, share %d\n", p, p % 70, p % 60, 1 + p % 5
  for (p = 0; p < 30; p++) {
    source = p < 3 ? "channel" : "ditch " 2 * p
    printf "pond zing %d: holder Nunnery, from %s, share 2, room 400000 L, outlet 2 L/s\n", p, source
    printf "stored zing %d: %d L\n", p, 10000 * p
  }
}' | timeout 60 "$PROGRAM" --cycles 2 | tr -d , | awk '
  /^Cycle/ { worth = $(NF - 1) }

  # Every crop gets the same for each share, to within a minute of the channel and all the outlets.
  /^plot / { plots++; over = $6 - worth * $5; if (over < 0 || over > (24 + 60) * 60 + $5) wrong++ }

  # Every pond keeps its share, and its figures add up, apart from rounding.
  /^zing / {
    ponds++; gap = $3 + $5 - $7 - $9 - $11
    if ($11 < 2 * worth || gap < -2 || gap > 2 || (($2 in stored) && stored[$2] != $3)) wrong++
    stored[$2] = $11

    # Those on the channel are emptied, to less than a minute of their outflow.
    if ($2 < 3 && $3 - $7 >= 120) wrong++
  }
  END { exit plots != 540 || ponds != 60 || wrong }'
