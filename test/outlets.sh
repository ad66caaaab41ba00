#!/bin/sh
# Runs the built program, $PROGRAM, on 300 plots of which 30 are ponds with outlets, for two cycles
# of 30 days. Three of the ponds draw from the channel, and so serve every crop.
set -eu
. test/large_village

{
  thirty_days "$freezing_flow"
  ditches
  fields 270
  awk 'BEGIN {
    for (p = 0; p < 30; p++) {
      source = p < 3 ? "channel" : "ditch " 2 * p
      printf "pond zing %d: holder Nunnery, from %s, share 2, room 400000 L, outlet 2 L/s\n", p, source
      printf "stored zing %d: %d L\n", p, 10000 * p
    }
  }'
} | timeout 60 "$PROGRAM" --cycles 2 | tr -d , | awk '
  /^Cycle/ { worth = $(NF - 1) }

  # Every crop gets the same for each share, to within a minute of the channel and all the outlets.
  /^plot / { plots++; over = $6 - worth * $5; if (over < 0 || over > (24 + 60) * 60 + $5) wrong++ }

  # Every pond keeps its share, and its figures add up, apart from rounding.
  /^zing / {
    ponds++; gap = $3 + $5 - $7 - $9 - $11
    if ($11 < 2 * worth || gap < -2 || gap > 2 || (($2 in stored) && stored[$2] != $3)) wrong++
    stored[$2] = $11

    # Those on the channel are emptied, to less than a minute of their outflow.
    if ($2 < 3 && $3 - $7 >= 120) wrong++
  }
  END { exit plots != 540 || ponds != 60 || wrong }'
