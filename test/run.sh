#!/bin/sh
# Runs the built program, $PROGRAM, on a village far larger than a real one: 300 plots on 60
# branching ditches, through a cycle of 30 days.
set -eu

scratch=$(mktemp -d)
trap 'rm -rf "$scratch"' EXIT
cd "$scratch"

awk 'BEGIN {
  print "cycle: 30 days"
  print "night: 20:00 to 06:00"
  print "flow: 9 8 7 6 0 0 5 5 6 7 9 12 15 18 21 23 24 23 21 18 15 13 11 10"
  for (d = 0; d < 60; d++) {
    source = d < 4 ? "channel" : "ditch " int(d / 4) - 1
    printf "ditch ditch %d: from %s, fill %d min, drain %d min, seepage %d%%\n", d, source, 8 + d % 9, d % 8, d % 13
  }
  for (p = 0; p < 300; p++)
    printf "field plot %d: holder house %d, from ditch %d, share %d\n", p, p % 70, p % 60, 1 + p % 5
}' > village
"$PROGRAM" village > rota

# The kinds of time add up to the cycle.
tr -d , < rota | awk '
  /^(Watering|Filling|Idle)/ { minutes += $NF }
  END { exit minutes != 30 * 1440 }'

# Every plot gets its shares' worth, and at most a minute of the peak flow more. The worth is
# printed rounded down, which can hide up to a liter for each share.
tr -d , < rota | awk '
  /^Cycle/ { worth = $(NF - 1) }
  /^plot / { plots++; over = $6 - worth * $5; if (over < 0 || over > 24 * 60 + $5) unfair++ }
  END { exit plots != 300 || worth < 25000 || unfair }'
