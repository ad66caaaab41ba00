#!/bin/sh
# Runs the built program, $PROGRAM, on a village far larger than a real one: 300 plots on 60
# branching ditches, through a cycle of 30 days.
set -eu
. test/large_village

scratch=$(mktemp -d)
trap 'rm -rf "$scratch"' EXIT
cd "$scratch"

{
  thirty_days "$freezing_flow"
  ditches
  fields 300
} > village
"$PROGRAM" village > rota

# The kinds of time add up to the cycle.
tr -d , < rota | awk '
  /^(Watering|Filling|Idle)/ { minutes += $NF }
  END { exit minutes != 30 * 1440 }'

# Every plot gets its shares' worth, and at most a minute of the peak flow more. The worth is
# printed rounded down, which can hide up to a liter for each share.
tr -d , < rota | awk '
  /^Cycle/ { worth = $(NF - 1) }
  /^plot / { plots++; over = $6 - worth * $5; if (over < 0 || over > 24 * 60 + $5) unfair++ }
  END { exit plots != 300 || worth < 25000 || unfair }'
