#!/bin/sh
# Runs the built program, $PROGRAM, on 300 plots for 30 days, with nearly everybody far behind. Left
# shut, the full pond would bring the crops slightly more water, and they'd be watered every night.
set -eu
. test/large_village

{
  thirty_days "$melting_flow"
  ditches "1 + d % 9" 0 "d % 3"
  fields 299
  echo "pond Zing: holder Nunnery, from channel, share 10000, room 10800000 L, outlet 10 L/s"
  echo "stored Zing: 10800000 L"
  echo "worked house 0: 60000 min"
} | timeout 60 "$PROGRAM" | tr -d , | awk '
  /^Cycle/ { worth = $(NF - 1) }
  /opens Zing outlet/ { opened++ }
  /^worked / { minutes += $(NF - 1) }

  # With the outlet shut, a share would be worth about 34,500 L. Ten of the nights are saved.
  END { exit !opened || worth < 34000 || minutes > 20 * 600 }'
