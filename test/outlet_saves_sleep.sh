#!/bin/sh
# Runs the built program, $PROGRAM, on 300 plots for 30 days, with nearly everybody far behind. Left
# shut, the full pond would bring the crops slightly more water, and they'd be watered every night.
set -eu

awk 'BEGIN {
  print "cycle: 30 days"
  print "night: 20:00 to 06:00"
  print "flow: 9 8 7 6 6 5 5 5 6 7 9 12 15 18 21 23 24 23 21 18 15 13 11 10"
  for (d = 0; d < 60; d++) {
    source = d < 4 ? "channel" : "ditch " int(d / 4) - 1
    printf "ditch ditch %d: from %s, fill %d min, drain 0 min, seepage %d%%\n", d, source, 1 + d % 9, d % 3
  }
  for (p = 0; p < 299; p++)
    printf "field plot %d: holder house %d, from ditch %d, share %d\n", p, p % 70, p % 60, 1 + p % 5
  print "pond Zing: holder Nunnery, from channel, share 10000, room 10800000 L, outlet 10 L/s"
  print "stored Zing: 10800000 L"
  print "worked house 0: 60000 min"
}' | timeout 60 "$PROGRAM" | tr -d , | awk '
  /^Cycle/ { worth = $(NF - 1) }
  /opens Zing outlet/ { opened++ }
  /^worked / { minutes += $(NF - 1) }

  # With the outlet shut, a share would be worth about 34,500 L. Ten of the nights are saved.
  END { exit !opened || worth < 34000 || minutes > 20 * 600 }'
