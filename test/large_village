# The scripts in this folder source this file, to write a village far larger than a real one: about
# 300 plots, held by 70 households, on 60 branching ditches.

melting_flow="9 8 7 6 6 5 5 5 6 7 9 12 15 18 21 23 24 23 21 18 15 13 11 10"
freezing_flow="9 8 7 6 0 0 5 5 6 7 9 12 15 18 21 23 24 23 21 18 15 13 11 10"
afternoon_flow="0 0 0 0 0 0 0 0 0 0 0 10 10 10 10 10 10 10 10 10 10 0 0 0"

# thirty_days FLOW
thirty_days() {
  echo "cycle: 30 days"
  echo "night: 20:00 to 06:00"
  echo "flow: $1"
}

# ditches [FILL DRAIN SEEPAGE], each as a formula of the ditch's number, d. Four leave the channel,
# and each has up to four branches.
ditches() {
  awk 'BEGIN {
    for (d = 0; d < 60; d++) {
      source = d < 4 ? "channel" : "ditch " int(d / 4) - 1
      printf "ditch ditch %d: from %s, fill %d min, drain %d min, seepage %d%%\n", d, source,
        '"${1:-8 + d % 9}, ${2:-d % 8}, ${3:-d % 13}"'
    }
  }'
}

# fields COUNT [NEED], where the need is in liters for each share.
fields() {
  awk -v count="$1" -v need="${2:-0}" 'BEGIN {
    for (p = 0; p < count; p++) {
      share = 1 + p % 5
      printf "field plot %d: holder house %d, from ditch %d, share %d", p, p % 70, p % 60, share
      print need ? ", need " need * share " L" : ""
    }
  }'
}
