# Notes

## Open questions
- **What is "shared by weights"?** Here the water that arrives is in proportion to the shares, and
  no plot is due more than it needs. The other reading divides the missing water by the shares.
- **What is night duty?** Here it's the minutes that a household's own turns take at night, and not
  a separate watch on the channel. It's evened out in proportion to shares, as far as the turns
  allow, so a household whose turns are short has less of it. It may have none, if moving its turn
  to the night would make the busier households' nights longer still. Where the water runs for
  only an hour or two after dusk, a call-out can be thirty cycles in coming, since being "a night
  behind" is measured from dusk to dawn.
- **Is moving a gate at night a duty?** Here it isn't, for the pond's gates or after drainage. So a
  rota can say "Nobody waters at night" and still have the pond's holder up at 03:00 in every cycle.
- **What may rotation cost?** Here even nights come first. Starting at another plot changes the gap
  between a plot's turns, which can be nearly two cycles, and starting partway down a branch costs a
  second filling of it. Moving a turn to dusk costs a filling of its ditches, and of those of the
  turn that it interrupts. With a one-day cycle and long ditches, that can halve what a share is
  worth in that cycle to the plots that go short. It can also leave crops short when another order
  would meet every need. The alternative is a limit on the water that may be given up.
- **Should the village lose water to stay in at night?** Here no night work counts as even nights, so
  an order that keeps everybody in can win in every cycle. With a one-day cycle, long ditches and
  water that stops soon after dusk, that can cost nearly half of the season's water. Putting the
  water first would leave the evenings to the one or two households whose turns can reach them.
- **How much drains after a gate closes?** The spec lists no input for it, so the keeper gives each
  ditch a draining time beside its filling time.
- **Does a ditch stay wet from one cycle to the next?** Here it doesn't. If one cycle ends on a
  ditch and the next begins on it, its gate is shut and opened again in the same minute, and the
  whole filling time is allowed. A real ditch would fill sooner, and spill until the next gate opens.
- **Does the pond share in a shortage?** Here it has a share like any plot. Letting its water out
  again isn't scheduled, and its room is the same in each cycle until the keeper changes it.

## Rules that must always hold
1. Every minute of the cycle belongs to exactly one turn, filling or idle spell.
2. Nobody is charged for the time that it takes to fill a dry ditch.
3. In a shortage we all get the same water for each share, at the head of the channel or at its
   tail, to within one minute's flow.
4. Water that drains into my plot after the gate closes counts toward my share, and the rota never
   promises water that the channel didn't bring.
5. If we open and shut the gates as printed, each plot gets what's printed.
6. Night work goes round, and doesn't stay with one household.

## Other rules
- The whole channel goes to one plot at a time, so the whole village bears seepage and filling.
- Turns go from head to tail, one branch at a time, in the file's order. Ponds come last.
- A ditch takes its stated time to fill at any flow. It's dry at the start of a cycle, and once the
  water has left it.
- A ditch gives back `drain / fill` of the water that filled it, less seepage, to the last plot that
  it served. The last turn's ditches may drain into the first minutes of the next cycle.
- Gates that move in the same minute move in the printed order, and the older cycle's go first.
- If drainage would put a plot more than a minute's peak flow over its due, its gate is shut early,
  and the rest runs to waste.
- Turns are rounded up to whole minutes, so a need or a pond's room can be exceeded by up to a
  minute's peak flow. Minutes that are too few to share are idle.
- An hour with no flow is idle. A turn that it interrupts goes on afterward, with a new filling.
- If the fields and gardens can get all that they need, they work as few nights as that takes, and
  those are the cycle's last. The pond has the other nights, and any time when the next plot can't
  begin.
- No rota is used if simply beginning at another plot would bring the crops more water, with nights
  that are at least as even.
- If a household is more than a night behind the busiest, share for share, and the best choice of
  who goes first leaves its turn mostly by day, that turn is moved to the first dusk that's worked.
  Those furthest behind go first, up to about a night's worth. It's only done if the nights come out
  more even. If the water would stop before the first one's ditches were full, it's called out
  earlier, by as few whole hours as will do.
- Filling one's ditches at night is night duty. Filling the pond and waiting for drainage aren't.
- Crops keep their order, so if the next can't fill its ditches before the water stops, those behind
  it wait too. A turn that stopped at dawn or dusk to make way goes on if the next can't begin, and
  its gate is then printed as shut and opened in the same minute.
- A share's worth is one that fits where a milliliter more doesn't. Rarely, a higher one would fit.
- If some plot can't be given even a minute's water, there's no rota, and the message names it.
  Only the orders of the ring are tried, so where filling takes nearly all of the water, listing the
  ditches in another order may give a rota.
- "Night 2" runs from the dusk of day 2 to the next dawn. Printed liters are rounded down.
- Names are compared without regard to case. No two ditches or plots have the same name, and none is
  named "channel".
- To keep the arithmetic exact, a cycle is at most 366 days, a flow 10,000 L a second, a share
  10,000, and a need 100 billion liters.
