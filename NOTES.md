# Notes

## Open questions
- **What is "shared by weights"?** Here the water that arrives is in proportion to the shares, and
  no plot gets more than it needs. The other reading divides the missing water by the shares.
- **What is night duty?** Here it's the minutes that a household's own turns take at night, and not
  a separate watch on the channel.
- **How much drains after a gate closes?** The spec lists no input for it, so the keeper gives each
  ditch a draining time beside its filling time.
- **Does the pond share in a shortage?** Here it has a share like any plot. Letting its water out
  again isn't scheduled.

## Rules that must always hold
1. Every minute of the cycle belongs to exactly one turn, filling or idle spell.
2. Nobody is charged for the time that it takes to fill a dry ditch.
3. In a shortage we all get the same water for each share, at the head of the channel or at its
   tail, to within one minute's flow.
4. Water that drains into my plot after the gate closes counts toward my share, and the rota never
   promises water that the channel didn't bring.
5. If we open and shut the gates as printed, each plot gets what's printed.
6. Night work goes round, and doesn't stay with one household.
