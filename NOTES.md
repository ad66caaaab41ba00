# Notes

There are no open questions. README.md explains the words that are used here.

## Rules that must always hold
1. Every minute of the cycle belongs to exactly one turn, filling or idle spell.
2. Nobody is charged for the time that it takes to fill a dry ditch.
3. In a shortage we all get the same water for each share, to within one minute's flow, outlets
   included. That's so at the head of the channel or at its tail, whether or not a pond can reach
   us, and whether or not we go first. A pond with an outlet ends the cycle holding at least its
   shares' worth, or full.
4. Water that drains into my plot after the gate closes counts toward my share.
5. The rota never promises water that the channel didn't bring or a pond didn't hold. A pond ends
   with what it began with, plus what came in, less what went out or spilled.
6. If we open and shut the gates as printed, each plot and pond gets what's printed.
7. Night work goes round as far as rule 8 allows, among the orders and call-outs that are tried.
   Whoever gets up for a pond is credited for it, and that duty goes round too.
8. Sparing or sharing the nights never costs the crops together more than a tenth of their water.
   That's of the ring's best, with the outlets or with every outlet shut, whichever is more.
9. The crop that we name as first has had its turn before any other crop is watered, unless that
   would break rule 7. Even then it keeps its place if its holder is behind, and would fall further
   behind anyway.
10. If some order of the ring, behind any first crop, gives every crop its need by day, nobody
    waters at night, whatever the `worked` lines say. The owner accepts the one very rare miss
    that's described under "Turns".
11. In a shortage, the outlets aren't left shut at the price of over an hour's night work, unless
    using them costs over a tenth of the water. Both are measured between the best order with the
    outlets and the best without, and not between the rotas that would be printed.

## Other rules

### Ditches
- A ditch takes its stated time to fill at any flow. It's dry once the water has left it, and when a
  cycle begins, even if the last cycle ended on it. So a turn that an hour with no flow interrupts
  goes on afterward with a new filling.
- A ditch gives back `drain / fill` of the water that filled it, less seepage, to the last plot that
  it served. That may go on into the next turn, even from a first crop, or into the next cycle. If
  it would put the plot more than a minute's peak flow over its due, the plot's gate is shut early,
  and the rest runs to waste. A pond with an outlet keeps all that it has room for.
- Seepage is taken from the channel's water and from each outlet's separately, rounding down to a
  milliliter in each minute.

### Turns
- Turns are rounded up to whole minutes, so a need or a pond's room can be exceeded by up to a
  minute's peak flow. Minutes that are too few to share are idle.
- Crops keep their order, so if the next can't fill its ditches before the water stops, those behind
  it wait too, and a pond has the water meanwhile. A turn that stopped at dawn or dusk to make way
  goes on if the next can't begin, and its gate is then printed as shut and opened in one minute.
- If some plot can't be given even a minute's water, there's no rota, and the message names it.
  Only the orders of the ring are tried, so where filling takes nearly all of the water, listing the
  ditches in another order may give a rota.
- An order meets the crops' needs by day only if each pond still has its share. So a pond with a
  very large share can cause the outlets to open, or a night to be worked. Each number of quiet
  nights is tried at the lowest worth that meets the crops' needs. Very rarely, the ponds would fit
  only at a higher one, and a night is worked that could have been quiet.

### Ponds with outlets
- Such a pond begins to take more than its share only in a quiet night, or when the next crop can't
  begin. That turn goes on past dawn if no crop is waiting, but other minutes that are left after
  the crops' turns stay idle.
- At those times, a pond that can't begin doesn't hold up the other ponds. Once none is short of its
  due, the one that has just reached it goes on until it's full, and the rest follow from head to
  tail.
- An outlet stays open from one crop's turn to the next, if it serves both and no ditch is filled
  between them. It's shut by the holder of the last crop that it served.
- In choosing whether to use the outlets, even a milliliter is more water. A night is worked if a
  crop is watered in it, or a ditch is filled for one, however briefly, and pond nights don't count.
  If only shutting the outlets meets every need, they stay shut, however much of the night that
  takes.
- If the best orders with and without the outlets are equal, the outlets are used, unless some order
  meets the crops' needs with every night quiet and every outlet shut. It isn't enough that nobody
  waters at night, since a pond's ditch may have to be filled across a dawn, which a quiet night
  doesn't allow while a crop waits.

### Night work
- Among the rotas that keep rule 8, even nights come first, and no night work counts as even. But no
  rota is used if simply beginning at another plot would bring the crops more water, with nights
  that are at least as even. Beginning at another plot changes the gap between a plot's turns, which
  can be nearly two cycles.
- The nights are evened out only as far as the turns allow, so a household whose turns are short has
  less night work, and may have none.
- A household is "more than a night behind" if it would have to work longer than from dusk to dawn
  to match the busiest, share for share. So if the water stops soon after dusk, a call-out is slow
  to come. While a crop goes short, such a household can be called out though nobody else is.
- A call-out moves the turns that the best order leaves mostly by day to the first dusk that's
  worked. Those furthest behind go first, up to about a night's worth. If the water would stop
  before the first one's ditches were full, it's called out earlier, by as few whole hours as will
  do.
- A household that's more than a night behind is "spared" if it still has under an hour of night
  work on its crops, whatever its pond nights. Each of its plots is then called out alone, from the
  best order. That takes the place of any other call-out if it gives the household more of the
  night, makes the nights more even, and keeps rule 8. Of several, the most even is used.

### Pond nights
- "The first pond whose gates move that night" is the one with the earliest move, and not the one
  that's listed first.
- Pond nights are handed out once the turns are settled, and change no time or amount in their own
  cycle, except that one can decide whether a first crop keeps its place. Once they're in the
  `worked` lines, later rotas make up for them like any night work.
- If a pond's ditches drain for so long that a gate is moved in a night after the cycle's end, it's
  a pond night of the older cycle. The next rota may name another household for its own moves then.

### The first crop
- If the water can't reach it before the first dusk, the nights that it takes to reach it are
  worked, and any quiet nights come after them.
- It's never called out, and never makes way for a household that is. Those who are called out go
  ahead of the rest once its turn is over, in any night after the quiet ones.
- It's set aside for a cycle only if all of these hold. Otherwise it keeps its place, even if that
  keeps a third household in too, or an hour of pond duty leaves the nights uneven for good.
  - By the `worked` lines, its holder and the rest of the village are more than a night apart, share
    for share. Unlike for a call-out, that's counted for whichever side has fewer shares.
  - Going first would widen that gap, and leave whoever is behind less than an hour of night duty,
    counting pond nights. That's the holder, or else the household furthest behind.
  - The rota with no `first` line would make the nights more even, and keep rule 8.
  - If it's the holder who's behind, that rota's `worked` lines, pond nights included, would give it
    at least as many minutes for each share as the rest of the village together.

### Speed
- A village with an outlet is planned both ways, and so is a cycle that may set the first crop
  aside. Calling plots out alone can take five times the work of the ring, if the water stops soon
  after dusk. With four cores, hard villages of 300 plots take about 10 seconds, and 300 plots that
  each have their own stretch of one ditch take up to about 30. One core takes up to four times as
  long.
- While orders are compared, the search for a share's worth gives up on one after 10 million ÷
  plots² percents in a row don't fit, or 100 if that's more. An order that fitted only beyond there
  is undervalued, for rule 8 too.
- The chosen order has every percent tried, so even a small village is slow where the worth is under
  a thousandth of what a count of the water allows. That's 10 to 20 seconds for 300 plots that lose
  most of their water to filling and nearly all have a `need`. It's minutes for any village whose
  filling swallows a flood a million times the rest of its flow, or whose outlets drain a pond
  thousands of times faster than the channel can refill it.

### The file and the printed rota
- Names are compared without regard to case. No two ditches or plots have the same name, and none is
  named "channel".
- To keep the arithmetic exact, a cycle is at most 366 days, a flow 10,000 L a second, a share
  10,000, and a need or a room 100 billion liters.
- Gates that move in the same minute move in the printed order, and the older cycle's go first.
- "Night 2" runs from the dusk of day 2 to the next dawn. Printed liters are rounded down, each by
  itself, so a pond's five figures may miss adding up by a liter or two.
