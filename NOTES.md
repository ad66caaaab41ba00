# Notes

## Rules that must always hold
1. Every minute of the cycle belongs to exactly one turn, filling or idle spell.
2. Nobody is charged for the time that it takes to fill a dry ditch.
3. In a shortage we all get the same water for each share, at the head of the channel or at its
   tail, and whether or not a pond can reach us, to within one minute's flow. That flow includes the
   outlets. A pond with an outlet ends the cycle holding at least its shares' worth, or full.
4. Water that drains into my plot after the gate closes counts toward my share, and the rota never
   promises water that the channel didn't bring or a pond didn't hold.
5. If we open and shut the gates as printed, each plot and pond gets what's printed.
6. Night work goes round as far as rule 7 allows, among the orders and call-outs that are tried.
   Where they clash, the water wins. It outranks the first crop, unless that crop's holder is behind
   and would fall further behind anyway.
7. Sparing or sharing the nights never costs the crops more than a tenth of their water. That's of
   the ring's best, with the outlets or with every outlet shut, whichever is more, even when the
   other way is used.
8. Whoever gets up for the pond is credited for it, and that duty goes round.
9. A pond never lets out water that it doesn't hold. It ends with what it began with, plus what came
   in, less what went out or spilled.
10. The crop that we name as first has had its turn before any other crop is watered, in every cycle
    but those in which that would break rule 6. Going first brings it no extra water: rule 3 holds
    for it too.
11. If some order of the ring, behind any first crop, gives every crop its need by day, nobody
    waters at night, whatever the `worked` lines say. The owner accepts the one very rare miss
    that's described below.
12. In a shortage, the outlets aren't left shut at the price of over an hour's night work, unless
    using them costs over a tenth of the water. Both are measured between the best order with the
    outlets and the best without, and not between the rotas that would be printed.

## Other rules
- Shares divide the water that arrives, and no plot is due more than it needs.
- A pond with no outlet has its share in a shortage, like any plot, and its room is the same in each
  cycle until the keeper changes it.
- A pond with an outlet has more than its share only in quiet nights, and when the next crop can't
  begin. So minutes that are left when every crop has had its turn stay idle.
- In choosing whether to use the outlets, the best order is the one that makes the crops due the
  most, even by a milliliter, and then the one that meets their needs in the fewest nights. A night
  counts if a crop is watered in it, or a ditch is filled for one, however briefly. Pond nights and
  the `worked` lines don't count, and the order that's then used may be another.
- Water is given up for sleep only if the crops go short both ways. If shutting the outlets meets
  every need and using them doesn't, they stay shut, however much of the night that takes.
- If the two best orders are equal, the outlets are used, unless some order of the ring, behind any
  first crop, meets the crops' needs with every night quiet and every outlet shut.
- An order meets the crops' needs by day only if each pond still has its share. So a pond with a
  very large share can cause the outlets to open, or a night to be worked. Each number of quiet
  nights is tried at the lowest worth that meets the crops' needs. Very rarely, the ponds would fit
  only at a higher one, and a night is worked that could have been quiet.
- Once no pond is short of its due, the one that has just reached it goes on until it's full, and
  the rest follow from head to tail.
- An outlet stays open from one crop's turn to the next, if it serves both and no ditch is filled
  between them. It's shut by the holder of the last crop that it served.
- Seepage is taken from the channel's water and from each outlet's separately, rounding down to a
  milliliter in each minute.
- In a village with an outlet, a pond that can't begin doesn't hold up the other ponds in a quiet
  night, or when the next crop can't begin.
- A pond with an outlet keeps all the drainage that it has room for, even beyond its share. If no
  crop is waiting, a turn that's filling it beyond its share goes on past dawn.
- A pond with an outlet that the water can't reach has no turn, so a share is worth no more than
  that pond already holds for each of its own, unless it's full.
- In the library too, a pond with an outlet has to have a room.
- A village with an outlet is planned both ways, and so is a cycle that may set the first crop
  aside. Calling plots out alone can take five times the work of the ring, if the water stops soon
  after dusk. With four cores, hard villages of 300 plots take about 10 seconds, and 300 plots that
  each have their own stretch of one ditch take up to about 30. One core takes up to four times as
  long.
- The whole channel goes to one plot at a time, so the whole village bears seepage and filling.
- Turns go from head to tail, one branch at a time, in the file's order. Ponds come last.
- A first crop is taken out of the ring, and the rest may begin at any plot. Rule 7's tenth is
  measured against those orders, so going first may itself cost more than a tenth.
- The first crop's turn is over when the channel goes elsewhere for good. Its ditches may still be
  draining into it while the next crop is watered.
- If the water can't reach the first crop before the first dusk, it doesn't wait for another day.
  The nights that it takes to reach it are worked, and any quiet nights come after them.
- The first crop is never called out, and never makes way for a household that is. Those who are
  called out go ahead of the rest once its turn is over, in any night after the quiet ones.
- The `first` line is set aside for a cycle only if all of these hold. By the `worked` lines, its
  holder and the rest of the village are more than a night apart, share for share, counted for
  whichever has fewer shares. Going first would widen that gap, and leave whoever is behind (the
  holder, or else the household furthest behind) less than an hour of night duty, counting pond
  nights. The rota with no `first` line would make the nights more even, and keep rule 7. If it's
  the holder who's behind, that rota's `worked` lines, pond nights included, would give it at least
  as many minutes for each share as the rest of the village together. That rota is then used.
  Otherwise the crop keeps its place, even if that keeps a third household in too.
- The keeper gives each ditch's draining time, beside its filling time.
- A ditch takes its stated time to fill at any flow. It's dry once the water has left it, and when a
  cycle begins, even if the last cycle ended on it.
- A ditch gives back `drain / fill` of the water that filled it, less seepage, to the last plot that
  it served. The last turn's ditches may drain into the first minutes of the next cycle.
- Gates that move in the same minute move in the printed order, and the older cycle's go first.
- If drainage would put a plot more than a minute's peak flow over its due, its gate is shut early,
  and the rest runs to waste.
- Turns are rounded up to whole minutes, so a need or a pond's room can be exceeded by up to a
  minute's peak flow. Minutes that are too few to share are idle.
- An hour with no flow is idle. A turn that it interrupts goes on afterward, with a new filling.
- If the fields and gardens can get all that they need, they work as few nights as that takes, and
  those are the cycle's last. The pond has the other nights, and any time when the next plot can't
  begin.
- Among the rotas that keep rule 7, even nights come first, and no night work counts as even. But
  while a crop goes short, a household that's far behind can be called out though nobody else is.
  Beginning at another plot changes the gap between a plot's turns, which can be nearly two cycles.
- No rota is used if simply beginning at another plot would bring the crops more water, with nights
  that are at least as even.
- If a household is more than a night behind the busiest, share for share, and the best choice of
  who goes first leaves its turn mostly by day, that turn is moved to the first dusk that's worked.
  Those furthest behind go first, up to about a night's worth. It's only done if the nights come out
  more even, and rule 7 is kept. If the water would stop before the first one's ditches were full,
  it's called out earlier, by as few whole hours as will do.
- Night work on crops is a household's own minutes of filling and watering. Its moves after drainage
  add nothing. It's evened out in proportion to field and garden shares, as far as the turns allow,
  so a household whose turns are short has less of it, and may have none. Being "a night behind" is
  measured from dusk to dawn, so if the water stops soon after dusk, a call-out is slow to come.
- A household that's more than a night behind is "spared" if it still has under an hour of night
  work on its crops, whatever its pond nights. Each of its plots is then called out alone, from the
  best order of the ring. That takes the place of any other call-out if it gives the household more
  of the night, makes the nights more even, and keeps rule 7. Of several, the most even is used.
- While orders are compared, the search for a share's worth gives up on one after 10 million ÷
  plots² percents in a row don't fit, or 100 if that's more. An order that fitted only beyond there
  is undervalued, for rule 7 too.
- The chosen order has every percent tried, so it's slow where the worth is under a thousandth of
  what a count of the water allows. That's 10 to 20 seconds for 300 plots that lose most of their
  water to filling and nearly all have a `need`. It's minutes for any village whose filling swallows
  a flood a million times the rest of its flow, or whose outlets drain a pond thousands of times
  faster than the channel can refill it.
- "The first pond whose gates move that night" is the one with the earliest move, and not the one
  that's listed first.
- Pond nights are handed out once the turns are settled, and change no time or amount in their own
  cycle, except that one can decide whether a first crop keeps its place. Once they're in the
  `worked` lines, later rotas make up for them like any night work.
- If a pond's ditches drain for so long that a gate is moved in a night after the cycle's end, it's
  a pond night of the older cycle. The next rota may name another household for its own moves then.
- Crops keep their order, so if the next can't fill its ditches before the water stops, those behind
  it wait too. A turn that stopped at dawn or dusk to make way goes on if the next can't begin, and
  its gate is then printed as shut and opened in the same minute.
- If some plot can't be given even a minute's water, there's no rota, and the message names it.
  Only the orders of the ring are tried, so where filling takes nearly all of the water, listing the
  ditches in another order may give a rota.
- "Night 2" runs from the dusk of day 2 to the next dawn. Printed liters are rounded down, each
  by itself, so a pond's five figures may miss adding up by a liter or two.
- Names are compared without regard to case. No two ditches or plots have the same name, and none is
  named "channel".
- To keep the arithmetic exact, a cycle is at most 366 days, a flow 10,000 L a second, a share
  10,000, and a need or a room 100 billion liters.
