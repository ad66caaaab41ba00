# Reviews

Bugs 1 to 4 below have been fixed. The owner has chosen to leave the other points as they are, apart
from a small first crop that lost its place for good.

## 2027-01-08, after the first crop was added

I read the code and ran about 80,000 generated villages through the command, for up to 60 cycles,
with and without a first crop, outlets, dry hours and `worked` lines. For thousands of them I
made the printed moves on a model of my own, and the gates and amounts came true. Nothing panicked.
Where I checked, a first crop that wasn't set aside began in the first minute that it could, and
`--cycles` matched copying the lines by hand. 200 villages of 300 plots took 3 seconds at most.
I also tried bad `first` lines, Tibetan names, a file that's doubled, cut short or linked, a rota
fed back in, a full disk, and empty and extreme villages through the library. I found two bugs.

### Bug 1: a household is called out at night although the days are enough

    cycle: 1 day
    night: 20:00 to 06:00
    flow: 10 10 10 10 10 10 10 10 10 10 10 10 10 10 10 10 10 10 10 10 10 10 10 10
    ditch Yura: from channel, fill 60 min, drain 0 min, seepage 0%
    field Barley: holder Dolma, from Yura, share 1, need 144000 L
    field Peas: holder Tashi, from Yura, share 1, need 144000 L
    field Oats: holder Stanzin, from channel, share 1, need 180000 L
    worked Dolma: 1000 min

**Right answer:** every need is met by 20:00 and "Nobody waters at night", as it is without the
`worked` line. NOTES.md says that crops which can get all that they need "work as few nights as
that takes", and that "no night work counts as even". The ticket settles that "nobody is called
out when the days are enough".

**It printed** Barley, Oats and then Peas, with Yura filled twice, so Tashi waters until 21:00:
`worked Tashi: 60 min`. Cycles 2 and 3 do the same. So does the village with `first: Barley` and
`worked Stanzin: 1000 min` added.

It can cost a whole night, and some water too:

    cycle: 2 days
    night: 20:00 to 06:00
    flow: 9 8 7 6 0 0 0 0 0 7 9 12 15 18 21 23 24 23 21 18 15 13 11 10
    ditch Upper: from channel, fill 45 min, drain 45 min, seepage 5%
    ditch Lower: from channel, fill 45 min, drain 22 min, seepage 10%
    ditch Spur: from Upper, fill 20 min, drain 0 min, seepage 20%
    field Barley: holder Dolma, from Upper, share 3, need 410000 L
    field Mustard: holder Dolma, from Spur, share 2, need 399000 L
    field Peas: holder Tashi, from Lower, share 3, need 132000 L
    field Oats: holder Stanzin, from Upper, share 3, need 355000 L
    pond Zing: holder Dolma, from channel, share 2, room 675000 L, outlet 10 L/s
    worked Dolma: 3000 min

Without the last line, every field has its need by day. With it, Stanzin waters from 20:00 to 04:00
(`worked Stanzin: 480 min`), and Mustard goes short, with 395,944 L. One `worked` line caused
needless night work in 51 of 12,000 ordinary generated villages.

### Bug 2: giving a pond an outlet can take water from every plot

    cycle: 1 day
    night: 20:00 to 06:00
    flow: 10 10 10 10 10 10 10 10 0 0 0 0 10 10 10 10 10 10 10 10 10 10 10 10
    ditch Yura: from channel, fill 180 min, drain 0 min, seepage 20%
    ditch Spur: from Yura, fill 90 min, drain 0 min, seepage 40%
    field Barley: holder Dolma, from Spur, share 2
    field Peas: holder Tashi, from Yura, share 1
    pond Zing: holder Dolma, from channel, share 1, room 600000 L, outlet 10 L/s
    pond Tail: holder Dolma, from Spur, share 1, room 600000 L

**Right answer:** a share is worth at least 64,800 L, as it is with `outlet 10 L/s` taken away. That
rota still works if the outlet is left shut, and README.md says that with an outlet "every plot
gains".

**It printed** a share of 46,368 L, which is 28% less for everybody, with no warning. Both ditches
are filled twice. Over four cycles it rises only to 52,704 L. This is rare: an outlet cost over 5%
in 6 of 19,000 generated villages. Each of those that I looked at had dry hours and a long filling.
The rota follows the written rules for outlets, so the owner may prefer to withdraw the promise.

### For the owner to decide

README.md or NOTES.md allows each of these, but they could hurt.

1. **The first crop doesn't go first in every cycle, though the ticket says that it must.** This is
   the first question in NOTES.md, and it bites in just the case that the ticket is for. Take
   village J with `cycle: 3 days` and no need for Barley: `first: Herbs` is set aside in every cycle
   from 2 to 12. In the example with `outlet 10 L/s` on Zing, `first: Nunnery garden` is set aside
   in cycles 6 to 8, and in 24 of the first 40.
2. **The printed rota doesn't say that the first crop was set aside.** Only standard error does, and
   the exit code is 0. So the sheet that the village reads, and the library's `render`, don't.
3. **Naming a first crop can cost most of the water, with no warning.** Here a share is worth
   44,400 L without the last line, and 17,400 L with it:

       cycle: 1 day
       night: 20:00 to 06:00
       flow: 0 0 0 0 0 0 0 0 10 10 10 10 10 0 0 0 0 0 0 0 0 0 0 0
       ditch Yura: from channel, fill 180 min, drain 90 min, seepage 0%
       ditch Spur: from Yura, fill 90 min, drain 45 min, seepage 0%
       field Barley: holder Dolma, from Spur, share 1
       garden Herbs: holder Nunnery, from Yura, share 1
       first: Herbs

4. **A pond that the water can't reach holds the whole village down, with no warning.** Give a pond
   an outlet and `stored` 6000 L, behind a ditch that takes 4 hours to fill, when 10 L/s runs for 4
   hours a day. The one field, on the channel, gets 6,000 L of the 144,000 L, and the rest runs
   past. With no `stored` line there's no rota, and the message names the pond.
5. **A `#` in a holder's name can merge two households.** Lines that end in `holder House #2` and
   `holder House #3` both give "House", with one count of night duty.
6. **A small village can be slow.** One of four plots took 36 seconds. It had shares of 1 and
   10,000, and a ditch that fills in 400 minutes and loses 90%. NOTES.md gives the rule, but none of
   its examples is like that.

## 2027-01-08, a second look

I looked where the review above didn't, with about 150,000 generated villages through the command. I
followed night duty over seasons of 40 to 60 cycles. I changed one thing at a time (more flow, a
fuller pond, a smaller need, a shorter filling, another day, the order of the lines, an outlet) and
compared the water and the nights. I looked for a refusal partway through a season, and timed long
chains of ditches and cycles of up to 120 days. I saw no panic and no such refusal. With no `first`
line, 20,000 villages with five different nights printed just what they did before the ticket. The
library's own calls I only read. I found two more bugs. The code hasn't changed since the two above.

### Bug 3: one household is out every night, though sharing the nights would cost no water

    cycle: 1 day
    night: 20:00 to 06:00
    flow: 0 0 0 0 0 0 0 0 6 7 9 12 15 18 21 23 24 23 21 18 15 13 0 0
    ditch Yura: from channel, fill 90 min, drain 0 min, seepage 0%
    field Barley: holder Stanzin, from Yura, share 5
    field Oats: holder Stanzin, from channel, share 3
    field Mustard: holder Dolma, from channel, share 4

**Right answer:** with `--cycles 60`, Stanzin has some of the nights, and by his shares two in three.
Rule 6, which must always hold, is that night work goes round as far as rule 7's tenth allows. Here
it's free: Barley, Mustard and then Oats puts Stanzin out, and a share is worth the same 64,524 L.
With the last two lines swapped, the program prints that very rota, and gives him 40 of the 60 nights.

**It printed** `worked Dolma: 119 min` in all 60 cycles, and never a minute for Stanzin, with no
warning. NOTES.md admits that a call-out "isn't tried again with fewer plots", but rule 6 and
README.md excuse this only where it would cost water. It's rare: 8 of 12,000 generated villages kept
a household in for 30 cycles while another was out, and rule 7 may excuse some of those.

### Bug 4: a second outlet puts a household out for five whole nights

    cycle: 7 days
    night: 20:00 to 06:00
    flow: 10 10 10 10 10 10 10 10 10 10 10 10 10 10 10 10 10 10 10 10 10 10 10 10
    ditch Yura: from channel, fill 60 min, drain 0 min, seepage 0%
    field Barley: holder Dolma, from Yura, share 3, need 4400000 L
    pond Zing: holder Nunnery, from Yura, share 1, room 2000000 L, outlet 10 L/s
    pond Tso: holder Nunnery, from channel, share 1, room 100000 L, outlet 10 L/s

**Right answer:** Barley has all that it needs by day, and the only night duty is five pond nights,
`worked Dolma: 300 min`. That's the rota with Tso's `outlet 10 L/s` taken away, and it still works
with that outlet left shut. NOTES.md says that crops which can get all that they need "work as few
nights as that takes", and the ticket that "nobody is called out when the days are enough".

**It printed** one turn of 122 hours for Barley, through five nights, with neither outlet ever
opened: `worked Dolma: 3000 min`. All that it gains is 600 L in Zing. Later cycles are fine. This is
kin to bug 2, but costs nights and not water, and needs no dry hours. The better rota keeps one
outlet shut while another runs, which README.md's rule for outlets doesn't allow, so the owner may
have to choose between the two rules. It's rare among 40,000 generated villages of all kinds (one),
but not among those of this shape (291 of 8,000).

### For the owner to decide

README.md or NOTES.md allows each of these, or nearly, but they could hurt.

7. **With a first crop, a pond can keep the nights uneven for good.** This is NOTES.md's second
   question. Take village J with no needs, and add
   `pond Zing: holder Nunnery, from channel, share 1, room 100000 L, outlet 10 L/s`. Over 40 cycles
   Dolma works 17,358 minutes and the Nunnery 2,400, on equal shares, and nothing warns of it.
   Without `first: Herbs` it's 9,880 and 9,878.
8. **Sharing the nights can cost one field far more than a tenth.** Rule 7 counts the crops together,
   and those that have their need bear little of it. Here Barley gets 72,390 L in cycles 1 and 2,
   and 49,020 L in cycle 3, which is a third less, just when Dolma is also out at night:

       cycle: 1 day
       night: 20:00 to 06:00
       flow: 10 10 0 0 0 0 0 0 0 0 10 10 10 10 10 10 10 10 10 10 10 10 10 10
       ditch Yura: from channel, fill 45 min, drain 0 min, seepage 5%
       field Barley: holder Dolma, from Yura, share 1
       field Peas: holder Tashi, from channel, share 4, need 184000 L
       field Oats: holder Stanzin, from Yura, share 2, need 86000 L
       field Mustard: holder Stanzin, from channel, share 4, need 198000 L

9. **In a shortage, a crop is watered all night while a pond fills all day.** Take 2 days at a steady
   10 L/s, with one field that has no `need` and one pond with room for 900,000 L, a share each.
   The field has the first 24 hours, for `worked Dolma: 600 min`, and the pond the second. If the
   pond took the nights, the field could have the same water by day.
10. **Getting up to shut a gate after drainage earns nothing.** At a steady 10 L/s, a field that needs
    500,000 L behind a ditch with `fill 240 min, drain 240 min` has its gate shut at 23:54. The rota
    ends "Nobody waters at night". The same move for a pond would count as an hour.
11. **300 plots along one ditch are slower than NOTES.md's "10 to 15 seconds".** README.md says to
    list such a ditch as stretches. I gave each plot its own stretch of 2 minutes, with 30 days and
    nine dry hours in each. A cycle took 23 seconds, and 41 when it set a first crop aside.
