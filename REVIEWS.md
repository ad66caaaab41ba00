# Reviews

## 2027-01-08, after the first crop was added

I read the code and ran about 80,000 generated villages through the command, for up to 60 cycles,
with and without a first crop, outlets, dry hours and `worked` lines. For thousands of them I
made the printed moves on a model of my own, and the gates and amounts came true. Nothing panicked.
Where I checked, a first crop that wasn't set aside began in the first minute that it could, and
`--cycles` matched copying the lines by hand. 200 villages of 300 plots took 3 seconds at most.
I also tried bad `first` lines, Tibetan names, a file that's doubled, cut short or linked, a rota
fed back in, a full disk, and empty and extreme villages through the library. I found two bugs.

### Bug 1: a household is called out at night although the days are enough

    cycle: 1 day
    night: 20:00 to 06:00
    flow: 10 10 10 10 10 10 10 10 10 10 10 10 10 10 10 10 10 10 10 10 10 10 10 10
    ditch Yura: from channel, fill 60 min, drain 0 min, seepage 0%
    field Barley: holder Dolma, from Yura, share 1, need 144000 L
    field Peas: holder Tashi, from Yura, share 1, need 144000 L
    field Oats: holder Stanzin, from channel, share 1, need 180000 L
    worked Dolma: 1000 min

**Right answer:** every need is met by 20:00 and "Nobody waters at night", as it is without the
`worked` line. NOTES.md says that crops which can get all that they need "work as few nights as
that takes", and that "no night work counts as even". The ticket settles that "nobody is called
out when the days are enough".

**It printed** Barley, Oats and then Peas, with Yura filled twice, so Tashi waters until 21:00:
`worked Tashi: 60 min`. Cycles 2 and 3 do the same. So does the village with `first: Barley` and
`worked Stanzin: 1000 min` added.

It can cost a whole night, and some water too:

    cycle: 2 days
    night: 20:00 to 06:00
    flow: 9 8 7 6 0 0 0 0 0 7 9 12 15 18 21 23 24 23 21 18 15 13 11 10
    ditch Upper: from channel, fill 45 min, drain 45 min, seepage 5%
    ditch Lower: from channel, fill 45 min, drain 22 min, seepage 10%
    ditch Spur: from Upper, fill 20 min, drain 0 min, seepage 20%
    field Barley: holder Dolma, from Upper, share 3, need 410000 L
    field Mustard: holder Dolma, from Spur, share 2, need 399000 L
    field Peas: holder Tashi, from Lower, share 3, need 132000 L
    field Oats: holder Stanzin, from Upper, share 3, need 355000 L
    pond Zing: holder Dolma, from channel, share 2, room 675000 L, outlet 10 L/s
    worked Dolma: 3000 min

Without the last line, every field has its need by day. With it, Stanzin waters from 20:00 to 04:00
(`worked Stanzin: 480 min`), and Mustard goes short, with 395,944 L. One `worked` line caused
needless night work in 51 of 12,000 ordinary generated villages.

### Bug 2: giving a pond an outlet can take water from every plot

    cycle: 1 day
    night: 20:00 to 06:00
    flow: 10 10 10 10 10 10 10 10 0 0 0 0 10 10 10 10 10 10 10 10 10 10 10 10
    ditch Yura: from channel, fill 180 min, drain 0 min, seepage 20%
    ditch Spur: from Yura, fill 90 min, drain 0 min, seepage 40%
    field Barley: holder Dolma, from Spur, share 2
    field Peas: holder Tashi, from Yura, share 1
    pond Zing: holder Dolma, from channel, share 1, room 600000 L, outlet 10 L/s
    pond Tail: holder Dolma, from Spur, share 1, room 600000 L

**Right answer:** a share is worth at least 64,800 L, as it is with `outlet 10 L/s` taken away. That
rota still works if the outlet is left shut, and README.md says that with an outlet "every plot
gains".

**It printed** a share of 46,368 L, which is 28% less for everybody, with no warning. Both ditches
are filled twice. Over four cycles it rises only to 52,704 L. This is rare: an outlet cost over 5%
in 6 of 19,000 generated villages. Each of those that I looked at had dry hours and a long filling.
The rota follows the written rules for outlets, so the owner may prefer to withdraw the promise.

### For the owner to decide

README.md or NOTES.md allows each of these, but they could hurt.

1. **The first crop doesn't go first in every cycle, though the ticket says that it must.** This is
   the first question in NOTES.md, and it bites in just the case that the ticket is for. Take
   village J with `cycle: 3 days` and no need for Barley: `first: Herbs` is set aside in every cycle
   from 2 to 12. In the example with `outlet 10 L/s` on Zing, `first: Nunnery garden` is set aside
   in cycles 6 to 8, and in 24 of the first 40.
2. **The printed rota doesn't say that the first crop was set aside.** Only standard error does, and
   the exit code is 0. So the sheet that the village reads, and the library's `render`, don't.
3. **Naming a first crop can cost most of the water, with no warning.** Here a share is worth
   44,400 L without the last line, and 17,400 L with it:

       cycle: 1 day
       night: 20:00 to 06:00
       flow: 0 0 0 0 0 0 0 0 10 10 10 10 10 0 0 0 0 0 0 0 0 0 0 0
       ditch Yura: from channel, fill 180 min, drain 90 min, seepage 0%
       ditch Spur: from Yura, fill 90 min, drain 45 min, seepage 0%
       field Barley: holder Dolma, from Spur, share 1
       garden Herbs: holder Nunnery, from Yura, share 1
       first: Herbs

4. **A pond that the water can't reach holds the whole village down, with no warning.** Give a pond
   an outlet and `stored` 6000 L, behind a ditch that takes 4 hours to fill, when 10 L/s runs for 4
   hours a day. The one field, on the channel, gets 6,000 L of the 144,000 L, and the rest runs
   past. With no `stored` line there's no rota, and the message names the pond.
5. **A `#` in a holder's name can merge two households.** Lines that end in `holder House #2` and
   `holder House #3` both give "House", with one count of night duty.
6. **A small village can be slow.** One of four plots took 36 seconds. It had shares of 1 and
   10,000, and a ditch that fills in 400 minutes and loses 90%. NOTES.md gives the rule, but none of
   its examples is like that.
