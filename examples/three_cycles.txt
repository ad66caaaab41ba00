Cycle 1: 4 days from 06:00. One share is worth 242,668 L.

When            Who      Gate                  Water
Day 1    06:00  Dolma    opens Upper yura      ditch fills for 25 min
Day 1    06:25  Dolma    opens High barley     970,926 L in 22 h 5 min
Night 1  04:30  Dolma    shuts High barley
Night 1  04:30  Nunnery  opens Nunnery spur    ditch fills for 10 min
Night 1  04:40  Nunnery  opens Nunnery garden  244,622 L in 8 h 51 min
Day 2    13:31  Nunnery  shuts Upper yura
Day 2    13:31  Tashi    opens Lower yura      ditch fills for 40 min
Day 2    13:46  Nunnery  shuts Nunnery spur
Day 2    13:52  Nunnery  shuts Nunnery garden  6,009 L drained in 21 min
Day 2    14:11  Tashi    opens Peas            728,164 L in 18 h 26 min
Day 3    08:37  Tashi    shuts Peas
Day 3    08:37  Dolma    opens Mustard         242,668 L in 6 h 1 min
Day 3    14:38  Dolma    shuts Mustard
Day 3    14:38  Stanzin  opens Far spur        ditch fills for 30 min
Day 3    15:08  Stanzin  opens Far barley      930,452 L in 26 h 4 min
Day 4    17:12  Stanzin  shuts Lower yura
Day 4    17:12  Nunnery  opens Upper yura      ditch fills for 25 min
Day 4    17:37  Stanzin  shuts Far spur
Day 4    17:37  Nunnery  opens Zing            466,089 L in 12 h 22 min
Day 4    17:57  Stanzin  shuts Far barley      40,449 L drained in 45 min
Night 4  05:59  Nunnery  shuts Upper yura
Night 4  05:59                                 idle for 1 min
Day 5    06:14  Nunnery  shuts Zing            19,458 L drained in 15 min

Plot            Holder   Shares        Needs   Receives  Per share
High barley     Dolma         4  1,100,000 L  970,926 L  242,731 L
Nunnery garden  Nunnery       2    250,000 L  250,632 L  125,316 L
Peas            Tashi         3    900,000 L  728,164 L  242,721 L
Mustard         Dolma         1    300,000 L  242,668 L  242,668 L
Far barley      Stanzin       4  1,100,000 L  970,902 L  242,725 L
Zing            Nunnery       2    600,000 L  485,547 L  242,773 L

Time              Minutes
Watering            4,887
Filling the pond      742
Filling ditches       130
Idle                    1
Whole cycle         5,760

Night duty, to add to the village file when this cycle is over:
worked Dolma: 510 min
worked Nunnery: 150 min
worked Tashi: 600 min
worked Stanzin: 600 min

Cycle 2: 4 days from 06:00. One share is worth 244,014 L.

When            Who      Gate                  Water
Day 1    06:00  Tashi    opens Lower yura      ditch fills for 40 min
Day 1    06:40  Tashi    opens Peas            732,547 L in 15 h 18 min
Night 1  21:58  Tashi    shuts Peas
Night 1  21:58  Dolma    opens Mustard         244,041 L in 10 h 48 min
Day 2    08:46  Dolma    shuts Mustard
Day 2    08:46  Stanzin  opens Far spur        ditch fills for 30 min
Day 2    09:16  Stanzin  opens Far barley      964,650 L in 28 h 50 min
Day 3    14:06  Stanzin  shuts Lower yura
Day 3    14:06  Dolma    opens Upper yura      ditch fills for 25 min
Day 3    14:31  Stanzin  shuts Far spur
Day 3    14:31  Dolma    opens High barley     976,622 L in 23 h 36 min
Day 3    14:51  Stanzin  shuts Far barley      11,474 L drained in 45 min
Day 4    14:07  Dolma    shuts High barley
Day 4    14:07  Nunnery  opens Nunnery spur    ditch fills for 10 min
Day 4    14:17  Nunnery  opens Nunnery garden  243,918 L in 3 h 17 min
Day 4    17:34  Nunnery  shuts Nunnery spur
Day 4    17:34  Nunnery  opens Zing            470,263 L in 12 h 26 min
Day 4    17:40  Nunnery  shuts Nunnery garden  6,822 L drained in 6 min
Day 5    06:00  Nunnery  shuts Upper yura
Day 5    06:15  Nunnery  shuts Zing            17,766 L drained in 15 min

Plot            Holder   Shares        Needs   Receives  Per share
High barley     Dolma         4  1,100,000 L  976,622 L  244,155 L
Nunnery garden  Nunnery       2    250,000 L  250,740 L  125,370 L
Peas            Tashi         3    900,000 L  732,547 L  244,182 L
Mustard         Dolma         1    300,000 L  244,041 L  244,041 L
Far barley      Stanzin       4  1,100,000 L  976,125 L  244,031 L
Zing            Nunnery       2    600,000 L  488,029 L  244,014 L

Time              Minutes
Watering            4,909
Filling the pond      746
Filling ditches       105
Idle                    0
Whole cycle         5,760

Night duty, to add to the village file when this cycle is over:
worked Dolma: 1082 min
worked Tashi: 118 min
worked Stanzin: 600 min

Cycle 3: 4 days from 06:00. One share is worth 242,668 L.

When            Who      Gate                  Water
Day 1    06:00  Dolma    opens Upper yura      ditch fills for 25 min
Day 1    06:25  Dolma    opens High barley     970,926 L in 22 h 5 min
Night 1  04:30  Dolma    shuts High barley
Night 1  04:30  Nunnery  opens Nunnery spur    ditch fills for 10 min
Night 1  04:40  Nunnery  opens Nunnery garden  244,622 L in 8 h 51 min
Day 2    13:31  Nunnery  shuts Upper yura
Day 2    13:31  Tashi    opens Lower yura      ditch fills for 40 min
Day 2    13:46  Nunnery  shuts Nunnery spur
Day 2    13:52  Nunnery  shuts Nunnery garden  6,009 L drained in 21 min
Day 2    14:11  Tashi    opens Peas            728,164 L in 18 h 26 min
Day 3    08:37  Tashi    shuts Peas
Day 3    08:37  Dolma    opens Mustard         242,668 L in 6 h 1 min
Day 3    14:38  Dolma    shuts Mustard
Day 3    14:38  Stanzin  opens Far spur        ditch fills for 30 min
Day 3    15:08  Stanzin  opens Far barley      930,452 L in 26 h 4 min
Day 4    17:12  Stanzin  shuts Lower yura
Day 4    17:12  Nunnery  opens Upper yura      ditch fills for 25 min
Day 4    17:37  Stanzin  shuts Far spur
Day 4    17:37  Nunnery  opens Zing            466,089 L in 12 h 22 min
Day 4    17:57  Stanzin  shuts Far barley      40,449 L drained in 45 min
Night 4  05:59  Nunnery  shuts Upper yura
Night 4  05:59                                 idle for 1 min
Day 5    06:14  Nunnery  shuts Zing            19,458 L drained in 15 min

Plot            Holder   Shares        Needs   Receives  Per share
High barley     Dolma         4  1,100,000 L  970,926 L  242,731 L
Nunnery garden  Nunnery       2    250,000 L  250,632 L  125,316 L
Peas            Tashi         3    900,000 L  728,164 L  242,721 L
Mustard         Dolma         1    300,000 L  242,668 L  242,668 L
Far barley      Stanzin       4  1,100,000 L  970,902 L  242,725 L
Zing            Nunnery       2    600,000 L  485,547 L  242,773 L

Time              Minutes
Watering            4,887
Filling the pond      742
Filling ditches       130
Idle                    1
Whole cycle         5,760

Night duty, to add to the village file when this cycle is over:
worked Dolma: 510 min
worked Nunnery: 150 min
worked Tashi: 600 min
worked Stanzin: 600 min
