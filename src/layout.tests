import ./samples { ditch, field, pond, pond_with_outlet, steady_channel }

// Lays out the plots from head to tail, with a line for each slot. Amounts are in liters.
fn turns(place: Village, liters: [Int], quiet_nights: Size = 0) -> List<Text> {
  dues = liters.map(amount => Milliliters(amount * 1000))
  arrangement = Arrangement { order: place.plots_head_to_tail(), quiet_nights }
  lay_out(place, dues, arrangement).slots.map(slot => {
    use = match slot.use {
      :idle => "idle"
      :filling(_, ditch) => "fill {place.ditches[ditch].name}"
      :watering(turn) => {
        poured = "{place.holdings[turn.plot].plot.name} {turn.poured / 1000}"
        drained = " + {turn.drainage.water / 1000} in {turn.drainage.minutes} min"
        var text = if turn.drainage.water > 0 { poured + drained } else { poured }
        if turn.spilled > 0 { text.add(", spills {turn.spilled / 1000}") }
        for release in turn.releases {
          text.add(", {release.water / 1000} from {place.holdings[release.pond].plot.name}")
        }

        text
      }
    }

    "{slot.start}-{slot.end} {use}"
  })
}

test "a ditch is filled once, and nobody is charged for that" {
  var place = Village(steady_channel())
  place.add_ditch(ditch("Upper", 20))
  place.add_ditch(ditch("Spur", 5, seepage: 500), "Upper")
  place.add_plot(field("Peas"), "Dolma", "Upper")
  place.add_plot(field("Barley"), "Tashi", "Spur")
  expect turns(place, [6000, 6000]) == [
    "0-20 fill Upper",
    "20-30 Peas 6000",
    "30-35 fill Spur",
    "35-55 Barley 6000",
    "55-1440 idle",
  ]
}

test "a turn is shorter when the meltwater is higher" {
  var stream = steady_channel()
  stream.flow_by_hour[7] = 30_000
  var place = Village(stream)
  place.add_plot(field("Peas"), "Dolma")
  place.add_plot(field("Barley"), "Tashi")
  expect turns(place, [36_000, 36_000]) == ["0-60 Peas 36000", "60-80 Barley 36000", "80-1440 idle"]
}

test "a ditch has to be filled again after the channel runs dry" {
  var stream = steady_channel()
  stream.flow_by_hour[7] = 0
  var place = Village(stream)
  place.add_ditch(ditch("Upper", 20))
  place.add_plot(field("Peas"), "Dolma", "Upper")
  expect turns(place, [30_000]) == [
    "0-20 fill Upper",
    "20-60 Peas 24000",
    "60-120 idle",
    "120-140 fill Upper",
    "140-150 Peas 6000",
    "150-1440 idle",
  ]

  // An hour's water would only just fill this one, so it waits.
  place = Village(stream)
  place.add_ditch(ditch("Long", 60))
  place.add_plot(field("Peas"), "Dolma", "Long")
  expect turns(place, [1])
    == ["0-120 idle", "120-180 fill Long", "180-181 Peas 600", "181-1440 idle"]
}

test "the last minute of the cycle can be used, and no more" {
  var place = Village(steady_channel())
  place.add_plot(field("Peas"), "Dolma")
  expect turns(place, [864_000]) == ["0-1440 Peas 864000"]
  expect turns(place, [864_001]) fails OutOfTime { plot: 0 }
}

test "the last plot on a ditch is credited with what drains from it" {
  var place = Village(steady_channel())
  place.add_ditch(ditch("Upper", 20, drain: 10))
  place.add_ditch(ditch("Spur", 5, drain: 4), "Upper")
  place.add_ditch(ditch("Fork", 5, drain: 2), "Upper")
  place.add_plot(field("Peas"), "Dolma", "Spur")
  place.add_plot(field("Barley"), "Tashi", "Spur")
  place.add_plot(field("Wheat"), "Padma", "Fork")
  expect turns(place, [12_000, 12_000, 12_000]) == [
    "0-20 fill Upper",
    "20-25 fill Spur",
    "25-45 Peas 12000",
    "45-61 Barley 9600 + 2400 in 4 min",
    "61-66 fill Fork",
    "66-74 Wheat 4800 + 7200 in 12 min",
    "74-1440 idle",
  ]
}

test "a small share at the end of a long ditch doesn't get all that drains" {
  var place = Village(steady_channel())
  place.add_ditch(ditch("Long", 60, drain: 50))
  place.add_plot(field("Peas"), "Dolma", "Long")
  expect turns(place, [3100])
    == ["0-60 fill Long", "60-61 Peas 600 + 3000 in 5 min", "61-1440 idle"]
}

test "no more drains from a ditch than went into it" {
  var stream = steady_channel()
  stream.flow_by_hour[6] = 1000
  var place = Village(stream)
  place.add_ditch(ditch("Long", 60, drain: 60))
  place.add_plot(field("Peas"), "Dolma", "Long")
  expect turns(place, [9600])
    == ["0-60 fill Long", "60-70 Peas 6000 + 3600 in 60 min", "70-1440 idle"]
}

test "in a quiet night the pond has the water, and a ditch that it shares stays wet" {
  var place = Village(steady_channel(days: 2))
  place.add_ditch(ditch("Upper", 20, drain: 10))
  place.add_ditch(ditch("Spur", 5), "Upper")
  place.add_plot(field("Peas"), "Dolma", "Upper")
  place.add_plot(pond("Zing"), "Nunnery", "Spur")
  expect turns(place, [552_000, 393_000], quiet_nights: 2) == [
    "0-20 fill Upper",
    "20-840 Peas 492000",
    "840-845 fill Spur",
    "845-1440 Zing 357000",
    "1440-1540 Peas 60000",
    "1540-1545 fill Spur",
    "1545-1595 Zing 30000 + 6000 in 10 min",
    "1595-2880 idle",
  ]
}

test "the pond has the end of a day that's too short to fill the next ditch" {
  var place = Village(steady_channel(days: 2))
  place.add_ditch(ditch("Upper", 34))
  place.add_plot(field("Peas"), "Dolma")
  place.add_plot(field("Herbs"), "Nunnery", "Upper")
  place.add_plot(pond("Zing"), "Nunnery", "Upper")
  expect turns(place, [486_000, 6000, 360_000], quiet_nights: 2) == [
    "0-810 Peas 486000",
    "810-844 fill Upper",
    "844-1440 Zing 357600",
    "1440-1450 Herbs 6000",
    "1450-1454 Zing 2400",
    "1454-2880 idle",
  ]
}

test "the pond keeps the water at dawn if the next ditch can't be filled before the flow stops" {
  var stream = steady_channel(days: 2)
  stream.flow_by_hour[8] = 0
  var place = Village(stream)
  place.add_ditch(ditch("Long", 120))
  place.add_ditch(ditch("Short", 10))
  place.add_plot(field("Peas"), "Dolma", "Long")
  place.add_plot(pond("Zing"), "Nunnery", "Short")
  expect turns(place, [330_000, 492_000], quiet_nights: 2) == [
    "0-10 fill Short",
    "10-120 Zing 66000",
    "120-180 idle",
    "180-300 fill Long",
    "300-840 Peas 324000",
    "840-850 fill Short",
    "850-1440 Zing 354000",
    "1440-1560 Zing 72000",
    "1560-1620 idle",
    "1620-1740 fill Long",
    "1740-1750 Peas 6000",
    "1750-2880 idle",
  ]
}

test "in a quiet night a pond with an outlet takes all that it has room for" {
  var place = Village(steady_channel())
  place.add_plot(field("Peas"), "Dolma")
  place.add_plot(pond_with_outlet("Zing", room: 60_000), "Nunnery")
  expect turns(place, [6000, 6000], quiet_nights: 1)
    == ["0-10 Peas 6000", "10-20 Zing 6000", "20-840 idle", "840-930 Zing 54000", "930-1440 idle"]
  expect turns(place, [6000, 6000]) == ["0-10 Peas 6000", "10-20 Zing 6000", "20-1440 idle"]
}

test "ponds that are short of their due go before any is filled beyond it" {
  var place = Village(steady_channel())
  place.add_plot(field("Peas"), "Dolma")
  place.add_plot(pond_with_outlet("Zing", room: 60_000), "Nunnery")
  place.add_plot(pond("Tank"), "Dolma")
  place.add_plot(pond_with_outlet("Tso", room: 30_000), "Nunnery")
  expect turns(place, [504_000, 6000, 6000, 6000], quiet_nights: 1) == [
    "0-840 Peas 504000",
    "840-850 Zing 6000",
    "850-860 Tank 6000",
    "860-910 Tso 30000",
    "910-1000 Zing 54000",
    "1000-1440 idle",
  ]
}

test "a pond with an outlet takes all it can while the next crop, or a short pond, can't begin" {
  var stream = steady_channel()
  stream.flow_by_hour[8] = 0
  var place = Village(stream)
  place.add_ditch(ditch("Long", 120))
  place.add_ditch(ditch("Short", 10))
  place.add_plot(field("Peas"), "Dolma", "Long")
  place.add_plot(pond("Tank"), "Dolma", "Long")
  place.add_plot(pond_with_outlet("Zing", room: 600_000), "Nunnery", "Short")
  expect turns(place, [6000, 6000, 600]) == [
    "0-10 fill Short",
    "10-120 Zing 66000",
    "120-180 idle",
    "180-300 fill Long",
    "300-310 Peas 6000",
    "310-320 Tank 6000",
    "320-1440 idle",
  ]
}

test "a pond with an outlet is given only what it lacks" {
  var place = Village(steady_channel())
  place.add_plot(pond_with_outlet("Zing", room: 9000), "Nunnery")
  place.set_stored(0, 6_000_000)
  expect turns(place, [6000]) == ["0-1440 idle"]
  expect turns(place, [7000]) == ["0-2 Zing 1200", "2-1440 idle"]
}

test "a pond with an outlet keeps the drainage that it has room for, and the rest spills" {
  var place = Village(steady_channel())
  place.add_ditch(ditch("Long", 60, drain: 50))
  place.add_plot(pond_with_outlet("Zing", room: 10_000), "Nunnery", "Long")
  expect turns(place, [100])
    == ["0-60 fill Long", "60-61 Zing 600 + 10200 in 17 min, spills 800", "61-1440 idle"]
}

// The channel runs for two hours. Tso's ditch can be filled in time only if it's opened by 06:59.
test "a pond stops at the minute that fills it, whichever ditches turn out to drain" {
  var stream = steady_channel()
  stream.flow_by_hour[8] = 0
  for (room, expected) in [
    (22_800, ["0-20 fill Upper", "20-58 Zing 22800", "58-118 fill Spur"]),
    (25_000, ["0-20 fill Upper", "20-60 Zing 24000 + 1800 in 3 min, spills 800", "60-180 idle"]),
    (42_000, ["0-20 fill Upper", "20-80 Zing 36000 + 6000 in 10 min", "80-180 idle"]),
  ] {
    var place = Village(stream)
    place.add_ditch(ditch("Upper", 20, drain: 10))
    place.add_ditch(ditch("Spur", 60), "Upper")
    place.add_plot(pond_with_outlet("Zing", room), "Nunnery", "Upper")
    place.add_plot(pond("Tso"), "Nunnery", "Spur")
    expect turns(place, [room, 600])[..3].join(", ") == expected.join(", ")
  }
}

test "several outlets run together, each for as long as it can, and never for a pond" {
  var place = Village(steady_channel())
  place.add_plot(field("Peas"), "Dolma")
  place.add_plot(pond("Tank"), "Dolma")
  place.add_plot(pond_with_outlet("Zing", room: 9000), "Nunnery")
  place.add_plot(pond_with_outlet("Tso", room: 9000, outflow: 5), "Nunnery")
  place.set_stored(2, 1_799_000)
  place.set_stored(3, 9_000_000)
  expect turns(place, [5700, 600, 1, 1])
    == ["0-5 Peas 5700, 1200 from Zing, 1500 from Tso", "5-6 Tank 600", "6-1440 idle"]
}

// When the turn begins, the pond holds enough, and it looks as if the ditch will drain into Peas.
test "a crop that leaves its pond short has its due without the ditch's drainage" {
  var place = Village(steady_channel())
  place.add_ditch(ditch("Upper", 20, drain: 10))
  place.add_plot(field("Peas"), "Dolma", "Upper")
  place.add_plot(pond_with_outlet("Zing", room: 60_000), "Nunnery", "Upper")
  place.set_stored(1, 60_000_000)
  expect turns(place, [60_000, 48_000]) == [
    "0-20 fill Upper",
    "20-70 Peas 60000, 30000 from Zing",
    "70-90 Zing 12000 + 6000 in 10 min",
    "90-1440 idle",
  ]
}

// When the turn begins, it looks as if Barley will follow, and the ditch will drain into Herbs.
test "the first crop has all of its due before one that's called out" {
  var place = Village(steady_channel())
  place.add_ditch(ditch("Long", 60, drain: 30))
  place.add_plot(field("Herbs"), "Nunnery", "Long")
  place.add_plot(field("Barley"), "Dolma")
  place.add_plot(field("Peas"), "Tashi", "Long")
  arrangement = Arrangement { order: [0, 1, 2], first_crop: 0, quiet_nights: 0, from_dusk: [2] }
  slots = lay_out(place, [540_000_000, 6_000_000, 60_000_000], arrangement).slots
  ends = slots.filter_map(slot => if slot.use is :watering(turn) {
    some((turn.plot, slot.end))
  } else {
    none
  })

  expect ends == [(0, 960), (2, 1030), (1, 1040)]
}
