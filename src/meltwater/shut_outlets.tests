// When the outlets are left shut, and when some water is given up to save sleep.
import meltwater
import server/scenarios
import ./main { with_tool }
import ./running { example_with_outlet, lines_of, minutes_in, steady_day, worked_in, worths_in }

test "an outlet is left shut if using it would take water from the crops" with scenarios {
  input = """
    cycle: 1 day
    night: 20:00 to 06:00
    flow: 10 10 10 10 10 10 10 10 0 0 0 0 10 10 10 10 10 10 10 10 10 10 10 10
    ditch Yura: from channel, fill 180 min, drain 0 min, seepage 20%
    ditch Spur: from Yura, fill 90 min, drain 0 min, seepage 40%
    field Barley: holder Dolma, from Spur, share 2
    field Peas: holder Tashi, from Yura, share 1
    pond Zing: holder Dolma, from channel, share 1, room 600000 L, outlet 10 L/s
    pond Tail: holder Dolma, from Spur, share 1, room 600000 L
    """
  planned = meltwater.plan(meltwater.parse(input))
  expect planned.level >= 64_800_000
  for (plot, liters) in [(0, 129_600), (1, 64_800), (3, 64_800)] {
    expect planned.timetable.received_by(plot) >= liters * 1000
  }

  expect planned.pond_accounts[0].ends_with() >= 64_800_000
  with_tool(() => {
    lines = lines_of(input)
    expect not lines.any(line => line.contains("outlet"))
    expect worths_in(lines) == [64_800]
    expect worked_in(lines) == ["worked Dolma: 375 min", "worked Tashi: 60 min"]
  })
}

test "the outlets are left shut if the crops then have their needs in fewer nights" with scenarios {
  input = steady_day.replace("1 day", "7 days") + """
    ditch Yura: from channel, fill 60 min, drain 0 min, seepage 0%
    field Barley: holder Dolma, from Yura, share 3, need 4400000 L
    pond Zing: holder Nunnery, from Yura, share 1, room 2000000 L, outlet 10 L/s
    pond Tso: holder Nunnery, from channel, share 1, room 100000 L, outlet 10 L/s
    """
  planned = meltwater.plan(meltwater.parse(input))
  expect planned.timetable.received_by(0) >= 4_400_000_000
  for slot in planned.timetable.slots {
    if slot.use is :watering(turn) and turn.plot == 0 and slot.start < 4 * 1440 {
      expect slot.end <= slot.start / 1440 * 1440 + 840
    }
  }

  expect planned.pond_accounts[0].ends_with() >= 1_466_666_000
  expect planned.pond_accounts[1].ends_with() == 100_000_000
  with_tool(() => {
    lines = lines_of(input)
    expect worths_in(lines) == [1_475_400] and worked_in(lines) == ["worked Dolma: 1814 min"]
  })
}

// Left shut, the outlet would bring the crops 900 L more for each share, and cost them the night.
const full_pond = """
  cycle: 1 day
  night: 20:00 to 06:00
  flow: 9 8 7 6 6 5 5 5 6 7 9 12 15 18 21 23 24 23 21 18 15 13 11 10
  field Barley: holder Dolma, from channel, share 1
  field Peas: holder Tashi, from channel, share 1
  pond Zing: holder Nunnery, from channel, share 1, room 360000 L, outlet 10 L/s
  stored Zing: 360000 L
  """

test "an outlet isn't left shut for a few liters at the price of the night" with scenarios {
  with_tool(() => {
    lines = lines_of(full_pond, cycles: 6)
    expect worths_in(lines) == List.filled(6, 533_520)
    openings = lines.filter(line => line.contains("opens Zing outlet 360,000 L"))
    expect openings.size == 6 and openings.all(line => line.starts_with("Day 1 06:00"))
    expect lines.count(line => line.starts_with("Day 1 19:26") and line.contains("opens Zing")) == 6
    expect lines.count(line => line == "stored Zing: 360000 L") == 6

    by_turns: List<Text> = ["worked Dolma: 60 min", "worked Tashi: 60 min"]
    expect worked_in(lines) == by_turns + by_turns + by_turns
  })
}

test "an outlet that saves 61 minutes of the night is used" with scenarios {
  with_tool(() => {
    lines = lines_of(full_pond.replace("360000 L", "18000 L"))
    expect lines.any(line => line.contains("opens Zing outlet"))
    expect worths_in(lines) == [534_240] and lines.has("worked Tashi: 538 min")
  })
}

test "an outlet that costs water, and would save exactly 60 minutes, stays shut" with scenarios {
  input = full_pond.replace("360000 L", "18000 L").replace("6 6 5 5 5", "6 6 5 4 5")
  with_tool(() => {
    lines = lines_of(input)
    expect not lines.any(line => line.contains("outlet"))
    expect worths_in(lines) == [532_200] and worked_in(lines) == ["worked Tashi: 596 min"]
  })
}

test "an outlet that would save only 57 minutes of the night stays shut" with scenarios {
  with_tool(() => {
    lines = lines_of(full_pond.replace("360000 L", "17400 L"))
    expect not lines.any(line => line.contains("outlet"))
    expect worths_in(lines) == [534_420] and worked_in(lines) == ["worked Tashi: 599 min"]
  })
}

// Using the outlet costs water, and the longer Spur takes to fill, the more it costs.
const costly_outlet = """
  cycle: 1 day
  night: 20:00 to 06:00
  flow: 10 10 10 10 10 10 10 10 0 0 0 0 10 10 10 10 10 10 10 10 10 10 10 10
  ditch Yura: from channel, fill 120 min, drain 0 min, seepage 20%
  ditch Spur: from Yura, fill 10 min, drain 0 min, seepage 40%
  field Barley: holder Dolma, from Spur, share 2
  field Peas: holder Tashi, from Yura, share 1
  pond Zing: holder Dolma, from channel, share 1, room 600000 L, outlet 10 L/s
  pond Tail: holder Dolma, from Spur, share 1, room 600000 L
  """

test "an outlet that costs 8% of the water and saves hours of the night is used" with scenarios {
  with_tool(() => {
    lines = lines_of(costly_outlet)
    expect lines.any(line => line.contains("opens Zing outlet"))
    expect worths_in(lines) == [66_240]
    expect worked_in(lines) == ["worked Dolma: 128 min", "worked Tashi: 60 min"]
  })
}

test "an outlet that would cost 12% of the water stays shut, whatever it saves" with scenarios {
  with_tool(() => {
    lines = lines_of(costly_outlet.replace("fill 10 min", "fill 30 min"))
    expect not lines.any(line => line.contains("outlet"))
    expect worths_in(lines) == [72_000]
  })
}

test "the example's outlet isn't left shut for 27 L a share" with scenarios {
  with_tool(() => {
    (two, three) =
      (lines_of(example_with_outlet, cycles: 2), lines_of(example_with_outlet, cycles: 3))
    expect worths_in(two) == [242_668, 275_598]
    expect minutes_in(two) == [510, 150, 600, 600, 561, 271, 428, 600]

    third = three[two.size..]
    expect third.any(line => line.contains("opens Zing outlet"))
    expect worths_in(third) == [286_512] and minutes_in(third).sum() == 1800
  })
}
