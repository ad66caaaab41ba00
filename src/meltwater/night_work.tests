// Night work on crops: what counts, when there's none, and what sharing it may cost.
import meltwater
import server/scenarios
import ./main { with_tool }
import ./running { lines_of, moves_in, openings_in, steady_day, worked_in, worths_in }

test "shutting a crop's gate after its drainage isn't night work" with scenarios {
  input = steady_day + """
    ditch Yura: from channel, fill 240 min, drain 240 min, seepage 0%
    field Barley: holder Dolma, from Yura, share 1, need 500000 L
    """
  with_tool(() => {
    lines = lines_of(input)
    expect moves_in(lines).filter(line => line.contains("shuts")) == [
      "Day 1 19:54 Dolma shuts Yura",
      "Night 1 23:54 Dolma shuts Barley 144,000 L drained in 4 h",
    ]
    expect lines.has("Barley Dolma 1 500,000 L 500,400 L 500,400 L")
    expect lines.last() == "Nobody waters at night." and worked_in(lines) == []
  })
}

// The filling and the three turns take just the 14 hours of daylight.
const done_by_dusk = steady_day + """
  ditch Yura: from channel, fill 60 min, drain 0 min, seepage 0%
  field Barley: holder Dolma, from Yura, share 1, need 144000 L
  field Peas: holder Tashi, from Yura, share 1, need 144000 L
  field Oats: holder Stanzin, from channel, share 1, need 180000 L
  worked Dolma: 1000 min

  """

test "a `worked` line sends nobody out when the days are enough" with scenarios {
  behind_barley = done_by_dusk + "first: Barley\nworked Stanzin: 1000 min\n"
  openings: List<Text> = [
    "Day 1 06:00 Dolma opens Yura ditch fills for 1 h",
    "Day 1 07:00 Dolma opens Barley 144,000 L in 4 h",
    "Day 1 11:00 Tashi opens Peas 144,000 L in 4 h",
    "Day 1 15:00 Stanzin opens Oats 180,000 L in 5 h",
    "Night 1 20:00 idle for 10 h",
  ]
  with_tool(() => {
    for input in [done_by_dusk, behind_barley] {
      lines = lines_of(input, cycles: 3)
      expect lines.count(line => line.ends_with("Every plot gets what it needs.")) == 3
      expect lines.count(line => line == "Nobody waters at night.") == 3
    }

    expect openings_in(lines_of(behind_barley, cycles: 3)) == openings + openings + openings
  })
}

test "a `worked` line sends nobody out when the days are enough only with an outlet"
    with scenarios {
  input = """
    cycle: 2 days
    night: 20:00 to 06:00
    flow: 9 8 7 6 0 0 0 0 0 7 9 12 15 18 21 23 24 23 21 18 15 13 11 10
    ditch Upper: from channel, fill 45 min, drain 45 min, seepage 5%
    ditch Lower: from channel, fill 45 min, drain 22 min, seepage 10%
    ditch Spur: from Upper, fill 20 min, drain 0 min, seepage 20%
    field Barley: holder Dolma, from Upper, share 3, need 410000 L
    field Mustard: holder Dolma, from Spur, share 2, need 399000 L
    field Peas: holder Tashi, from Lower, share 3, need 132000 L
    field Oats: holder Stanzin, from Upper, share 3, need 355000 L
    pond Zing: holder Dolma, from channel, share 2, room 675000 L, outlet 10 L/s
    worked Dolma: 3000 min
    """
  timetable = meltwater.plan(meltwater.parse(input)).timetable
  for plot, need in [410_000, 399_000, 132_000, 355_000] {
    expect timetable.received_by(plot) >= need * 1000
  }

  with_tool(() => {
    lines = lines_of(input)
    expect openings_in(lines)
      .filter(line => line.starts_with("Night"))
      .all(line => line.contains("opens Zing") or line.contains("idle"))
    expect lines.filter(line => line.starts_with("worked"))
      == ["worked Tashi: 60 min", "worked Stanzin: 60 min"]
  })
}

test "the nights are shared when one plot can be called out, though two cost too much"
    with scenarios {
  head = """
    cycle: 1 day
    night: 20:00 to 06:00
    flow: 0 0 0 0 0 0 0 0 6 7 9 12 15 18 21 23 24 23 21 18 15 13 0 0
    ditch Yura: from channel, fill 90 min, drain 0 min, seepage 0%
    field Barley: holder Stanzin, from Yura, share 5

    """
  oats = "field Oats: holder Stanzin, from channel, share 3\n"
  mustard = "field Mustard: holder Dolma, from channel, share 4\n"
  with_tool(() => {
    for input in [head + oats + mustard, head + mustard + oats] {
      lines = lines_of(input, cycles: 60)
      expect lines.count(line => line.starts_with("worked Stanzin")) >= 30
      expect lines.count(line => line.starts_with("worked Dolma")) >= 10
      worths = worths_in(lines)
      expect worths.size == 60 and worths.all(worth => worth >= 58_071)
    }
  })
}

test "the tenth that sharing the nights may cost is of the crops together, and not of each"
    with scenarios {
  input = """
    cycle: 1 day
    night: 20:00 to 06:00
    flow: 10 10 0 0 0 0 0 0 0 0 10 10 10 10 10 10 10 10 10 10 10 10 10 10
    ditch Yura: from channel, fill 45 min, drain 0 min, seepage 5%
    field Barley: holder Dolma, from Yura, share 1
    field Peas: holder Tashi, from channel, share 4, need 184000 L
    field Oats: holder Stanzin, from Yura, share 2, need 86000 L
    field Mustard: holder Stanzin, from channel, share 4, need 198000 L
    """
  with_tool(() => {
    (two, three) = (lines_of(input, cycles: 2), lines_of(input, cycles: 3))
    expect worths_in(three) == [72_390, 72_390, 48_900]
    expect not two.any(line => line.starts_with("worked Dolma"))

    third = three[two.size..]
    expect third.has("Barley Dolma 1 49,020 L 49,020 L") and third.has("worked Dolma: 131 min")
    expect third.has("Peas Tashi 4 184,000 L 184,200 L 46,050 L")
    expect third.has("Oats Stanzin 2 86,000 L 86,070 L 43,035 L")
  })
}
