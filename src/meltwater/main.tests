// These tests run the real command on a simulated machine.
import server/scenarios { CommandResult, run_command, start_command, write_file }
import ../printout
import ../samples { Sketch }
import ./running {
  example, example_with_outlet, lines_of, minutes_in, moves_in, nights_of, openings_in, refusal,
  steady_day, worked_in, worths_in,
}

const short_of_water = steady_day + """
  ditch Upper: from channel, fill 60 min, drain 30 min, seepage 50%
  field Peas: holder Dolma, from channel, share 1
  garden Herbs: holder Nunnery, from Upper, share 1, need 300000 L

  """

pub fn with_tool(scene: fn()) {
  scenarios.run(main, autostart: false, files: [("village", short_of_water)], scene)
}

// The filling costs 60 minutes and gives 30 back. Of the other 1,410, the garden needs two for each
// of the field's, since it loses half its water.
test "a rota for a shortage" with scenarios {
  expected = """
    Cycle 1: 1 day from 06:00. One share is worth 282,000 L.

    When            Who      Gate         Water
    Day 1    06:00  Nunnery  opens Upper  ditch fills for 1 h
    Day 1    07:00  Nunnery  opens Herbs  273,000 L in 15 h 10 min
    Night 1  22:10  Nunnery  shuts Upper
    Night 1  22:10  Dolma    opens Peas   282,000 L in 7 h 50 min
    Night 1  22:40  Nunnery  shuts Herbs  9,000 L drained in 30 min
    Day 2    06:00  Dolma    shuts Peas

    Plot   Holder   Shares      Needs   Receives  Per share
    Peas   Dolma         1             282,000 L  282,000 L
    Herbs  Nunnery       1  300,000 L  282,000 L  282,000 L

    Time              Minutes
    Watering            1,380
    Filling the pond        0
    Filling ditches        60
    Idle                    0
    Whole cycle         1,440

    Night duty, to add to the village file when this cycle is over:
    worked Dolma: 470 min
    worked Nunnery: 130 min

    """
  with_tool(() => {
    expect run_command("village") == CommandResult { stdout: expected }
    expect run_command("", input: short_of_water) == CommandResult { stdout: expected }
  })
}

test "a rota with water to spare" with scenarios {
  input = steady_day + """
    field Peas: holder Dolma, from channel, share 2, need 60000 L
    pond Zing: holder Nunnery, from channel, share 1, room 540000 L
    """
  expected = """
    Cycle 1: 1 day from 06:00. Every plot gets what it needs.

    When            Who      Gate        Water
    Day 1    06:00  Dolma    opens Peas  60,000 L in 1 h 40 min
    Day 1    07:40  Dolma    shuts Peas
    Day 1    07:40  Nunnery  opens Zing  540,000 L in 15 h
    Night 1  22:40  Dolma    shuts Zing
    Night 1  22:40                       idle for 7 h 20 min

    Plot  Holder   Shares      Needs   Receives  Per share
    Peas  Dolma         2   60,000 L   60,000 L   30,000 L
    Zing  Nunnery       1  540,000 L  540,000 L  540,000 L

    Time              Minutes
    Watering              100
    Filling the pond      900
    Filling ditches         0
    Idle                  440
    Whole cycle         1,440

    Night duty, to add to the village file when this cycle is over:
    worked Dolma: 60 min

    """
  with_tool(() => {
    expect run_command("", input: input) == CommandResult { stdout: expected }

    // A smaller pond is full before dusk.
    expect run_command("", input: input.replace("540000 L", "54000 L")).stdout
      .ends_with("\nNobody waters at night.\n")
  })
}

test "copying the night duty into the file gives the next cycle" with scenarios {
  with_tool(() => {
    first = run_command("village").stdout
    worked = first.lines().filter(line => line.starts_with("worked")).join("\n")
    second = run_command("", input: short_of_water + worked).stdout
    expect second != first
    expect run_command("village --cycles 2").stdout
      == first + "\n" + second.replace("Cycle 1", "Cycle 2")
  })
}

test "moving the gates as printed, cycle after cycle, brings what's printed" (drawn: Sketch)
    with scenarios {
  set_time_limit(480s)
  sketch = each(drawn, drawn.with_useful_ponds()).with_finite_ponds()
  place = sketch.village()
  var is_refused = place.holdings.is_empty()
  _ = meltwater.plan(place) catch meltwater.Unreachable(_) { is_refused = true }
  with_tool(() => {
    ran = run_command("--cycles 3", input: sketch.file_text())
    expect ran.exit_code == if is_refused { 1 } else { 0 }
    if not is_refused { printout.expect_it_comes_true(place, ran.stdout, cycles: 3) }
  })
}

const example_output: [u8] = embed "../../examples/three_cycles.txt"

test "the example's first three cycles are those in examples/three_cycles.txt" with scenarios {
  with_tool(() => {
    output = run_command("--cycles 3", input: example).stdout
    expect output.bytes == example_output and not output.contains("stored")
  })
}

// Within these cycles, the nunnery falls behind with its nights and is called out at dusk.
test "the example village's season comes true as printed" with scenarios {
  with_tool(() => {
    output = run_command("--cycles 12", input: example).stdout
    expect output.contains("Night 1  20:00  Nunnery  opens")
    printout.expect_it_comes_true(meltwater.parse(example), output, cycles: 12)
  })
}

test "the example village's season comes true with an outlet on its pond" with scenarios {
  with_tool(() => {
    output = run_command("--cycles 12", input: example_with_outlet).stdout
    expect output.count("opens Zing outlet") >= 11
    printout.expect_it_comes_true(meltwater.parse(example_with_outlet), output, cycles: 12)
  })
}

// Each ditch drains for as long as it fills, so a gate is shut in the very minute that the next
// cycle opens it again.
test "a cycle's last ditches drain while the next cycle fills them" with scenarios {
  input = steady_day + """
    ditch Upper: from channel, fill 30 min, drain 30 min, seepage 10%
    ditch Spur: from Upper, fill 20 min, drain 20 min, seepage 5%
    field Peas: holder Dolma, from Spur, share 1
    """
  with_tool(() => {
    output = run_command("--cycles 3", input: input).stdout
    expect output.contains("Day 2  06:50  Dolma  shuts Peas")
    printout.expect_it_comes_true(meltwater.parse(input), output, cycles: 3)
  })
}

test "each way of failing has its message and exit code" with scenarios {
  with_tool(() => {
    expect run_command("", input: short_of_water + "oats") == refusal(1, "line 7: expected a colon")
    expect run_command("", input: short_of_water.replace("60 min", "1440 min"))
      == refusal(1, "the water doesn't run long enough to reach Herbs as well as the rest")
    expect run_command("x") == refusal(2, `"x": no such file or folder`)
    write_file("binary", [u8(0xff)])
    expect run_command("binary") == refusal(2, "the village file isn't UTF-8 text")
    expect run_command("village --cycles 0").exit_code == 2

    process = start_command("village")
    process.close_output()
    expect process.wait_for_exit(1m) == 3
  })
}

const afternoon_water = """
  night: 20:00 to 06:00
  flow: 0 0 0 0 0 0 0 0 0 0 0 10 10 10 10 10 10 10 10 10 10 0 0 0

  """

// The fields are done by 16:00, and the pond is full at 02:00.
const pond_until_two = steady_day + """
  field Barley: holder Dolma, from channel, share 2, need 180000 L
  field Peas: holder Tashi, from channel, share 1, need 180000 L
  pond Zing: holder Nunnery, from channel, share 1, room 360000 L

  """

test "the pond's nights go round the households, by their shares" with scenarios {
  var expected = List<Text>()
  for name in ["Dolma", "Tashi", "Dolma", "Dolma", "Tashi", "Dolma"] {
    expected += ["Night 1 02:00 {name} shuts Zing", "worked {name}: 60 min"]
  }

  with_tool(() => {
    expect nights_of(pond_until_two, cycles: 6) == expected
    output = run_command("--cycles 6", input: pond_until_two).stdout
    expect output.count("16:00  Nunnery  opens Zing") == 6
    expect not output.contains("Nobody waters at night.")
  })
}

test "a pond night falls to the fewest minutes for each share" with scenarios {
  with_tool(() => {
    expect nights_of(pond_until_two + "worked Dolma: 100 min\nworked Tashi: 60 min")
      == ["Night 1 02:00 Dolma shuts Zing", "worked Dolma: 60 min"]
  })
}

test "with no field or garden, the pond's holder has its night" with scenarios {
  with_tool(() => {
    expect nights_of(steady_day + "pond Zing: holder Nunnery, from channel, share 1, room 720000 L")
      == ["Night 1 02:00 Nunnery shuts Zing", "worked Nunnery: 60 min"]
  })
}

test "one household makes all of a night's moves for the pond, for an hour's credit"
    with scenarios {
  input = afternoon_water + """
    cycle: 1 day
    ditch Long: from channel, fill 120 min, drain 0 min, seepage 0%
    ditch Spur: from Long, fill 120 min, drain 0 min, seepage 0%
    field Barley: holder Dolma, from Spur, share 1
    field Peas: holder Tashi, from channel, share 2
    field Oats: holder Padma, from channel, share 3
    pond Zing: holder Nunnery, from Spur, share 1, room 600000 L
    """
  with_tool(() => {
    expect nights_of(input) == [
      "Night 1 20:06 Dolma shuts Barley",
      "Night 1 20:06 Tashi opens Zing",
      "Night 1 20:57 Tashi shuts Long",
      "Night 1 20:57 Tashi shuts Spur",
      "Night 1 20:57 Tashi shuts Zing",
      "worked Dolma: 6 min",
      "worked Tashi: 60 min",
    ]
  })
}

test "a cycle's earlier pond nights count toward its later ones" with scenarios {
  input = afternoon_water + """
    cycle: 2 days
    ditch Long: from channel, fill 90 min, drain 0 min, seepage 0%
    ditch Spur: from channel, fill 120 min, drain 0 min, seepage 0%
    field Barley: holder Dolma, from Spur, share 2
    field Peas: holder Tashi, from Long, share 2
    pond Zing: holder Nunnery, from channel, share 1, room 600000 L
    """
  with_tool(() => {
    expect nights_of(input) == [
      "Night 1 21:00 Dolma shuts Zing",
      "Night 2 21:00 Tashi shuts Zing",
      "worked Dolma: 60 min",
      "worked Tashi: 60 min",
    ]
  })
}

// Another order would make a share worth 244,014 L.
test "in the example, shutting a ditch a minute before dawn is a pond night" with scenarios {
  with_tool(() => {
    expect run_command("", input: example).stdout.contains("One share is worth 242,668 L.")
    expect nights_of(example).last_items(5) == [
      "Night 4 05:59 Nunnery shuts Upper",
      "worked Dolma: 510 min",
      "worked Nunnery: 150 min",
      "worked Tashi: 600 min",
      "worked Stanzin: 600 min",
    ]
  })
}

// The filling and the three turns take just the 14 hours of daylight.
const done_by_dusk = steady_day + """
  ditch Yura: from channel, fill 60 min, drain 0 min, seepage 0%
  field Barley: holder Dolma, from Yura, share 1, need 144000 L
  field Peas: holder Tashi, from Yura, share 1, need 144000 L
  field Oats: holder Stanzin, from channel, share 1, need 180000 L
  worked Dolma: 1000 min

  """

test "a `worked` line sends nobody out when the days are enough" with scenarios {
  behind_barley = done_by_dusk + "first: Barley\nworked Stanzin: 1000 min\n"
  openings: List<Text> = [
    "Day 1 06:00 Dolma opens Yura ditch fills for 1 h",
    "Day 1 07:00 Dolma opens Barley 144,000 L in 4 h",
    "Day 1 11:00 Tashi opens Peas 144,000 L in 4 h",
    "Day 1 15:00 Stanzin opens Oats 180,000 L in 5 h",
    "Night 1 20:00 idle for 10 h",
  ]
  with_tool(() => {
    for input in [done_by_dusk, behind_barley] {
      lines = lines_of(input, cycles: 3)
      expect lines.count(line => line.ends_with("Every plot gets what it needs.")) == 3
      expect lines.count(line => line == "Nobody waters at night.") == 3
    }

    expect openings_in(lines_of(behind_barley, cycles: 3)) == openings + openings + openings
  })
}

test "a `worked` line sends nobody out when the days are enough only with an outlet"
    with scenarios {
  input = """
    cycle: 2 days
    night: 20:00 to 06:00
    flow: 9 8 7 6 0 0 0 0 0 7 9 12 15 18 21 23 24 23 21 18 15 13 11 10
    ditch Upper: from channel, fill 45 min, drain 45 min, seepage 5%
    ditch Lower: from channel, fill 45 min, drain 22 min, seepage 10%
    ditch Spur: from Upper, fill 20 min, drain 0 min, seepage 20%
    field Barley: holder Dolma, from Upper, share 3, need 410000 L
    field Mustard: holder Dolma, from Spur, share 2, need 399000 L
    field Peas: holder Tashi, from Lower, share 3, need 132000 L
    field Oats: holder Stanzin, from Upper, share 3, need 355000 L
    pond Zing: holder Dolma, from channel, share 2, room 675000 L, outlet 10 L/s
    worked Dolma: 3000 min
    """
  timetable = meltwater.plan(meltwater.parse(input)).timetable
  for plot, need in [410_000, 399_000, 132_000, 355_000] {
    expect timetable.received_by(plot) >= need * 1000
  }

  with_tool(() => {
    lines = lines_of(input)
    expect openings_in(lines)
      .filter(line => line.starts_with("Night"))
      .all(line => line.contains("opens Zing") or line.contains("idle"))
    expect lines.filter(line => line.starts_with("worked"))
      == ["worked Tashi: 60 min", "worked Stanzin: 60 min"]
  })
}

test "the nights are shared when one plot can be called out, though two cost too much"
    with scenarios {
  head = """
    cycle: 1 day
    night: 20:00 to 06:00
    flow: 0 0 0 0 0 0 0 0 6 7 9 12 15 18 21 23 24 23 21 18 15 13 0 0
    ditch Yura: from channel, fill 90 min, drain 0 min, seepage 0%
    field Barley: holder Stanzin, from Yura, share 5

    """
  oats = "field Oats: holder Stanzin, from channel, share 3\n"
  mustard = "field Mustard: holder Dolma, from channel, share 4\n"
  with_tool(() => {
    for input in [head + oats + mustard, head + mustard + oats] {
      lines = lines_of(input, cycles: 60)
      expect lines.count(line => line.starts_with("worked Stanzin")) >= 30
      expect lines.count(line => line.starts_with("worked Dolma")) >= 10
      worths = worths_in(lines)
      expect worths.size == 60 and worths.all(worth => worth >= 58_071)
    }
  })
}

test "the example's season has these worths, and this much night duty" with scenarios {
  with_tool(() => {
    lines = lines_of(example, cycles: 12)
    expect worths_in(lines) == [
      242_668, 244_014, 242_668, 242_668, 242_503, 242_618,
      244_014, 241_243, 244_014, 241_243, 242_618, 244_014,
    ]
    expect minutes_in(lines).sum() == 22_080
  })
}

test "shutting a crop's gate after its drainage isn't night work" with scenarios {
  input = steady_day + """
    ditch Yura: from channel, fill 240 min, drain 240 min, seepage 0%
    field Barley: holder Dolma, from Yura, share 1, need 500000 L
    """
  with_tool(() => {
    lines = lines_of(input)
    expect moves_in(lines).filter(line => line.contains("shuts")) == [
      "Day 1 19:54 Dolma shuts Yura",
      "Night 1 23:54 Dolma shuts Barley 144,000 L drained in 4 h",
    ]
    expect lines.has("Barley Dolma 1 500,000 L 500,400 L 500,400 L")
    expect lines.last() == "Nobody waters at night." and worked_in(lines) == []
  })
}

test "the tenth that sharing the nights may cost is of the crops together, and not of each"
    with scenarios {
  input = """
    cycle: 1 day
    night: 20:00 to 06:00
    flow: 10 10 0 0 0 0 0 0 0 0 10 10 10 10 10 10 10 10 10 10 10 10 10 10
    ditch Yura: from channel, fill 45 min, drain 0 min, seepage 5%
    field Barley: holder Dolma, from Yura, share 1
    field Peas: holder Tashi, from channel, share 4, need 184000 L
    field Oats: holder Stanzin, from Yura, share 2, need 86000 L
    field Mustard: holder Stanzin, from channel, share 4, need 198000 L
    """
  with_tool(() => {
    (two, three) = (lines_of(input, cycles: 2), lines_of(input, cycles: 3))
    expect worths_in(three) == [72_390, 72_390, 48_900]
    expect not two.any(line => line.starts_with("worked Dolma"))

    third = three[two.size..]
    expect third.has("Barley Dolma 1 49,020 L 49,020 L") and third.has("worked Dolma: 131 min")
    expect third.has("Peas Tashi 4 184,000 L 184,200 L 46,050 L")
    expect third.has("Oats Stanzin 2 86,000 L 86,070 L 43,035 L")
  })
}
