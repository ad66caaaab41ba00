// These tests run the real command on a simulated machine.
import server/scenarios { CommandResult, run_command, start_command, write_file }
import ../printout
import ../samples { Sketch }
import ./running {
  example, example_with_outlet, lines_of, minutes_in, moves_in, nights_of, openings_in, refusal,
  steady_day, worked_in, worths_in,
}

const short_of_water = steady_day + """
  ditch Upper: from channel, fill 60 min, drain 30 min, seepage 50%
  field Peas: holder Dolma, from channel, share 1
  garden Herbs: holder Nunnery, from Upper, share 1, need 300000 L

  """

pub fn with_tool(scene: fn()) {
  scenarios.run(main, autostart: false, files: [("village", short_of_water)], scene)
}

// The filling costs 60 minutes and gives 30 back. Of the other 1,410, the garden needs two for each
// of the field's, since it loses half its water.
test "a rota for a shortage" with scenarios {
  expected = """
    Cycle 1: 1 day from 06:00. One share is worth 282,000 L.

    When            Who      Gate         Water
    Day 1    06:00  Nunnery  opens Upper  ditch fills for 1 h
    Day 1    07:00  Nunnery  opens Herbs  273,000 L in 15 h 10 min
    Night 1  22:10  Nunnery  shuts Upper
    Night 1  22:10  Dolma    opens Peas   282,000 L in 7 h 50 min
    Night 1  22:40  Nunnery  shuts Herbs  9,000 L drained in 30 min
    Day 2    06:00  Dolma    shuts Peas

    Plot   Holder   Shares      Needs   Receives  Per share
    Peas   Dolma         1             282,000 L  282,000 L
    Herbs  Nunnery       1  300,000 L  282,000 L  282,000 L

    Time              Minutes
    Watering            1,380
    Filling the pond        0
    Filling ditches        60
    Idle                    0
    Whole cycle         1,440

    Night duty, to add to the village file when this cycle is over:
    worked Dolma: 470 min
    worked Nunnery: 130 min

    """
  with_tool(() => {
    expect run_command("village") == CommandResult { stdout: expected }
    expect run_command("", input: short_of_water) == CommandResult { stdout: expected }
  })
}

test "a rota with water to spare" with scenarios {
  input = steady_day + """
    field Peas: holder Dolma, from channel, share 2, need 60000 L
    pond Zing: holder Nunnery, from channel, share 1, room 540000 L
    """
  expected = """
    Cycle 1: 1 day from 06:00. Every plot gets what it needs.

    When            Who      Gate        Water
    Day 1    06:00  Dolma    opens Peas  60,000 L in 1 h 40 min
    Day 1    07:40  Dolma    shuts Peas
    Day 1    07:40  Nunnery  opens Zing  540,000 L in 15 h
    Night 1  22:40  Dolma    shuts Zing
    Night 1  22:40                       idle for 7 h 20 min

    Plot  Holder   Shares      Needs   Receives  Per share
    Peas  Dolma         2   60,000 L   60,000 L   30,000 L
    Zing  Nunnery       1  540,000 L  540,000 L  540,000 L

    Time              Minutes
    Watering              100
    Filling the pond      900
    Filling ditches         0
    Idle                  440
    Whole cycle         1,440

    Night duty, to add to the village file when this cycle is over:
    worked Dolma: 60 min

    """
  with_tool(() => {
    expect run_command("", input: input) == CommandResult { stdout: expected }

    // A smaller pond is full before dusk.
    expect run_command("", input: input.replace("540000 L", "54000 L")).stdout
      .ends_with("\nNobody waters at night.\n")
  })
}

test "copying the night duty into the file gives the next cycle" with scenarios {
  with_tool(() => {
    first = run_command("village").stdout
    worked = first.lines().filter(line => line.starts_with("worked")).join("\n")
    second = run_command("", input: short_of_water + worked).stdout
    expect second != first
    expect run_command("village --cycles 2").stdout
      == first + "\n" + second.replace("Cycle 1", "Cycle 2")
  })
}

test "moving the gates as printed, cycle after cycle, brings what's printed" (drawn: Sketch)
    with scenarios {
  set_time_limit(480s)
  sketch = each(drawn, drawn.with_useful_ponds()).with_finite_ponds()
  place = sketch.village()
  var is_refused = place.holdings.is_empty()
  _ = meltwater.plan(place) catch meltwater.Unreachable(_) { is_refused = true }
  with_tool(() => {
    ran = run_command("--cycles 3", input: sketch.file_text())
    expect ran.exit_code == if is_refused { 1 } else { 0 }
    if not is_refused { printout.expect_it_comes_true(place, ran.stdout, cycles: 3) }
  })
}

const example_output: [u8] = embed "../../examples/three_cycles.txt"

test "the example's first three cycles are those in examples/three_cycles.txt" with scenarios {
  with_tool(() => {
    output = run_command("--cycles 3", input: example).stdout
    expect output.bytes == example_output and not output.contains("stored")
  })
}

// Within these cycles, the nunnery falls behind with its nights and is called out at dusk.
test "the example village's season comes true as printed" with scenarios {
  with_tool(() => {
    output = run_command("--cycles 12", input: example).stdout
    expect output.contains("Night 1  20:00  Nunnery  opens")
    printout.expect_it_comes_true(meltwater.parse(example), output, cycles: 12)
  })
}

test "the example village's season comes true with an outlet on its pond" with scenarios {
  with_tool(() => {
    output = run_command("--cycles 12", input: example_with_outlet).stdout
    expect output.count("opens Zing outlet") >= 11
    printout.expect_it_comes_true(meltwater.parse(example_with_outlet), output, cycles: 12)
  })
}

// Each ditch drains for as long as it fills, so a gate is shut in the very minute that the next
// cycle opens it again.
test "a cycle's last ditches drain while the next cycle fills them" with scenarios {
  input = steady_day + """
    ditch Upper: from channel, fill 30 min, drain 30 min, seepage 10%
    ditch Spur: from Upper, fill 20 min, drain 20 min, seepage 5%
    field Peas: holder Dolma, from Spur, share 1
    """
  with_tool(() => {
    output = run_command("--cycles 3", input: input).stdout
    expect output.contains("Day 2  06:50  Dolma  shuts Peas")
    printout.expect_it_comes_true(meltwater.parse(input), output, cycles: 3)
  })
}

test "each way of failing has its message and exit code" with scenarios {
  with_tool(() => {
    expect run_command("", input: short_of_water + "oats") == refusal(1, "line 7: expected a colon")
    expect run_command("", input: short_of_water.replace("60 min", "1440 min"))
      == refusal(1, "the water doesn't run long enough to reach Herbs as well as the rest")
    expect run_command("x") == refusal(2, `"x": no such file or folder`)
    write_file("binary", [u8(0xff)])
    expect run_command("binary") == refusal(2, "the village file isn't UTF-8 text")
    expect run_command("village --cycles 0").exit_code == 2

    process = start_command("village")
    process.close_output()
    expect process.wait_for_exit(1m) == 3
  })
}

const afternoon_water = """
  night: 20:00 to 06:00
  flow: 0 0 0 0 0 0 0 0 0 0 0 10 10 10 10 10 10 10 10 10 10 0 0 0

  """

// The fields are done by 16:00, and the pond is full at 02:00.
const pond_until_two = steady_day + """
  field Barley: holder Dolma, from channel, share 2, need 180000 L
  field Peas: holder Tashi, from channel, share 1, need 180000 L
  pond Zing: holder Nunnery, from channel, share 1, room 360000 L

  """

test "the pond's nights go round the households, by their shares" with scenarios {
  var expected = List<Text>()
  for name in ["Dolma", "Tashi", "Dolma", "Dolma", "Tashi", "Dolma"] {
    expected += ["Night 1 02:00 {name} shuts Zing", "worked {name}: 60 min"]
  }

  with_tool(() => {
    expect nights_of(pond_until_two, cycles: 6) == expected
    output = run_command("--cycles 6", input: pond_until_two).stdout
    expect output.count("16:00  Nunnery  opens Zing") == 6
    expect not output.contains("Nobody waters at night.")
  })
}

test "a pond night falls to the fewest minutes for each share" with scenarios {
  with_tool(() => {
    expect nights_of(pond_until_two + "worked Dolma: 100 min\nworked Tashi: 60 min")
      == ["Night 1 02:00 Dolma shuts Zing", "worked Dolma: 60 min"]
  })
}

test "with no field or garden, the pond's holder has its night" with scenarios {
  with_tool(() => {
    expect nights_of(steady_day + "pond Zing: holder Nunnery, from channel, share 1, room 720000 L")
      == ["Night 1 02:00 Nunnery shuts Zing", "worked Nunnery: 60 min"]
  })
}

test "one household makes all of a night's moves for the pond, for an hour's credit"
    with scenarios {
  input = afternoon_water + """
    cycle: 1 day
    ditch Long: from channel, fill 120 min, drain 0 min, seepage 0%
    ditch Spur: from Long, fill 120 min, drain 0 min, seepage 0%
    field Barley: holder Dolma, from Spur, share 1
    field Peas: holder Tashi, from channel, share 2
    field Oats: holder Padma, from channel, share 3
    pond Zing: holder Nunnery, from Spur, share 1, room 600000 L
    """
  with_tool(() => {
    expect nights_of(input) == [
      "Night 1 20:06 Dolma shuts Barley",
      "Night 1 20:06 Tashi opens Zing",
      "Night 1 20:57 Tashi shuts Long",
      "Night 1 20:57 Tashi shuts Spur",
      "Night 1 20:57 Tashi shuts Zing",
      "worked Dolma: 6 min",
      "worked Tashi: 60 min",
    ]
  })
}

test "a cycle's earlier pond nights count toward its later ones" with scenarios {
  input = afternoon_water + """
    cycle: 2 days
    ditch Long: from channel, fill 90 min, drain 0 min, seepage 0%
    ditch Spur: from channel, fill 120 min, drain 0 min, seepage 0%
    field Barley: holder Dolma, from Spur, share 2
    field Peas: holder Tashi, from Long, share 2
    pond Zing: holder Nunnery, from channel, share 1, room 600000 L
    """
  with_tool(() => {
    expect nights_of(input) == [
      "Night 1 21:00 Dolma shuts Zing",
      "Night 2 21:00 Tashi shuts Zing",
      "worked Dolma: 60 min",
      "worked Tashi: 60 min",
    ]
  })
}

// Another order would make a share worth 244,014 L.
test "in the example, shutting a ditch a minute before dawn is a pond night" with scenarios {
  with_tool(() => {
    expect run_command("", input: example).stdout.contains("One share is worth 242,668 L.")
    expect nights_of(example).last_items(5) == [
      "Night 4 05:59 Nunnery shuts Upper",
      "worked Dolma: 510 min",
      "worked Nunnery: 150 min",
      "worked Tashi: 600 min",
      "worked Stanzin: 600 min",
    ]
  })
}

const fields_and_outlet = steady_day + """
  field Barley: holder Dolma, from channel, share 1
  field Peas: holder Tashi, from channel, share 1
  pond Zing: holder Nunnery, from channel, share 1, room 600000 L, outlet 10 L/s

  """

test "a mistake about an outlet names its line" with scenarios {
  namesake = "field Zing outlet: holder Tashi, from channel, share 1\n"
  with_tool(() => {
    for (input, line) in [
      (fields_and_outlet + "stored Zing: 600001 L", 7),
      (fields_and_outlet + "stored Barley: 0 L", 7),
      (fields_and_outlet.replace("pond Zing", "stored Zing: 0 L\npond Zing"), 6),
      (fields_and_outlet.replace(", outlet 10 L/s", "") + "stored Zing: 0 L", 7),
      (fields_and_outlet.replace("outlet 10", "outlet 0"), 6),
      (fields_and_outlet.replace("Tashi,", "Tashi, outlet 10 L/s,"), 5),
      (fields_and_outlet.replace("pond Zing", namesake + "pond Zing"), 7),
      (fields_and_outlet + namesake, 7),
    ] {
      ran = run_command("", input: input)
      expect ran.exit_code == 1 and ran.stdout == ""
      expect ran.stderr.starts_with("meltwater: line {line}: ")
    }
  })
}

test "less than a minute's outflow stays in the pond, and counts toward its share" with scenarios {
  with_tool(() => {
    lines = lines_of(fields_and_outlet + "stored Zing: 216000 L\nstored Zing: 599 L")
    expect lines[0].ends_with("One share is worth 288,000 L.")
    expect not lines.any(line => line.contains("outlet"))
    expect lines.last() == "stored Zing: 288599 L"
  })
}

test "a pond fills up once, and stays full while the crops don't need it" with scenarios {
  input = steady_day + """
    field Barley: holder Dolma, from channel, share 1, need 180000 L
    field Peas: holder Tashi, from channel, share 1, need 180000 L
    pond Zing: holder Nunnery, from channel, share 1, room 100000 L, outlet 10 L/s
    """
  crops: List<Text> = [
    "Day 1 06:00 Dolma opens Barley 180,000 L in 5 h",
    "Day 1 11:00 Dolma shuts Barley",
    "Day 1 11:00 Tashi opens Peas 180,000 L in 5 h",
    "Day 1 16:00 Tashi shuts Peas",
  ]
  pond: List<Text> = [
    "Day 1 16:00 Nunnery opens Zing 100,200 L in 2 h 47 min",
    "Day 1 18:47 Nunnery shuts Zing",
    "Day 1 18:47 idle for 11 h 13 min",
  ]
  with_tool(() => {
    lines = lines_of(input, cycles: 2)
    expect moves_in(lines) == crops + pond + crops + ["Day 1 16:00 idle for 14 h"]
    expect lines.filter(line => line.starts_with("Zing") or line.starts_with("stored")) == [
      "Zing 0 L 100,200 L 0 L 200 L 100,000 L",
      "stored Zing: 100000 L",
      "Zing 100,000 L 0 L 0 L 0 L 100,000 L",
      "stored Zing: 100000 L",
    ]
  })
}

test "the night's water is let out to the crops in the morning" with scenarios {
  input = fields_and_outlet + "stored Zing: 216000 L\n"
  expected = """
    Cycle 1: 1 day from 06:00. One share is worth 360,000 L.

    When            Who      Gate               Water
    Day 1    06:00  Dolma    opens Barley       360,000 L in 5 h
    Day 1    06:00  Dolma    opens Zing outlet  216,000 L in 6 h
    Day 1    11:00  Dolma    shuts Barley
    Day 1    11:00  Tashi    opens Peas         360,000 L in 9 h
    Day 1    12:00  Tashi    shuts Zing outlet
    Night 1  20:00  Tashi    shuts Peas
    Night 1  20:00  Dolma    opens Zing         360,000 L in 10 h
    Day 2    06:00  Nunnery  shuts Zing

    Plot    Holder  Shares  Needs   Receives  Per share
    Barley  Dolma        1         360,000 L  360,000 L
    Peas    Tashi        1         360,000 L  360,000 L

    Pond  Begins with   Takes in   Lets out  Spills  Ends with
    Zing    216,000 L  360,000 L  216,000 L     0 L  360,000 L

    Time              Minutes
    Watering              840
    Filling the pond      600
    Filling ditches         0
    Idle                    0
    Whole cycle         1,440

    Night duty and pond water, to add to the village file when this cycle is over:
    worked Dolma: 60 min
    stored Zing: 360000 L

    """
  with_tool(() => {
    expect lines_of(fields_and_outlet.replace(", outlet 10 L/s", ""))[0]
      .ends_with("worth 288,000 L.")
    expect run_command("", input: input) == CommandResult { stdout: expected }

    second = run_command("", input: input + "worked Dolma: 60 min\nstored Zing: 360000 L").stdout
    expect run_command("--cycles 2", input: input).stdout
      == expected + "\n" + second.replace("Cycle 1", "Cycle 2")
    lines = lines_of(input, cycles: 2)
    expect lines.has("Cycle 2: 1 day from 06:00. One share is worth 408,000 L.")
    expect lines.has("Zing 360,000 L 408,000 L 360,000 L 0 L 408,000 L")
  })
}

test "a pond that still holds its share after letting out has no turn" with scenarios {
  with_tool(() => {
    lines = lines_of(fields_and_outlet.replace("10 L/s", "1 L/s") + "stored Zing: 600000 L")
    expect lines[0].ends_with("One share is worth 475,200 L.")
    expect moves_in(lines) == [
      "Day 1 06:00 Dolma opens Barley 475,200 L in 12 h",
      "Day 1 06:00 Dolma opens Zing outlet 86,400 L in 24 h",
      "Day 1 18:00 Dolma shuts Barley",
      "Day 1 18:00 Tashi opens Peas 475,200 L in 12 h",
      "Day 2 06:00 Tashi shuts Zing outlet",
      "Day 2 06:00 Tashi shuts Peas",
    ]
    expect lines.has("Zing 600,000 L 0 L 86,400 L 0 L 513,600 L")
    expect lines.filter(line => line.starts_with("worked")) == ["worked Tashi: 600 min"]
  })
}

test "an outlet serves only the crops below it, and those above gain as much" with scenarios {
  input = steady_day + """
    ditch Upper: from channel, fill 50 min, drain 0 min, seepage 50%
    ditch Spur: from Upper, fill 30 min, drain 0 min, seepage 20%
    field Barley: holder Dolma, from channel, share 1
    field Peas: holder Tashi, from Spur, share 1
    pond Zing: holder Nunnery, from Upper, share 1, room 600000 L, outlet 5 L/s
    stored Zing: 120000 L
    """
  with_tool(() => {
    lines = lines_of(input)
    expect lines[0].ends_with("One share is worth 192,000 L.")
    expect moves_in(lines) == [
      "Day 1 06:00 Dolma opens Barley 192,000 L in 5 h 20 min",
      "Day 1 11:20 Dolma shuts Barley",
      "Day 1 11:20 Tashi opens Upper ditch fills for 50 min",
      "Day 1 12:10 Tashi opens Spur ditch fills for 30 min",
      "Day 1 12:40 Tashi opens Peas 192,000 L in 6 h 40 min",
      "Day 1 12:40 Tashi opens Zing outlet 120,000 L in 6 h 40 min",
      "Day 1 19:20 Tashi shuts Zing outlet",
      "Day 1 19:20 Tashi shuts Spur",
      "Day 1 19:20 Tashi shuts Peas",
      "Day 1 19:20 Nunnery opens Zing 192,000 L in 10 h 40 min",
      "Day 2 06:00 Nunnery shuts Upper",
      "Day 2 06:00 Nunnery shuts Zing",
    ]
    expect lines.last_items(3) == [
      "Nobody waters at night.",
      "To add to the village file when this cycle is over:",
      "stored Zing: 192000 L",
    ]
  })
}

test "a night's water is let out in the same cycle, and spares the crops their nights"
    with scenarios {
  input = steady_day.replace("1 day", "2 days") + """
    field Barley: holder Dolma, from channel, share 10, need 1368000 L
    pond Zing: holder Nunnery, from channel, share 1, room 360000 L, outlet 10 L/s
    """
  with_tool(() => {
    lines = lines_of(input)
    expect moves_in(lines).filter(line => line.contains("opens") or line.contains("outlet")) == [
      "Day 1 06:00 Dolma opens Barley 504,000 L in 14 h",
      "Night 1 20:00 Dolma opens Zing 360,000 L in 10 h",
      "Day 2 06:00 Dolma opens Barley 864,000 L in 14 h",
      "Day 2 06:00 Dolma opens Zing outlet 360,000 L in 10 h",
      "Day 2 16:00 Dolma shuts Zing outlet",
      "Night 2 20:00 Dolma opens Zing 360,000 L in 10 h",
    ]
    expect lines.has("Zing 0 L 720,000 L 360,000 L 0 L 360,000 L")
    expect lines.filter(line => line.starts_with("worked")) == ["worked Dolma: 120 min"]
    expect lines_of(input.replace(", outlet 10 L/s", "")).last() == "worked Dolma: 660 min"
  })
}

// The filling and the three turns take just the 14 hours of daylight.
const done_by_dusk = steady_day + """
  ditch Yura: from channel, fill 60 min, drain 0 min, seepage 0%
  field Barley: holder Dolma, from Yura, share 1, need 144000 L
  field Peas: holder Tashi, from Yura, share 1, need 144000 L
  field Oats: holder Stanzin, from channel, share 1, need 180000 L
  worked Dolma: 1000 min

  """

test "a `worked` line sends nobody out when the days are enough" with scenarios {
  behind_barley = done_by_dusk + "first: Barley\nworked Stanzin: 1000 min\n"
  openings: List<Text> = [
    "Day 1 06:00 Dolma opens Yura ditch fills for 1 h",
    "Day 1 07:00 Dolma opens Barley 144,000 L in 4 h",
    "Day 1 11:00 Tashi opens Peas 144,000 L in 4 h",
    "Day 1 15:00 Stanzin opens Oats 180,000 L in 5 h",
    "Night 1 20:00 idle for 10 h",
  ]
  with_tool(() => {
    for input in [done_by_dusk, behind_barley] {
      lines = lines_of(input, cycles: 3)
      expect lines.count(line => line.ends_with("Every plot gets what it needs.")) == 3
      expect lines.count(line => line == "Nobody waters at night.") == 3
    }

    expect openings_in(lines_of(behind_barley, cycles: 3)) == openings + openings + openings
  })
}

test "a `worked` line sends nobody out when the days are enough only with an outlet"
    with scenarios {
  input = """
    cycle: 2 days
    night: 20:00 to 06:00
    flow: 9 8 7 6 0 0 0 0 0 7 9 12 15 18 21 23 24 23 21 18 15 13 11 10
    ditch Upper: from channel, fill 45 min, drain 45 min, seepage 5%
    ditch Lower: from channel, fill 45 min, drain 22 min, seepage 10%
    ditch Spur: from Upper, fill 20 min, drain 0 min, seepage 20%
    field Barley: holder Dolma, from Upper, share 3, need 410000 L
    field Mustard: holder Dolma, from Spur, share 2, need 399000 L
    field Peas: holder Tashi, from Lower, share 3, need 132000 L
    field Oats: holder Stanzin, from Upper, share 3, need 355000 L
    pond Zing: holder Dolma, from channel, share 2, room 675000 L, outlet 10 L/s
    worked Dolma: 3000 min
    """
  timetable = meltwater.plan(meltwater.parse(input)).timetable
  for plot, need in [410_000, 399_000, 132_000, 355_000] {
    expect timetable.received_by(plot) >= need * 1000
  }

  with_tool(() => {
    lines = lines_of(input)
    expect openings_in(lines)
      .filter(line => line.starts_with("Night"))
      .all(line => line.contains("opens Zing") or line.contains("idle"))
    expect lines.filter(line => line.starts_with("worked"))
      == ["worked Tashi: 60 min", "worked Stanzin: 60 min"]
  })
}

test "the nights are shared when one plot can be called out, though two cost too much"
    with scenarios {
  head = """
    cycle: 1 day
    night: 20:00 to 06:00
    flow: 0 0 0 0 0 0 0 0 6 7 9 12 15 18 21 23 24 23 21 18 15 13 0 0
    ditch Yura: from channel, fill 90 min, drain 0 min, seepage 0%
    field Barley: holder Stanzin, from Yura, share 5

    """
  oats = "field Oats: holder Stanzin, from channel, share 3\n"
  mustard = "field Mustard: holder Dolma, from channel, share 4\n"
  with_tool(() => {
    for input in [head + oats + mustard, head + mustard + oats] {
      lines = lines_of(input, cycles: 60)
      expect lines.count(line => line.starts_with("worked Stanzin")) >= 30
      expect lines.count(line => line.starts_with("worked Dolma")) >= 10
      worths = worths_in(lines)
      expect worths.size == 60 and worths.all(worth => worth >= 58_071)
    }
  })
}

test "an outlet is left shut if using it would take water from the crops" with scenarios {
  input = """
    cycle: 1 day
    night: 20:00 to 06:00
    flow: 10 10 10 10 10 10 10 10 0 0 0 0 10 10 10 10 10 10 10 10 10 10 10 10
    ditch Yura: from channel, fill 180 min, drain 0 min, seepage 20%
    ditch Spur: from Yura, fill 90 min, drain 0 min, seepage 40%
    field Barley: holder Dolma, from Spur, share 2
    field Peas: holder Tashi, from Yura, share 1
    pond Zing: holder Dolma, from channel, share 1, room 600000 L, outlet 10 L/s
    pond Tail: holder Dolma, from Spur, share 1, room 600000 L
    """
  planned = meltwater.plan(meltwater.parse(input))
  expect planned.level >= 64_800_000
  for (plot, liters) in [(0, 129_600), (1, 64_800), (3, 64_800)] {
    expect planned.timetable.received_by(plot) >= liters * 1000
  }

  expect planned.pond_accounts[0].ends_with() >= 64_800_000
  with_tool(() => {
    lines = lines_of(input)
    expect not lines.any(line => line.contains("outlet"))
    expect worths_in(lines) == [64_800]
    expect worked_in(lines) == ["worked Dolma: 375 min", "worked Tashi: 60 min"]
  })
}

test "the outlets are left shut if the crops then have their needs in fewer nights" with scenarios {
  input = steady_day.replace("1 day", "7 days") + """
    ditch Yura: from channel, fill 60 min, drain 0 min, seepage 0%
    field Barley: holder Dolma, from Yura, share 3, need 4400000 L
    pond Zing: holder Nunnery, from Yura, share 1, room 2000000 L, outlet 10 L/s
    pond Tso: holder Nunnery, from channel, share 1, room 100000 L, outlet 10 L/s
    """
  planned = meltwater.plan(meltwater.parse(input))
  expect planned.timetable.received_by(0) >= 4_400_000_000
  for slot in planned.timetable.slots {
    if slot.use is :watering(turn) and turn.plot == 0 and slot.start < 4 * 1440 {
      expect slot.end <= slot.start / 1440 * 1440 + 840
    }
  }

  expect planned.pond_accounts[0].ends_with() >= 1_466_666_000
  expect planned.pond_accounts[1].ends_with() == 100_000_000
  with_tool(() => {
    lines = lines_of(input)
    expect worths_in(lines) == [1_475_400] and worked_in(lines) == ["worked Dolma: 1814 min"]
  })
}

test "the example's season has these worths, and this much night duty" with scenarios {
  with_tool(() => {
    lines = lines_of(example, cycles: 12)
    expect worths_in(lines) == [
      242_668, 244_014, 242_668, 242_668, 242_503, 242_618,
      244_014, 241_243, 244_014, 241_243, 242_618, 244_014,
    ]
    expect minutes_in(lines).sum() == 22_080
  })
}

// Left shut, the outlet would bring the crops 900 L more for each share, and cost them the night.
const full_pond = """
  cycle: 1 day
  night: 20:00 to 06:00
  flow: 9 8 7 6 6 5 5 5 6 7 9 12 15 18 21 23 24 23 21 18 15 13 11 10
  field Barley: holder Dolma, from channel, share 1
  field Peas: holder Tashi, from channel, share 1
  pond Zing: holder Nunnery, from channel, share 1, room 360000 L, outlet 10 L/s
  stored Zing: 360000 L
  """

test "an outlet isn't left shut for a few liters at the price of the night" with scenarios {
  with_tool(() => {
    lines = lines_of(full_pond, cycles: 6)
    expect worths_in(lines) == List.filled(6, 533_520)
    openings = lines.filter(line => line.contains("opens Zing outlet 360,000 L"))
    expect openings.size == 6 and openings.all(line => line.starts_with("Day 1 06:00"))
    expect lines.count(line => line.starts_with("Day 1 19:26") and line.contains("opens Zing")) == 6
    expect lines.count(line => line == "stored Zing: 360000 L") == 6

    by_turns: List<Text> = ["worked Dolma: 60 min", "worked Tashi: 60 min"]
    expect worked_in(lines) == by_turns + by_turns + by_turns
  })
}

test "an outlet that saves 61 minutes of the night is used" with scenarios {
  with_tool(() => {
    lines = lines_of(full_pond.replace("360000 L", "18000 L"))
    expect lines.any(line => line.contains("opens Zing outlet"))
    expect worths_in(lines) == [534_240] and lines.has("worked Tashi: 538 min")
  })
}

test "an outlet that would save only 57 minutes of the night stays shut" with scenarios {
  with_tool(() => {
    lines = lines_of(full_pond.replace("360000 L", "17400 L"))
    expect not lines.any(line => line.contains("outlet"))
    expect worths_in(lines) == [534_420] and worked_in(lines) == ["worked Tashi: 599 min"]
  })
}

// Using the outlet costs water, and the longer Spur takes to fill, the more it costs.
const costly_outlet = """
  cycle: 1 day
  night: 20:00 to 06:00
  flow: 10 10 10 10 10 10 10 10 0 0 0 0 10 10 10 10 10 10 10 10 10 10 10 10
  ditch Yura: from channel, fill 120 min, drain 0 min, seepage 20%
  ditch Spur: from Yura, fill 10 min, drain 0 min, seepage 40%
  field Barley: holder Dolma, from Spur, share 2
  field Peas: holder Tashi, from Yura, share 1
  pond Zing: holder Dolma, from channel, share 1, room 600000 L, outlet 10 L/s
  pond Tail: holder Dolma, from Spur, share 1, room 600000 L
  """

test "an outlet that costs 8% of the water and saves hours of the night is used" with scenarios {
  with_tool(() => {
    lines = lines_of(costly_outlet)
    expect lines.any(line => line.contains("opens Zing outlet"))
    expect worths_in(lines) == [66_240]
    expect worked_in(lines) == ["worked Dolma: 128 min", "worked Tashi: 60 min"]
  })
}

test "an outlet that would cost 12% of the water stays shut, whatever it saves" with scenarios {
  with_tool(() => {
    lines = lines_of(costly_outlet.replace("fill 10 min", "fill 30 min"))
    expect not lines.any(line => line.contains("outlet"))
    expect worths_in(lines) == [72_000]
  })
}

test "the example's outlet isn't left shut for 27 L a share" with scenarios {
  with_tool(() => {
    (two, three) =
      (lines_of(example_with_outlet, cycles: 2), lines_of(example_with_outlet, cycles: 3))
    expect worths_in(two) == [242_668, 275_598]
    expect minutes_in(two) == [510, 150, 600, 600, 561, 271, 428, 600]

    third = three[two.size..]
    expect third.any(line => line.contains("opens Zing outlet"))
    expect worths_in(third) == [286_512] and minutes_in(third).sum() == 1800
  })
}

test "a pond that the water can't reach limits a share to what it holds" with scenarios {
  empty = """
    cycle: 1 day
    night: 20:00 to 06:00
    flow: 0 0 0 0 0 0 0 0 10 10 10 10 0 0 0 0 0 0 0 0 0 0 0 0
    ditch Yura: from channel, fill 240 min, drain 0 min, seepage 0%
    field Barley: holder Dolma, from channel, share 1
    pond Zing: holder Nunnery, from Yura, share 1, room 600000 L, outlet 10 L/s

    """
  with_tool(() => {
    lines = lines_of(empty + "stored Zing: 6000 L")
    expect worths_in(lines) == [6000] and lines.last() == "stored Zing: 6000 L"
    expect moves_in(lines).filter(line => line.contains("Barley"))
      == ["Day 1 08:00 Dolma opens Barley 6,000 L in 10 min", "Day 1 08:10 Dolma shuts Barley"]
    expect run_command("", input: empty)
      == refusal(1, "the water doesn't run long enough to reach Zing as well as the rest")
  })
}

test "shutting a crop's gate after its drainage isn't night work" with scenarios {
  input = steady_day + """
    ditch Yura: from channel, fill 240 min, drain 240 min, seepage 0%
    field Barley: holder Dolma, from Yura, share 1, need 500000 L
    """
  with_tool(() => {
    lines = lines_of(input)
    expect moves_in(lines).filter(line => line.contains("shuts")) == [
      "Day 1 19:54 Dolma shuts Yura",
      "Night 1 23:54 Dolma shuts Barley 144,000 L drained in 4 h",
    ]
    expect lines.has("Barley Dolma 1 500,000 L 500,400 L 500,400 L")
    expect lines.last() == "Nobody waters at night." and worked_in(lines) == []
  })
}

test "the tenth that sharing the nights may cost is of the crops together, and not of each"
    with scenarios {
  input = """
    cycle: 1 day
    night: 20:00 to 06:00
    flow: 10 10 0 0 0 0 0 0 0 0 10 10 10 10 10 10 10 10 10 10 10 10 10 10
    ditch Yura: from channel, fill 45 min, drain 0 min, seepage 5%
    field Barley: holder Dolma, from Yura, share 1
    field Peas: holder Tashi, from channel, share 4, need 184000 L
    field Oats: holder Stanzin, from Yura, share 2, need 86000 L
    field Mustard: holder Stanzin, from channel, share 4, need 198000 L
    """
  with_tool(() => {
    (two, three) = (lines_of(input, cycles: 2), lines_of(input, cycles: 3))
    expect worths_in(three) == [72_390, 72_390, 48_900]
    expect not two.any(line => line.starts_with("worked Dolma"))

    third = three[two.size..]
    expect third.has("Barley Dolma 1 49,020 L 49,020 L") and third.has("worked Dolma: 131 min")
    expect third.has("Peas Tashi 4 184,000 L 184,200 L 46,050 L")
    expect third.has("Oats Stanzin 2 86,000 L 86,070 L 43,035 L")
  })
}

test "an outlet that costs water, and would save exactly 60 minutes, stays shut" with scenarios {
  input = full_pond.replace("360000 L", "18000 L").replace("6 6 5 5 5", "6 6 5 4 5")
  with_tool(() => {
    lines = lines_of(input)
    expect not lines.any(line => line.contains("outlet"))
    expect worths_in(lines) == [532_200] and worked_in(lines) == ["worked Tashi: 596 min"]
  })
}
