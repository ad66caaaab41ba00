// Ponds with outlets: what they take in, whom they let it out to, and what they keep.
import server/scenarios { CommandResult, run_command }
import ./main { with_tool }
import ./running { lines_of, moves_in, refusal, steady_day, worths_in }

const fields_and_outlet = steady_day + """
  field Barley: holder Dolma, from channel, share 1
  field Peas: holder Tashi, from channel, share 1
  pond Zing: holder Nunnery, from channel, share 1, room 600000 L, outlet 10 L/s

  """

test "the night's water is let out to the crops in the morning" with scenarios {
  input = fields_and_outlet + "stored Zing: 216000 L\n"
  expected = """
    Cycle 1: 1 day from 06:00. One share is worth 360,000 L.

    When            Who      Gate               Water
    Day 1    06:00  Dolma    opens Barley       360,000 L in 5 h
    Day 1    06:00  Dolma    opens Zing outlet  216,000 L in 6 h
    Day 1    11:00  Dolma    shuts Barley
    Day 1    11:00  Tashi    opens Peas         360,000 L in 9 h
    Day 1    12:00  Tashi    shuts Zing outlet
    Night 1  20:00  Tashi    shuts Peas
    Night 1  20:00  Dolma    opens Zing         360,000 L in 10 h
    Day 2    06:00  Nunnery  shuts Zing

    Plot    Holder  Shares  Needs   Receives  Per share
    Barley  Dolma        1         360,000 L  360,000 L
    Peas    Tashi        1         360,000 L  360,000 L

    Pond  Begins with   Takes in   Lets out  Spills  Ends with
    Zing    216,000 L  360,000 L  216,000 L     0 L  360,000 L

    Time              Minutes
    Watering              840
    Filling the pond      600
    Filling ditches         0
    Idle                    0
    Whole cycle         1,440

    Night duty and pond water, to add to the village file when this cycle is over:
    worked Dolma: 60 min
    stored Zing: 360000 L

    """
  with_tool(() => {
    expect lines_of(fields_and_outlet.replace(", outlet 10 L/s", ""))[0]
      .ends_with("worth 288,000 L.")
    expect run_command("", input: input) == CommandResult { stdout: expected }

    second = run_command("", input: input + "worked Dolma: 60 min\nstored Zing: 360000 L").stdout
    expect run_command("--cycles 2", input: input).stdout
      == expected + "\n" + second.replace("Cycle 1", "Cycle 2")
    lines = lines_of(input, cycles: 2)
    expect lines.has("Cycle 2: 1 day from 06:00. One share is worth 408,000 L.")
    expect lines.has("Zing 360,000 L 408,000 L 360,000 L 0 L 408,000 L")
  })
}

test "a night's water is let out in the same cycle, and spares the crops their nights"
    with scenarios {
  input = steady_day.replace("1 day", "2 days") + """
    field Barley: holder Dolma, from channel, share 10, need 1368000 L
    pond Zing: holder Nunnery, from channel, share 1, room 360000 L, outlet 10 L/s
    """
  with_tool(() => {
    lines = lines_of(input)
    expect moves_in(lines).filter(line => line.contains("opens") or line.contains("outlet")) == [
      "Day 1 06:00 Dolma opens Barley 504,000 L in 14 h",
      "Night 1 20:00 Dolma opens Zing 360,000 L in 10 h",
      "Day 2 06:00 Dolma opens Barley 864,000 L in 14 h",
      "Day 2 06:00 Dolma opens Zing outlet 360,000 L in 10 h",
      "Day 2 16:00 Dolma shuts Zing outlet",
      "Night 2 20:00 Dolma opens Zing 360,000 L in 10 h",
    ]
    expect lines.has("Zing 0 L 720,000 L 360,000 L 0 L 360,000 L")
    expect lines.filter(line => line.starts_with("worked")) == ["worked Dolma: 120 min"]
    expect lines_of(input.replace(", outlet 10 L/s", "")).last() == "worked Dolma: 660 min"
  })
}

test "an outlet serves only the crops below it, and those above gain as much" with scenarios {
  input = steady_day + """
    ditch Upper: from channel, fill 50 min, drain 0 min, seepage 50%
    ditch Spur: from Upper, fill 30 min, drain 0 min, seepage 20%
    field Barley: holder Dolma, from channel, share 1
    field Peas: holder Tashi, from Spur, share 1
    pond Zing: holder Nunnery, from Upper, share 1, room 600000 L, outlet 5 L/s
    stored Zing: 120000 L
    """
  with_tool(() => {
    lines = lines_of(input)
    expect lines[0].ends_with("One share is worth 192,000 L.")
    expect moves_in(lines) == [
      "Day 1 06:00 Dolma opens Barley 192,000 L in 5 h 20 min",
      "Day 1 11:20 Dolma shuts Barley",
      "Day 1 11:20 Tashi opens Upper ditch fills for 50 min",
      "Day 1 12:10 Tashi opens Spur ditch fills for 30 min",
      "Day 1 12:40 Tashi opens Peas 192,000 L in 6 h 40 min",
      "Day 1 12:40 Tashi opens Zing outlet 120,000 L in 6 h 40 min",
      "Day 1 19:20 Tashi shuts Zing outlet",
      "Day 1 19:20 Tashi shuts Spur",
      "Day 1 19:20 Tashi shuts Peas",
      "Day 1 19:20 Nunnery opens Zing 192,000 L in 10 h 40 min",
      "Day 2 06:00 Nunnery shuts Upper",
      "Day 2 06:00 Nunnery shuts Zing",
    ]
    expect lines.last_items(3) == [
      "Nobody waters at night.",
      "To add to the village file when this cycle is over:",
      "stored Zing: 192000 L",
    ]
  })
}

test "less than a minute's outflow stays in the pond, and counts toward its share" with scenarios {
  with_tool(() => {
    lines = lines_of(fields_and_outlet + "stored Zing: 216000 L\nstored Zing: 599 L")
    expect lines[0].ends_with("One share is worth 288,000 L.")
    expect not lines.any(line => line.contains("outlet"))
    expect lines.last() == "stored Zing: 288599 L"
  })
}

test "a pond that still holds its share after letting out has no turn" with scenarios {
  with_tool(() => {
    lines = lines_of(fields_and_outlet.replace("10 L/s", "1 L/s") + "stored Zing: 600000 L")
    expect lines[0].ends_with("One share is worth 475,200 L.")
    expect moves_in(lines) == [
      "Day 1 06:00 Dolma opens Barley 475,200 L in 12 h",
      "Day 1 06:00 Dolma opens Zing outlet 86,400 L in 24 h",
      "Day 1 18:00 Dolma shuts Barley",
      "Day 1 18:00 Tashi opens Peas 475,200 L in 12 h",
      "Day 2 06:00 Tashi shuts Zing outlet",
      "Day 2 06:00 Tashi shuts Peas",
    ]
    expect lines.has("Zing 600,000 L 0 L 86,400 L 0 L 513,600 L")
    expect lines.filter(line => line.starts_with("worked")) == ["worked Tashi: 600 min"]
  })
}

test "a pond fills up once, and stays full while the crops don't need it" with scenarios {
  input = steady_day + """
    field Barley: holder Dolma, from channel, share 1, need 180000 L
    field Peas: holder Tashi, from channel, share 1, need 180000 L
    pond Zing: holder Nunnery, from channel, share 1, room 100000 L, outlet 10 L/s
    """
  crops: List<Text> = [
    "Day 1 06:00 Dolma opens Barley 180,000 L in 5 h",
    "Day 1 11:00 Dolma shuts Barley",
    "Day 1 11:00 Tashi opens Peas 180,000 L in 5 h",
    "Day 1 16:00 Tashi shuts Peas",
  ]
  pond: List<Text> = [
    "Day 1 16:00 Nunnery opens Zing 100,200 L in 2 h 47 min",
    "Day 1 18:47 Nunnery shuts Zing",
    "Day 1 18:47 idle for 11 h 13 min",
  ]
  with_tool(() => {
    lines = lines_of(input, cycles: 2)
    expect moves_in(lines) == crops + pond + crops + ["Day 1 16:00 idle for 14 h"]
    expect lines.filter(line => line.starts_with("Zing") or line.starts_with("stored")) == [
      "Zing 0 L 100,200 L 0 L 200 L 100,000 L",
      "stored Zing: 100000 L",
      "Zing 100,000 L 0 L 0 L 0 L 100,000 L",
      "stored Zing: 100000 L",
    ]
  })
}

test "a pond that the water can't reach limits a share to what it holds" with scenarios {
  empty = """
    cycle: 1 day
    night: 20:00 to 06:00
    flow: 0 0 0 0 0 0 0 0 10 10 10 10 0 0 0 0 0 0 0 0 0 0 0 0
    ditch Yura: from channel, fill 240 min, drain 0 min, seepage 0%
    field Barley: holder Dolma, from channel, share 1
    pond Zing: holder Nunnery, from Yura, share 1, room 600000 L, outlet 10 L/s

    """
  with_tool(() => {
    lines = lines_of(empty + "stored Zing: 6000 L")
    expect worths_in(lines) == [6000] and lines.last() == "stored Zing: 6000 L"
    expect moves_in(lines).filter(line => line.contains("Barley"))
      == ["Day 1 08:00 Dolma opens Barley 6,000 L in 10 min", "Day 1 08:10 Dolma shuts Barley"]
    expect run_command("", input: empty)
      == refusal(1, "the water doesn't run long enough to reach Zing as well as the rest")
  })
}

test "a mistake about an outlet names its line" with scenarios {
  namesake = "field Zing outlet: holder Tashi, from channel, share 1\n"
  with_tool(() => {
    for (input, line) in [
      (fields_and_outlet + "stored Zing: 600001 L", 7),
      (fields_and_outlet + "stored Barley: 0 L", 7),
      (fields_and_outlet.replace("pond Zing", "stored Zing: 0 L\npond Zing"), 6),
      (fields_and_outlet.replace(", outlet 10 L/s", "") + "stored Zing: 0 L", 7),
      (fields_and_outlet.replace("outlet 10", "outlet 0"), 6),
      (fields_and_outlet.replace("Tashi,", "Tashi, outlet 10 L/s,"), 5),
      (fields_and_outlet.replace("pond Zing", namesake + "pond Zing"), 7),
      (fields_and_outlet + namesake, 7),
    ] {
      ran = run_command("", input: input)
      expect ran.exit_code == 1 and ran.stdout == ""
      expect ran.stderr.starts_with("meltwater: line {line}: ")
    }
  })
}
