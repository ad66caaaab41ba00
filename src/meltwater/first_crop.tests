// The first crop: when it has its water, what that costs, and when it keeps its place.
import meltwater
import server/scenarios { CommandResult, run_command }
import ./main { with_tool }
import ./running { example, lines_of, moves_in, openings_in, steady_day, worths_in }

const herbs_first = steady_day + """
  field Barley: holder Dolma, from channel, share 1, need 180000 L
  garden Herbs: holder Nunnery, from channel, share 1, need 72000 L
  first: Herbs

  """

const herbs_first_in_shortage =
  herbs_first.replace(", need 180000 L", "").replace(", need 72000 L", "")

const herbs_first_on_spur = herbs_first
  .replace("field", "ditch Spur: from channel, fill 30 min, drain 0 min, seepage 20%\nfield")
  .replace("Nunnery, from channel", "Nunnery, from Spur")

const herbs_first_with_outlet = herbs_first_in_shortage + """
  pond Zing: holder Nunnery, from channel, share 1, room 600000 L, outlet 10 L/s
  stored Zing: 216000 L

  """

const example_with_garden_first = example + "first: Nunnery garden\n"

test "the first crop has the first water in each cycle" with scenarios {
  moves: List<Text> = [
    "Day 1 06:00 Nunnery opens Herbs 72,000 L in 2 h",
    "Day 1 08:00 Nunnery shuts Herbs",
    "Day 1 08:00 Dolma opens Barley 180,000 L in 5 h",
    "Day 1 13:00 Dolma shuts Barley",
    "Day 1 13:00 idle for 17 h",
  ]
  with_tool(() => {
    lines = lines_of(herbs_first, cycles: 3)
    expect moves_in(lines) == moves + moves + moves
    expect lines.count(line => line == "Nobody waters at night.") == 3
    expect lines_of(herbs_first.replace("first: Herbs", "first: herbs"), cycles: 3) == lines

    unnamed = lines_of(herbs_first.replace("first: Herbs", ""))
    expect unnamed.has("Day 1 06:00 Dolma opens Barley 180,000 L in 5 h")
    expect unnamed.has("Day 1 11:00 Nunnery opens Herbs 72,000 L in 2 h")
  })
}

test "in a shortage, the first crop has the same for each share as the rest" with scenarios {
  with_tool(() => {
    lines = lines_of(herbs_first_in_shortage)
    expect lines[0].ends_with("One share is worth 432,000 L.")
    expect moves_in(lines) == [
      "Day 1 06:00 Nunnery opens Herbs 432,000 L in 12 h",
      "Day 1 18:00 Nunnery shuts Herbs",
      "Day 1 18:00 Dolma opens Barley 432,000 L in 12 h",
      "Day 2 06:00 Dolma shuts Barley",
    ]
    expect lines.filter(line => line.starts_with("worked")) == ["worked Dolma: 600 min"]
  })
}

test "the first crop begins as soon as the water can reach it" with scenarios {
  late_water = herbs_first.replace("flow: 10 10 10 10 10 10 10 10", "flow: 10 10 10 10 10 10 0 0")
  with_tool(() => {
    expect openings_in(lines_of(herbs_first_on_spur)) == [
      "Day 1 06:00 Nunnery opens Spur ditch fills for 30 min",
      "Day 1 06:30 Nunnery opens Herbs 72,000 L in 2 h 30 min",
      "Day 1 09:00 Dolma opens Barley 180,000 L in 5 h",
      "Day 1 14:00 idle for 16 h",
    ]
    expect openings_in(lines_of(late_water)) == [
      "Day 1 06:00 idle for 2 h",
      "Day 1 08:00 Nunnery opens Herbs 72,000 L in 2 h",
      "Day 1 10:00 Dolma opens Barley 180,000 L in 5 h",
      "Day 1 15:00 idle for 15 h",
    ]
  })
}

test "the first crop goes on after a quiet night, still ahead of the others" with scenarios {
  with_tool(() => {
    lines = lines_of(herbs_first.replace("1 day", "2 days").replace("72000 L", "576000 L"))
    expect openings_in(lines) == [
      "Day 1 06:00 Nunnery opens Herbs 504,000 L in 14 h",
      "Night 1 20:00 idle for 10 h",
      "Day 2 06:00 Nunnery opens Herbs 72,000 L in 2 h",
      "Day 2 08:00 Dolma opens Barley 180,000 L in 5 h",
      "Day 2 13:00 idle for 17 h",
    ]
    expect lines.last() == "Nobody waters at night."
  })
}

test "an outlet counts toward the first crop's share" with scenarios {
  with_tool(() => {
    lines = lines_of(herbs_first_with_outlet)
    expect lines[0].ends_with("One share is worth 360,000 L.")
    expect moves_in(lines) == [
      "Day 1 06:00 Nunnery opens Herbs 360,000 L in 5 h",
      "Day 1 06:00 Nunnery opens Zing outlet 216,000 L in 6 h",
      "Day 1 11:00 Nunnery shuts Herbs",
      "Day 1 11:00 Dolma opens Barley 360,000 L in 9 h",
      "Day 1 12:00 Dolma shuts Zing outlet",
      "Night 1 20:00 Dolma shuts Barley",
      "Night 1 20:00 Dolma opens Zing 360,000 L in 10 h",
      "Day 2 06:00 Nunnery shuts Zing",
    ]
    expect lines.last_items(2) == ["worked Dolma: 60 min", "stored Zing: 360000 L"]
  })
}

test "the example's garden can go first" with scenarios {
  with_tool(() => {
    expect moves_in(lines_of(example_with_garden_first))[..3]
        .map(line => line.words().list()[..7].join(" "))
      == [
        "Day 1 06:00 Nunnery opens Upper yura",
        "Day 1 06:25 Nunnery opens Nunnery spur",
        "Day 1 06:35 Nunnery opens Nunnery garden",
      ]
  })

  received = meltwater.plan(meltwater.parse(example_with_garden_first)).timetable.received_by(1)
  expect 250_000_000 <= received <= 250_000_000 + 24 * 60_000
}

test "going first can cost more than a tenth of the water" with scenarios {
  unnamed = """
    cycle: 1 day
    night: 20:00 to 06:00
    flow: 0 0 0 0 0 0 0 0 10 10 10 10 10 0 0 0 0 0 0 0 0 0 0 0
    ditch Yura: from channel, fill 180 min, drain 90 min, seepage 0%
    ditch Spur: from Yura, fill 90 min, drain 45 min, seepage 0%
    field Barley: holder Dolma, from Spur, share 1
    garden Herbs: holder Nunnery, from Yura, share 1

    """
  with_tool(() => {
    expect worths_in(lines_of(unnamed)) == [44_400]

    lines = lines_of(unnamed + "first: Herbs")
    expect worths_in(lines) == [17_400]
    expect moves_in(lines).filter(line => line.contains("Herbs"))
      == ["Day 1 11:00 Nunnery opens Herbs 17,400 L in 29 min", "Day 1 11:29 Nunnery shuts Herbs"]
  })
}

// The Nunnery has a pond night in each cycle, so the nights go round without moving its garden.
test "the example's garden goes first all through a season" with scenarios {
  with_tool(() => {
    lines = lines_of(example_with_garden_first, cycles: 12)
    openings = lines.filter(line => line.contains("opens Nunnery garden"))
    expect openings.size == 12 and openings.all(line => line.starts_with("Day 1 06:35"))
    expect lines.count(line => line.starts_with("worked Nunnery")) == 12
  })
}

test "the keeper is told of a cycle that sets the first crop aside" with scenarios {
  with_tool(() => {
    expect run_command("--cycles 2", input: herbs_first_in_shortage).stderr == ""

    behind = herbs_first_in_shortage + "worked Dolma: 601 min\n"
    expect run_command("", input: behind) == CommandResult {
      stdout: run_command("", input: behind.replace("first: Herbs", "")).stdout,
      stderr: "meltwater: cycle 1 sets `first: Herbs` aside, so that night work goes round\n",
    }
  })
}

test "a small first crop keeps its place if its holder would fall behind anyway" with scenarios {
  lines = example.lines()
  small_garden = lines
      .filter(line => not line.starts_with("pond"))
      .join("\n")
      .replace("need 250000 L", "need 40000 L")
    + "\nfirst: Nunnery garden\n"
  with_tool(() => {
    openings =
      lines_of(small_garden, cycles: 16).filter(line => line.contains("opens Nunnery garden"))
    expect openings.size == 16 and openings.all(line => line.starts_with("Day 1 06:35 Nunnery"))
    expect run_command("--cycles 16", input: small_garden).stderr == ""
  })
}

test "a small first crop keeps its place even if its holder then has no nights" with scenarios {
  small_garden = herbs_first.replace("1 day", "3 days").replace(", need 180000 L", "")
  with_tool(() => {
    lines = lines_of(small_garden, cycles: 12)
    expect lines.count(line => line == "Day 1 06:00 Nunnery opens Herbs 72,000 L in 2 h") == 12
    expect lines.filter(line => line.starts_with("worked"))
      == List.filled(12, "worked Dolma: 1800 min")

    // With one day and no need, the usual rota lets the Nunnery catch up.
    told = run_command("--cycles 12", input: herbs_first_in_shortage).stderr.lines()
    expect told.map(line => line.words().get(2)?.to_int()) == [3, 5, 7, 9, 11]
  })
}

test "a mistake about the first crop names its line" with scenarios {
  with_tool(() => {
    for (input, line) in [
      (herbs_first.replace("first: Herbs", "first: Oats"), 6),
      (herbs_first.replace("first: Herbs", "first:"), 6),
      (herbs_first.replace("first: Herbs\n", "").replace("garden", "first: Herbs\ngarden"), 5),
      (herbs_first + "first: Barley", 7),
      (herbs_first + "first: Herbs", 7),
      (herbs_first_on_spur.replace("first: Herbs", "first: Spur"), 7),
      (herbs_first_with_outlet.replace("first: Herbs\n", "") + "first: Zing", 8),
    ] {
      ran = run_command("", input: input)
      expect ran.exit_code == 1 and ran.stdout == ""
      expect ran.stderr.starts_with("meltwater: line {line}: ")
    }
  })
}
