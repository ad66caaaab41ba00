// Who gets up to move a gate for a pond, and what that counts for.
import server/scenarios { run_command }
import ./main { with_tool }
import ./running { example, steady_day }

const afternoon_water = """
  night: 20:00 to 06:00
  flow: 0 0 0 0 0 0 0 0 0 0 0 10 10 10 10 10 10 10 10 10 10 0 0 0

  """

// The fields are done by 16:00, and the pond is full at 02:00.
const pond_until_two = steady_day + """
  field Barley: holder Dolma, from channel, share 2, need 180000 L
  field Peas: holder Tashi, from channel, share 1, need 180000 L
  pond Zing: holder Nunnery, from channel, share 1, room 360000 L

  """

// The moves that the command prints for the night, without their amounts, and its `worked` lines.
fn nights_of(input: Str, cycles: Size = 1) -> List<Text> {
  run_command("--cycles {cycles}", input: input).stdout.lines().filter_map(line => {
    words = line.words().list()
    is_move = words.get(0) == "Night" and words.get(4) is some("opens" | "shuts")
    if is_move or words.get(0) == "worked" { some(words.first_items(6).join(" ")) } else { none }
  })
}

test "the pond's nights go round the households, by their shares" with scenarios {
  var expected = List<Text>()
  for name in ["Dolma", "Tashi", "Dolma", "Dolma", "Tashi", "Dolma"] {
    expected += ["Night 1 02:00 {name} shuts Zing", "worked {name}: 60 min"]
  }

  with_tool(() => {
    expect nights_of(pond_until_two, cycles: 6) == expected
    output = run_command("--cycles 6", input: pond_until_two).stdout
    expect output.count("16:00  Nunnery  opens Zing") == 6
    expect not output.contains("Nobody waters at night.")
  })
}

test "a pond night falls to the fewest minutes for each share" with scenarios {
  with_tool(() => {
    expect nights_of(pond_until_two + "worked Dolma: 100 min\nworked Tashi: 60 min")
      == ["Night 1 02:00 Dolma shuts Zing", "worked Dolma: 60 min"]
  })
}

test "with no field or garden, the pond's holder has its night" with scenarios {
  with_tool(() => {
    expect nights_of(steady_day + "pond Zing: holder Nunnery, from channel, share 1, room 720000 L")
      == ["Night 1 02:00 Nunnery shuts Zing", "worked Nunnery: 60 min"]
  })
}

test "one household makes all of a night's moves for the pond, for an hour's credit"
    with scenarios {
  input = afternoon_water + """
    cycle: 1 day
    ditch Long: from channel, fill 120 min, drain 0 min, seepage 0%
    ditch Spur: from Long, fill 120 min, drain 0 min, seepage 0%
    field Barley: holder Dolma, from Spur, share 1
    field Peas: holder Tashi, from channel, share 2
    field Oats: holder Padma, from channel, share 3
    pond Zing: holder Nunnery, from Spur, share 1, room 600000 L
    """
  with_tool(() => {
    expect nights_of(input) == [
      "Night 1 20:06 Dolma shuts Barley",
      "Night 1 20:06 Tashi opens Zing",
      "Night 1 20:57 Tashi shuts Long",
      "Night 1 20:57 Tashi shuts Spur",
      "Night 1 20:57 Tashi shuts Zing",
      "worked Dolma: 6 min",
      "worked Tashi: 60 min",
    ]
  })
}

test "a cycle's earlier pond nights count toward its later ones" with scenarios {
  input = afternoon_water + """
    cycle: 2 days
    ditch Long: from channel, fill 90 min, drain 0 min, seepage 0%
    ditch Spur: from channel, fill 120 min, drain 0 min, seepage 0%
    field Barley: holder Dolma, from Spur, share 2
    field Peas: holder Tashi, from Long, share 2
    pond Zing: holder Nunnery, from channel, share 1, room 600000 L
    """
  with_tool(() => {
    expect nights_of(input) == [
      "Night 1 21:00 Dolma shuts Zing",
      "Night 2 21:00 Tashi shuts Zing",
      "worked Dolma: 60 min",
      "worked Tashi: 60 min",
    ]
  })
}

// Another order would make a share worth 244,014 L.
test "in the example, shutting a ditch a minute before dawn is a pond night" with scenarios {
  with_tool(() => {
    expect run_command("", input: example).stdout.contains("One share is worth 242,668 L.")
    expect nights_of(example).last_items(5) == [
      "Night 4 05:59 Nunnery shuts Upper",
      "worked Dolma: 510 min",
      "worked Nunnery: 150 min",
      "worked Tashi: 600 min",
      "worked Stanzin: 600 min",
    ]
  })
}
