// The tests in this folder run the real command on a simulated machine. These are of what it
// prints, and that it comes true. Each of the other files has the tests of one rule.
import server/scenarios { CommandResult, run_command, start_command, write_file }
import ../printout
import ../samples { Sketch }
import ./running {
  example, example_with_outlet, lines_of, minutes_in, refusal, steady_day, worths_in,
}

const short_of_water = steady_day + """
  ditch Upper: from channel, fill 60 min, drain 30 min, seepage 50%
  field Peas: holder Dolma, from channel, share 1
  garden Herbs: holder Nunnery, from Upper, share 1, need 300000 L

  """

pub fn with_tool(scene: fn()) {
  scenarios.run(main, autostart: false, files: [("village", short_of_water)], scene)
}

// The filling costs 60 minutes and gives 30 back. Of the other 1,410, the garden needs two for each
// of the field's, since it loses half its water.
test "a rota for a shortage" with scenarios {
  expected = """
    Cycle 1: 1 day from 06:00. One share is worth 282,000 L.

    When            Who      Gate         Water
    Day 1    06:00  Nunnery  opens Upper  ditch fills for 1 h
    Day 1    07:00  Nunnery  opens Herbs  273,000 L in 15 h 10 min
    Night 1  22:10  Nunnery  shuts Upper
    Night 1  22:10  Dolma    opens Peas   282,000 L in 7 h 50 min
    Night 1  22:40  Nunnery  shuts Herbs  9,000 L drained in 30 min
    Day 2    06:00  Dolma    shuts Peas

    Plot   Holder   Shares      Needs   Receives  Per share
    Peas   Dolma         1             282,000 L  282,000 L
    Herbs  Nunnery       1  300,000 L  282,000 L  282,000 L

    Time              Minutes
    Watering            1,380
    Filling the pond        0
    Filling ditches        60
    Idle                    0
    Whole cycle         1,440

    Night duty, to add to the village file when this cycle is over:
    worked Dolma: 470 min
    worked Nunnery: 130 min

    """
  with_tool(() => {
    expect run_command("village") == CommandResult { stdout: expected }
    expect run_command("", input: short_of_water) == CommandResult { stdout: expected }
  })
}

test "a rota with water to spare" with scenarios {
  input = steady_day + """
    field Peas: holder Dolma, from channel, share 2, need 60000 L
    pond Zing: holder Nunnery, from channel, share 1, room 540000 L
    """
  expected = """
    Cycle 1: 1 day from 06:00. Every plot gets what it needs.

    When            Who      Gate        Water
    Day 1    06:00  Dolma    opens Peas  60,000 L in 1 h 40 min
    Day 1    07:40  Dolma    shuts Peas
    Day 1    07:40  Nunnery  opens Zing  540,000 L in 15 h
    Night 1  22:40  Dolma    shuts Zing
    Night 1  22:40                       idle for 7 h 20 min

    Plot  Holder   Shares      Needs   Receives  Per share
    Peas  Dolma         2   60,000 L   60,000 L   30,000 L
    Zing  Nunnery       1  540,000 L  540,000 L  540,000 L

    Time              Minutes
    Watering              100
    Filling the pond      900
    Filling ditches         0
    Idle                  440
    Whole cycle         1,440

    Night duty, to add to the village file when this cycle is over:
    worked Dolma: 60 min

    """
  with_tool(() => {
    expect run_command("", input: input) == CommandResult { stdout: expected }

    // A smaller pond is full before dusk.
    expect run_command("", input: input.replace("540000 L", "54000 L")).stdout
      .ends_with("\nNobody waters at night.\n")
  })
}

test "copying the night duty into the file gives the next cycle" with scenarios {
  with_tool(() => {
    first = run_command("village").stdout
    worked = first.lines().filter(line => line.starts_with("worked")).join("\n")
    second = run_command("", input: short_of_water + worked).stdout
    expect second != first
    expect run_command("village --cycles 2").stdout
      == first + "\n" + second.replace("Cycle 1", "Cycle 2")
  })
}

test "each way of failing has its message and exit code" with scenarios {
  with_tool(() => {
    expect run_command("", input: short_of_water + "oats") == refusal(1, "line 7: expected a colon")
    expect run_command("", input: short_of_water.replace("60 min", "1440 min"))
      == refusal(1, "the water doesn't run long enough to reach Herbs as well as the rest")
    expect run_command("x") == refusal(2, `"x": no such file or folder`)
    write_file("binary", [u8(0xff)])
    expect run_command("binary") == refusal(2, "the village file isn't UTF-8 text")
    expect run_command("village --cycles 0").exit_code == 2

    process = start_command("village")
    process.close_output()
    expect process.wait_for_exit(1m) == 3
  })
}

test "moving the gates as printed, cycle after cycle, brings what's printed" (drawn: Sketch)
    with scenarios {
  set_time_limit(480s)
  sketch = each(drawn, drawn.with_useful_ponds()).with_finite_ponds()
  place = sketch.village()
  var is_refused = place.holdings.is_empty()
  _ = meltwater.plan(place) catch meltwater.Unreachable(_) { is_refused = true }
  with_tool(() => {
    ran = run_command("--cycles 3", input: sketch.file_text())
    expect ran.exit_code == if is_refused { 1 } else { 0 }
    if not is_refused { printout.expect_it_comes_true(place, ran.stdout, cycles: 3) }
  })
}

const example_output: [u8] = embed "../../examples/three_cycles.txt"

test "the example's first three cycles are those in examples/three_cycles.txt" with scenarios {
  with_tool(() => {
    output = run_command("--cycles 3", input: example).stdout
    expect output.bytes == example_output and not output.contains("stored")
  })
}

test "the example's season has these worths, and this much night duty" with scenarios {
  with_tool(() => {
    lines = lines_of(example, cycles: 12)
    expect worths_in(lines) == [
      242_668, 244_014, 242_668, 242_668, 242_503, 242_618,
      244_014, 241_243, 244_014, 241_243, 242_618, 244_014,
    ]
    expect minutes_in(lines).sum() == 22_080
  })
}

// Within these cycles, the nunnery falls behind with its nights and is called out at dusk.
test "the example village's season comes true as printed" with scenarios {
  with_tool(() => {
    output = run_command("--cycles 12", input: example).stdout
    expect output.contains("Night 1  20:00  Nunnery  opens")
    printout.expect_it_comes_true(meltwater.parse(example), output, cycles: 12)
  })
}

test "the example village's season comes true with an outlet on its pond" with scenarios {
  with_tool(() => {
    output = run_command("--cycles 12", input: example_with_outlet).stdout
    expect output.count("opens Zing outlet") >= 11
    printout.expect_it_comes_true(meltwater.parse(example_with_outlet), output, cycles: 12)
  })
}

// Each ditch drains for as long as it fills, so a gate is shut in the very minute that the next
// cycle opens it again.
test "a cycle's last ditches drain while the next cycle fills them" with scenarios {
  input = steady_day + """
    ditch Upper: from channel, fill 30 min, drain 30 min, seepage 10%
    ditch Spur: from Upper, fill 20 min, drain 20 min, seepage 5%
    field Peas: holder Dolma, from Spur, share 1
    """
  with_tool(() => {
    output = run_command("--cycles 3", input: input).stdout
    expect output.contains("Day 2  06:50  Dolma  shuts Peas")
    printout.expect_it_comes_true(meltwater.parse(input), output, cycles: 3)
  })
}
