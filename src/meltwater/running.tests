// What the command's tests share: the villages that they begin from, and ways to read a rota.
import meltwater
import server/scenarios { CommandResult, run_command }
import ../printout

// The channel brings 600 liters in every minute.
pub const steady_day = """
  cycle: 1 day
  night: 20:00 to 06:00
  flow: 10 10 10 10 10 10 10 10 10 10 10 10 10 10 10 10 10 10 10 10 10 10 10 10

  """

const example_bytes: [u8] = embed "../../examples/village.txt"
pub const example = example_bytes.utf8() else panic("the example is text")
pub const example_with_outlet = example.replace("room 600000 L", "room 600000 L, outlet 10 L/s")

pub fn refusal(exit_code: u8, message: Str) -> CommandResult {
  CommandResult { exit_code, stderr: "meltwater: {message}\n" }
}

// The lines of the command's output, with single spaces between their words.
pub fn lines_of(input: Str, cycles: Size = 1) -> List<Text> {
  ran = run_command("--cycles {cycles}", input: input)
  expect ran.exit_code == 0
  printout.expect_it_comes_true(meltwater.parse(input), ran.stdout, cycles)
  ran.stdout.lines().map(line => line.words().list().join(" "))
}

// The liters that a share is worth in each cycle.
pub fn worths_in(lines: [Text]) -> List<Int> {
  lines.filter_map(
    line => (try line.cut_text("is worth ").1).trim_suffix(" L.").replace(",", "").to_int()
  )
}

pub fn worked_in(lines: [Text]) -> List<Text> { lines.filter(line => line.starts_with("worked")) }

// The minutes of each `worked` line.
pub fn minutes_in(lines: [Text]) -> List<Int> {
  worked_in(lines).filter_map(line => (try line.cut_text(": ").1).trim_suffix(" min").to_int())
}

// The rows of the tables of gates.
pub fn moves_in(lines: [Text]) -> List<Text> {
  lines
    .filter(line => line.words().get(2)?.has(':') else false)
    .filter(line => line.starts_with("Day") or line.starts_with("Night"))
}

// The rows in which a gate is opened, or the water is idle.
pub fn openings_in(lines: [Text]) -> List<Text> {
  moves_in(lines).filter(line => not line.contains("shuts"))
}
