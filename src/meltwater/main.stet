// The command: reads a village file, and prints its rota.
import cli
import io
import meltwater
import system

type Cycles = Int where it >= 1, "has to be at least 1"

// Prints who opens which gate when, and what each plot should receive. Reads the village from FILE,
// or from standard input.
data Options {
  file: cli.File?,
  cycles: Cycles = 1,  // print this many cycles in a row, rotating night duty
}

Options is cli.Cli { file as "FILE", cycles as "-c --cycles" }

type Failure = unreadable(Text) | output_lost(Text)

fn read_input(file: cli.File?) -> List<u8> {
  reader = io.reader_or_stdin(file?.path())
  reader.read_all()
}

fn run(options: Options) {
  input = read_input(options.file) catch e { fail Failure.unreadable("{e}") }
  text = input.utf8() else fail Failure.unreadable("the village file isn't UTF-8 text")
  var village = meltwater.parse(text)
  for cycle in 1..=options.cycles {
    planned = meltwater.plan(village)
    gap = if cycle > 1 { "\n" } else { "" }
    io.write_stdout("{gap}Cycle {cycle}: {meltwater.render(village, planned)}") catch e {
      fail Failure.output_lost("the output is incomplete: {e}")
    }

    if village.first_crop is some(crop) and planned.arrangement.first_crop is none {
      line = system.unquoted_line("first: {village.holdings[crop].plot.name}")
      Log.line("meltwater: cycle {cycle} sets `{line}` aside, so that night work goes round")
    }

    meltwater.carry_forward(edit village, planned)
  }
}

fn report_error(exit_code: u8, message: Str) -> u8 {
  io.report(exit_code, "meltwater: {system.unquoted_line(message)}")
}

fn main() -> u8 {
  options = cli.read<Options>("meltwater") catch e { return cli.report(e) }
  run(options) catch e {
    return match e {
      meltwater.Mistake(mistake) => report_error(1, mistake.text())
      meltwater.Unreachable(unreachable) => report_error(1, unreachable.text())
      Failure(:unreadable(message)) => report_error(2, message)
      Failure(:output_lost(message)) => report_error(3, message)
    }
  }

  0
}
