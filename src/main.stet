// one-arm LINE
//
// Prints the length of the old module's cycle for a line of baths.
import cli
import io
import json
import ./cycle { Cycle }
import ./layout { Layout, SharedPosition }
import ./line { Line }
import ./old_module { OldModule }

// Finds a short repeating cycle for an arm that serves a line of timed baths.
data Options {
  line: cli.FileOrDash,  // a JSON file that describes the arm and the baths
}

Options is cli.Cli { line as "LINE" }

data Failure { exit_code: u8, message: LogLine }

fn read_layout(file: cli.FileOrDash) -> Layout {
  layout.parse(io.reader_or_stdin(file.path()).read_all()) catch e {
    message: LogLine = match e {
      io.Error(reason) => "{reason}"
      json.Error(reason) => "{file}: {reason}"
      SharedPosition(shared) => "{file}: a bath shares its position, {shared.position_mm} mm"
    }

    fail Failure { exit_code: 2, message }
  }
}

fn run(options: Options) {
  timed = Frozen.of(Line.timed(read_layout(options.line)))
  old_cycle = Cycle.checked(timed, OldModule.plan(timed.layout))
    else fail Failure { exit_code: 1, message: "the old module's plan isn't safe" }

  io.write_stdout("The old cycle takes {old_cycle.plan.period} s.\n") catch e {
    fail Failure { exit_code: 3, message: "the output is incomplete: {e}" }
  }
}

fn main() -> u8 {
  options = cli.read<Options>("one-arm") catch e { return cli.report(e) }
  run(options) catch failure {
    return io.report(failure.exit_code, "one-arm: {failure.message}")
  }

  0
}
