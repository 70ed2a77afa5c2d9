// one-arm [--effort N] [--pace N] LINE
//
// Finds a cycle for a line of baths, and compares it with the old module's.
import cli
import io
import json
import ./comparison { Comparison }
import ./layout { Layout, SharedPosition }
import ./old_module { Disagreement }
import ./pass { steps_per_effort }
import ./planner { MissedPace }
import ./report

// All that's written is the report on a comparison, and that's of the line which was read.
claim before io.write_stdout(written) {
  last Comparison.run(compared_layout, _, _) returned compared
    and written == report.text(compared).bytes
    and last read_layout returned described
    and described == compared_layout
}

claim never uses Stdout except [io.write_stdout, cli.read, cli.report]  // cli prints --help.

// With any more, the count of steps could overflow.
type Effort = Int where 1 <= it <= 1_000_000_000_000

type Pace = Int where 1 <= it <= 2_147_483_647

// Finds a short repeating cycle for an arm that serves a line of timed baths.
data Options {
  line: cli.FileOrDash,  // a JSON file that describes the arm and the baths
  effort: Effort = 500,  // stop searching after N million steps
  pace: Pace?,           // find a cycle that repeats exactly every N seconds
}

Options is cli.Cli { line as "LINE", effort as "--effort N", pace as "--pace N" }

type Failure { exit_code: u8, message: LogLine }
  claim @exit_code != 0

fn read_layout(file: cli.FileOrDash) -> Layout {
  claim if succeeds {
    any io.Reader.read_all(_, _) returned source {
      layout.parse(source) returns parsed and result == parsed
    }
  }

  layout.parse(io.reader_or_stdin(file.path()).read_all()) catch e {
    message: LogLine = match e {
      io.Error(reason) => "{reason}"
      json.Error(reason) => "{file}: {reason}"
      SharedPosition(shared) => "{file}: a bath shares its position, {shared.position_mm} mm"
    }

    fail Failure { exit_code: 2, message }
  }
}

fn describe(disagreement: Disagreement) -> LogLine {
  match disagreement {
    :old_plan_unsafe => "the old plan isn't safe, though the old checker passes it"
    :old_plan_refused(fault) => "the old checker refuses the old plan: {fault}"
    :new_plan_refused(fault) => "the old checker refuses the new plan: {fault}"
    :quicker_detour => "the old module's times make a detour quicker than the direct way"
  }
}

fn explain(missed: MissedPace) -> LogLine {
  has_extra_tanks = missed.old_cycle.line.layout.has_extra_tanks()
  match missed.reason {
    :ruled_out if has_extra_tanks => "a pace of {missed.pace} s is ruled out: no order of the moves can keep it, with the tanks taken as listed"
    :ruled_out => "a pace of {missed.pace} s is ruled out: no order of the moves can keep it"
    :cut_short => "the search for a pace of {missed.pace} s was cut short, so a higher --effort may find a cycle"
    :longer_than_old => "no cycle is offered at a pace of {missed.pace} s, as it would be longer than the old one ({missed.old_cycle.plan.period} s)"
  }
}

fn run(options: Options) {
  claim if succeeds { io.write_stdout returned _ }

  // A cycle that's printed for a pace repeats at exactly that pace.
  claim before io.write_stdout(written) {
    last Comparison.run(_, _, _) returned compared
      and written == report.text(compared).bytes
      and (compared.verdict is :as_asked) == (options.pace is not none)
      and if options.pace is some(pace) { compared.new_trial.cycle.plan.period == pace }
  }

  described = read_layout(options.line)
  compared = Comparison.run(described, options.effort * steps_per_effort, options.pace) catch e {
    fail match e {
      Disagreement(disagreement) => Failure { exit_code: 1, message: describe(disagreement) }
      MissedPace(missed) => Failure { exit_code: 4, message: explain(missed) }
    }
  }

  io.write_stdout(report.text(compared)) catch e {
    fail Failure { exit_code: 3, message: "the output is incomplete: {e}" }
  }
}

fn main() -> u8 {
  // Apart from --help, the exit code is only 0 once the whole report has been written.
  claim if result == 0 { io.write_stdout returned _ or cli.report returned 0 }

  options = cli.read<Options>("one-arm") catch e { return cli.report(e) }
  run(options) catch failure {
    return io.report(failure.exit_code, "one-arm: {failure.message}")
  }

  0
}
