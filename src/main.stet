// The command that drives the library. It reads a round as JSON, and prints the result.
import cli
import io
import json
import system
import ./carryover
import ./plans
import ./postponements
import ./report
import ./rounds { Round }

// Awards a town's yearly housing permits. FILE holds the round as JSON, and - is standard input.
data Options { command: Command }

type Command =
  | plan(file: cli.FileOrDash, Style)  // print the awards, the schedule and the free capacity
  | next(file: cli.FileOrDash)  // print next year's round, with promises and credit carried over
  // print the same round, with a promised phase moved to a later year
  | postpone(file: cli.FileOrDash, project: Text, phase: Int, year: Int)

data Style {
  json: Bool,  // print JSON in place of tables
}

Options is cli.Cli { command as "COMMAND" }
Style is cli.Cli

// A misspelled field is refused, since skipping it could drop a reserve or a promise.
fn read_round(file: cli.FileOrDash) -> Round {
  json.decode_strict<Round>(io.reader_or_stdin(file.path()).read_all())
}

fn run(command: Command) -> Text {
  match command {
    :plan(file, style) => {
      plan = plans.plan(read_round(file))
      if style.json { json.pretty(json.encode(plan)) } else { report.text(plan) }
    }
    :next(file) => json.pretty(json.encode(carryover.next_round(read_round(file))))
    :postpone(file, project, phase, year) =>
      json.pretty(json.encode(postponements.postpone(read_round(file), project, phase, year)))
  }
}

fn report_error(exit_code: u8, message: Str) -> u8 {
  io.report(exit_code, "permits: {system.unquoted_line(message)}")
}

fn main() -> u8 {
  options = cli.read<Options>("permits") catch e { return cli.report(e) }
  output = run(options.command) catch e {
    return match e {
      rounds.Problem(problem) => report_error(1, problem.text())
      postponements.Refusal(refusal) => report_error(1, refusal.text())
      json.Error(malformed) => report_error(1, "{malformed}")
      io.Error(unreadable) => report_error(2, "{unreadable}")
    }
  }

  io.write_stdout("{output}\n") catch e { return report_error(3, "the output is incomplete: {e}") }
  0
}
