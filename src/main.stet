// movecall plan FILE
// movecall run FILE [--seed N]
import cli
import io
import system
import ./audit
import ./outcome { simulate_move }
import ./plan_report
import ./run_report
import ./scenario { Scenario }
import ./verdict

// Moves simulated meetings off their relay, one participant at a time.
type Command =
  | plan(file: cli.FileOrDash)             // show the destination and the order of moves
  | run(file: cli.FileOrDash, RunOptions)  // simulate the move, and report on it

data RunOptions {
  seed: Int = 1,  // decides which messages are lost and how late they are
}

Command is cli.Cli
RunOptions is cli.Cli

table Exit    | code: u8 {
  emptied     | 0
  not_emptied | 1
  bad_input   | 2
  output_lost | 3
  rule_broken | 4
}

fn main() -> u8 {
  command = cli.read<Command>("movecall") catch e { return cli.report(e) }
  execute(command) catch e {
    match e {
      io.Error(error) => stop(:bad_input, "{error}")
      scenario.Invalid(invalid) => stop(:bad_input, invalid.message)
      audit.Violation(violation) => stop(:rule_broken, "this is a bug: {violation.message}")
    }
  }
}

fn execute(command: Command) -> u8 {
  match command {
    :plan(file) => {
      directory = load(file).directory()
      forecast = verdict.before_moving(directory)
      print(plan_report.render(directory, forecast), is_emptied: forecast.is_emptied())
    }
    :run(file, options) => {
      outcome = simulate_move(load(file), options.seed)
      print(run_report.render(outcome), is_emptied: outcome.verdict.is_emptied())
    }
  }
}

fn load(file: cli.FileOrDash) -> Scenario {
  scenario.parse(io.reader_or_stdin(file.path()).read_all())
}

fn print(text: Str, is_emptied: Bool) -> u8 {
  io.write_stdout(text) catch e { return stop(:output_lost, "output was lost: {e}") }
  if is_emptied { Exit.emptied.code } else { Exit.not_emptied.code }
}

fn stop(exit: Exit, message: Str) -> u8 {
  io.report(exit.code, "movecall: {system.unquoted_line(message)}")
}
