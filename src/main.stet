// movecall plan FILE
// movecall run FILE [--seed N]
import cli
import io
import system
import ./audit
import ./outcome { simulate_move }
import ./plan_report
import ./planner
import ./run_report
import ./scenario { Scenario }

// Moves a simulated meeting off its relay, one participant at a time.
type Command =
  | plan(file: cli.FileOrDash)             // show the destination and the order of moves
  | run(file: cli.FileOrDash, RunOptions)  // simulate the move, and report on it

data RunOptions {
  seed: Int = 1,  // decides which messages are lost and how late they are
}

Command is cli.Cli
RunOptions is cli.Cli

table Exit    | code: u8 {
  emptied     | 0
  not_emptied | 1
  bad_input   | 2
  output_lost | 3
  rule_broken | 4
}

fn main() -> u8 {
  command = cli.read<Command>("movecall") catch e { return cli.report(e) }
  execute(command) catch e {
    match e {
      io.Error(error) => stop(:bad_input, "{error}")
      scenario.Invalid(invalid) => stop(:bad_input, invalid.message)
      audit.Violation(violation) => stop(:rule_broken, "this is a bug: {violation.message}")
    }
  }
}

fn execute(command: Command) -> u8 {
  match command {
    :plan(file) => {
      meeting = load(file).meeting
      plan = planner.first_plan(meeting)
      print(plan_report.render(meeting.value, plan), is_emptied: plan.left_behind.is_empty())
    }
    :run(file, options) => {
      report = simulate_move(load(file), options.seed)
      print(run_report.render(report), is_emptied: report.is_emptied())
    }
  }
}

fn load(file: cli.FileOrDash) -> Scenario {
  loaded = scenario.parse(io.reader_or_stdin(file.path()).read_all())
  if loaded.groups is not none {
    fail scenario.Invalid { message: "meetings can't be moved yet" }
  }

  loaded
}

fn print(text: Str, is_emptied: Bool) -> u8 {
  io.write_stdout(text) catch e { return stop(:output_lost, "output was lost: {e}") }
  if is_emptied { Exit.emptied.code } else { Exit.not_emptied.code }
}

fn stop(exit: Exit, message: Str) -> u8 {
  io.report(exit.code, "movecall: {system.unquoted_line(message)}")
}
