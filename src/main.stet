// movecall plan FILE
// movecall run FILE [--seed N]
import cli
import io
import system
import ./audit
import ./caveat
import ./joint_plan { JointPlan }
import ./outcome { simulate_move }
import ./plan_report
import ./planner
import ./run_report
import ./scenario { Scenario }

// Moves simulated meetings off their relay, one participant at a time.
type Command =
  | plan(file: cli.FileOrDash)             // show the destination and the order of moves
  | run(file: cli.FileOrDash, RunOptions)  // simulate the move, and report on it

data RunOptions {
  seed: Int = 1,  // decides which messages are lost and how late they are
}

Command is cli.Cli
RunOptions is cli.Cli

table Exit    | code: u8 {
  emptied     | 0
  not_emptied | 1
  bad_input   | 2
  output_lost | 3
  rule_broken | 4
}

fn main() -> u8 {
  command = cli.read<Command>("movecall") catch e { return cli.report(e) }
  execute(command) catch e {
    match e {
      io.Error(error) => stop(:bad_input, "{error}")
      scenario.Invalid(invalid) => stop(:bad_input, invalid.message)
      audit.Violation(violation) => stop(:rule_broken, "this is a bug: {violation.message}")
    }
  }
}

fn execute(command: Command) -> u8 {
  match command {
    :plan(file) => print_plan(load(file))
    :run(file, options) => {
      report = simulate_move(load(file), options.seed)
      print(run_report.render(report), is_emptied: report.is_emptied())
    }
  }
}

fn print_plan(loaded: Scenario) -> u8 {
  if loaded.groups is none {
    plans = planner.contenders(loaded.everyone, loaded.everyone.destinations())
    plan = planner.best_of(loaded.everyone.value, plans) else panic("a scenario has a destination")
    text = plan_report.render(loaded.directory(), plan, caveat.for_lone_plan(plan, plans))
    print(text, is_emptied: plan.left_behind.is_empty())
  } else {
    joint = JointPlan(loaded.directory())
    print(
      plan_report.render_joint(joint, caveat.for_joint_plan(joint)),
      is_emptied: joint.moves_everyone(),
    )
  }
}

fn load(file: cli.FileOrDash) -> Scenario {
  scenario.parse(io.reader_or_stdin(file.path()).read_all())
}

fn print(text: Str, is_emptied: Bool) -> u8 {
  io.write_stdout(text) catch e { return stop(:output_lost, "output was lost: {e}") }
  if is_emptied { Exit.emptied.code } else { Exit.not_emptied.code }
}

fn stop(exit: Exit, message: Str) -> u8 {
  io.report(exit.code, "movecall: {system.unquoted_line(message)}")
}
