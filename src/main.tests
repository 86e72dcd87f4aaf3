// These tests run the real main on a simulated machine, with the files in examples/ and with bad
// input. Those in end_to_end/ run it on other scenarios, and have a file for each subject.
import server/scenarios { CommandResult, run_command }

with scenarios

pub const examples = embed "../examples/"
const readme: [u8] = embed "../README.md"
const rough_report: [u8] = embed "../test/golden/rough.txt"

// Runs one command on a machine that has nothing but these files.
pub fn movecall(arguments: Str, input: Str = "", files: [(Str, [u8])] = []) -> CommandResult {
  var result = CommandResult {}
  scenarios.run(main, autostart: false, files: files, () => {
    result = run_command(arguments, input: input)
  })

  result
}

fn on_examples(arguments: Str) -> CommandResult { movecall(arguments, files: examples) }

test "README.md shows its example as it is, and all that running it prints" {
  (_, scenario) = examples.first_where(((name, _)) => name == "small.json") else panic("it's gone")
  result = on_examples("run small.json")
  expect result.exit_code == 0
  expect readme.contains("```json\n{scenario.utf8_lossy()}```")
  expect readme.contains("```text\n{result.stdout}```")
}

test "plan passes over a bridge that's too narrow and a relay that's farther" {
  expect on_examples("plan standup.json") == CommandResult {
    stdout: """
      5 of 5 can move from frankfurt to paris.

      Order, and the load on the bridge (limit 2600 kbps each way)
        step  who   to paris  to frankfurt
           1  dee  1800 kbps      800 kbps
           2  eli  1800 kbps      800 kbps
           3  cy   2100 kbps     1400 kbps
           4  ann  2100 kbps     2100 kbps
           5  bo    600 kbps     2100 kbps

      """,
  }
}

test "an all-hands crosses a bridge that couldn't carry its muted audience" {
  expect on_examples("plan allhands.json") == CommandResult {
    stdout: """
      12 of 12 can move from old to new.

      Order, and the load on the bridge (limit 8000 kbps each way)
        step  who    to new     to old
           1  ann  800 kbps   800 kbps
           2  bo   800 kbps  1600 kbps
           3  cy     0 kbps  1600 kbps
           4  dee    0 kbps  1600 kbps
           5  eli    0 kbps  1600 kbps
           6  fay    0 kbps  1600 kbps
           7  gus    0 kbps  1600 kbps
           8  hal    0 kbps  1600 kbps
           9  ida    0 kbps  1600 kbps
          10  jo     0 kbps  1600 kbps
          11  kit    0 kbps  1600 kbps
          12  lou    0 kbps  1600 kbps

      """,
  }
}

test "run reports gaps, bridge traffic and who couldn't move, as the seed decides" {
  expected = CommandResult { exit_code: 1, stdout: rough_report.utf8_lossy() }
  expect on_examples("run rough.json") == expected
  expect on_examples("run rough.json --seed 2").stdout != expected.stdout
}

test "run exits with 0 once the source is empty" {
  // There are 11 subscriptions, and 29.6 seconds' worth of packets are due in 30 seconds.
  smooth = on_examples("run standup.json")
  expect smooth.exit_code == 0 and smooth.stdout.contains("(16,280 packets played, 0 missed)")

  fallback = on_examples("run fallback.json")
  expect fallback.exit_code == 0
  expect fallback.stdout.starts_with("5 of 5 moved from frankfurt to virginia.\n")

  several = on_examples("run shared.json")
  expect several.exit_code == 0 and several.stdout.starts_with("8 of 8 moved from old.\n")
}

test "bad input exits with 2" {
  watching_a_stranger = `
    {
      "source": "old",
      "destinations": [{"name": "new", "bridge_kbps": 300, "bridge_ms": 20}],
      "participants": [{"name": "ann", "kbps": 100, "watches": ["di"], "delay_ms": {"old": 10}}]
    }
    `
  expect movecall("plan -", watching_a_stranger)
    == CommandResult { exit_code: 2, stderr: "movecall: no participant is named \"di\"\n" }
  expect movecall("plan x")
    == CommandResult { exit_code: 2, stderr: "movecall: \"x\": no such file or folder\n" }
  expect movecall("fly").exit_code == 2
}
