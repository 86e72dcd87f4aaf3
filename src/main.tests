// These tests run the real main on a simulated machine.
import server/scenarios { CommandResult, run_command, write_file }

pub const examples = embed "../examples/"
const rough_report: [u8] = embed "../test/golden/rough.txt"

// Runs one command on a machine that has nothing but these files.
pub fn movecall(arguments: Str, input: Str = "", files: [(Str, [u8])] = []) -> CommandResult {
  var result = CommandResult {}
  scenarios.run(main, autostart: false, files: files, () => {
    result = run_command(arguments, input: input)
  })

  result
}

fn with_examples(scene: fn()) {
  scenarios.run(main, autostart: false, () => {
    for (name, contents) in examples { write_file(name, contents) }
    scene()
  })
}

const crowded = `
  {
    "source": "old",
    "destinations": [{"name": "new", "bridge_kbps": 300, "bridge_ms": 20, "capacity_kbps": 700}],
    "participants": [
      {"name": "ann", "kbps": 100, "watches": [], "delay_ms": {"old": 10}},
      {"name": "bo", "kbps": 100, "watches": ["ann"], "delay_ms": {"old": 10, "new": 10}},
      {"name": "cy", "kbps": 100, "watches": ["ann"], "delay_ms": {"old": 10, "new": 390}},
      {"name": "dee", "kbps": 900, "watches": [], "delay_ms": {"old": 10, "new": 10}},
      {"name": "eli", "kbps": 100, "watches": ["dee"], "delay_ms": {"old": 10, "new": 10}}
    ]
  }
  `

test "plan passes over a bridge that's too narrow and a relay that's farther" with scenarios {
  with_examples(() => {
    expect run_command("plan standup.json") == CommandResult {
      stdout: """
        5 of 5 can move from frankfurt to paris.

        Order, and the load on the bridge (limit 2600 kbps each way)
          step  who   to paris  to frankfurt
             1  dee  1800 kbps      800 kbps
             2  eli  1800 kbps      800 kbps
             3  cy   2100 kbps     1400 kbps
             4  ann  2100 kbps     2100 kbps
             5  bo    600 kbps     2100 kbps

        """,
    }
  })
}

test "bad input exits with 2" with scenarios {
  with_examples(() => {
    expect run_command("plan x")
      == CommandResult { exit_code: 2, stderr: "movecall: \"x\": no such file or folder\n" }
    expect run_command("plan -", input: crowded.replace(`["dee"]`, `["di"]`))
      == CommandResult { exit_code: 2, stderr: "movecall: no participant is named \"di\"\n" }
    expect run_command("fly").exit_code == 2
  })
}

test "run reports gaps, bridge traffic and who couldn't move, as the seed decides" with scenarios {
  with_examples(() => {
    expected = CommandResult { exit_code: 1, stdout: rough_report.utf8_lossy() }
    expect run_command("run rough.json") == expected
    expect run_command("run rough.json --seed 2").stdout != expected.stdout
  })
}

test "run exits with 0 once the source is empty" with scenarios {
  with_examples(() => {
    // There are 11 subscriptions, and 29.6 seconds' worth of packets are due in 30 seconds.
    smooth = run_command("run standup.json")
    expect smooth.exit_code == 0 and smooth.stdout.contains("(16,280 packets played, 0 missed)")

    fallback = run_command("run fallback.json")
    expect fallback.exit_code == 0
    expect fallback.stdout.starts_with("5 of 5 moved from frankfurt to virginia.\n")

    several = run_command("run shared.json")
    expect several.exit_code == 0 and several.stdout.starts_with("8 of 8 moved from old.\n")
  })
}

// Ann and bo watch each other. Each has a delay in ms to old, and then one to new.
fn ann_and_bo(fields: Str, ann: (Int, Int) = (20, 20), bo: (Int, Int) = (20, 20)) -> Text {
  """
    \{
      "source": "old",
      "destinations": [\{"name": "new", "bridge_kbps": 2000, "bridge_ms": 10}],
      "participants": [
        \{"name": "ann", "kbps": 800, "delay_ms": \{"old": {ann.0}, "new": {ann.1}}},
        \{"name": "bo", "kbps": 800, "delay_ms": \{"old": {bo.0}, "new": {bo.1}}}
      ],
      {fields}
    }
    """
}

test "a controller that never ran isn't taken to have chosen the first destination" with scenarios {
  with_examples(() => {
    fallback = scenarios.read_file("fallback.json") else panic("it's one of the examples")
    input = fallback.replace(`"paris", "at_ms": 1000`, `"controller", "at_ms": 0`)
    report = run_command("run -", input: input).stdout
    expect report.starts_with("0 of 5 moved from frankfurt to paris.\n")
    expect report.count("had no working controller") == 5
  })
}

test "an all-hands crosses a bridge that couldn't carry its muted audience" with scenarios {
  with_examples(() => {
    expect run_command("plan allhands.json") == CommandResult {
      stdout: """
        12 of 12 can move from old to new.

        Order, and the load on the bridge (limit 8000 kbps each way)
          step  who    to new     to old
             1  ann  800 kbps   800 kbps
             2  bo   800 kbps  1600 kbps
             3  cy     0 kbps  1600 kbps
             4  dee    0 kbps  1600 kbps
             5  eli    0 kbps  1600 kbps
             6  fay    0 kbps  1600 kbps
             7  gus    0 kbps  1600 kbps
             8  hal    0 kbps  1600 kbps
             9  ida    0 kbps  1600 kbps
            10  jo     0 kbps  1600 kbps
            11  kit    0 kbps  1600 kbps
            12  lou    0 kbps  1600 kbps

        """,
    }
  })
}
