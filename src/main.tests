// These tests run the real main on a simulated machine.
import server/scenarios { CommandResult, run_command, write_file }

const examples = embed "../examples/"
const rough_report: [u8] = embed "../test/golden/rough.txt"

// Runs one command on a machine that has nothing but these files.
pub fn movecall(arguments: Str, input: Str = "", files: [(Str, [u8])] = []) -> CommandResult {
  var result = CommandResult {}
  scenarios.run(main, autostart: false, files: files, () => {
    result = run_command(arguments, input: input)
  })

  result
}

fn with_examples(scene: fn()) {
  scenarios.run(main, autostart: false, () => {
    for (name, contents) in examples { write_file(name, contents) }
    scene()
  })
}

const crowded = `
  {
    "source": "old",
    "destinations": [{"name": "new", "bridge_kbps": 300, "bridge_ms": 20, "capacity_kbps": 700}],
    "participants": [
      {"name": "ann", "kbps": 100, "watches": [], "delay_ms": {"old": 10}},
      {"name": "bo", "kbps": 100, "watches": ["ann"], "delay_ms": {"old": 10, "new": 10}},
      {"name": "cy", "kbps": 100, "watches": ["ann"], "delay_ms": {"old": 10, "new": 390}},
      {"name": "dee", "kbps": 900, "watches": [], "delay_ms": {"old": 10, "new": 10}},
      {"name": "eli", "kbps": 100, "watches": ["dee"], "delay_ms": {"old": 10, "new": 10}}
    ]
  }
  `

test "plan passes over a bridge that's too narrow and a relay that's farther" with scenarios {
  with_examples(() => {
    expect run_command("plan standup.json") == CommandResult {
      stdout: """
        5 of 5 can move from frankfurt to paris.

        Order, and the load on the bridge (limit 2600 kbps each way)
          step  who   to paris  to frankfurt
             1  dee  1800 kbps      800 kbps
             2  eli  1800 kbps      800 kbps
             3  cy   2100 kbps     1400 kbps
             4  ann  2100 kbps     2100 kbps
             5  bo    600 kbps     2100 kbps

        """,
    }
  })
}

test "bad input exits with 2" with scenarios {
  with_examples(() => {
    expect run_command("plan x")
      == CommandResult { exit_code: 2, stderr: "movecall: \"x\": no such file or folder\n" }
    expect run_command("plan -", input: crowded.replace(`["dee"]`, `["di"]`))
      == CommandResult { exit_code: 2, stderr: "movecall: no participant is named \"di\"\n" }
    expect run_command("fly").exit_code == 2
  })
}

test "run reports gaps, bridge traffic and who couldn't move, as the seed decides" with scenarios {
  with_examples(() => {
    expected = CommandResult { exit_code: 1, stdout: rough_report.utf8_lossy() }
    expect run_command("run rough.json") == expected
    expect run_command("run rough.json --seed 2").stdout != expected.stdout
  })
}

test "run exits with 0 once the source is empty" with scenarios {
  with_examples(() => {
    // There are 11 subscriptions, and 29.6 seconds' worth of packets are due in 30 seconds.
    smooth = run_command("run standup.json")
    expect smooth.exit_code == 0 and smooth.stdout.contains("(16,280 packets played, 0 missed)")

    fallback = run_command("run fallback.json")
    expect fallback.exit_code == 0
    expect fallback.stdout.starts_with("5 of 5 moved from frankfurt to virginia.\n")

    several = run_command("run shared.json")
    expect several.exit_code == 0 and several.stdout.starts_with("8 of 8 moved from old.\n")
  })
}

// Ann and bo watch each other. Each has a delay in ms to old, and then one to new.
fn ann_and_bo(fields: Str, ann: (Int, Int) = (20, 20), bo: (Int, Int) = (20, 20)) -> Text {
  """
    \{
      "source": "old",
      "destinations": [\{"name": "new", "bridge_kbps": 2000, "bridge_ms": 10}],
      "participants": [
        \{"name": "ann", "kbps": 800, "delay_ms": \{"old": {ann.0}, "new": {ann.1}}},
        \{"name": "bo", "kbps": 800, "delay_ms": \{"old": {bo.0}, "new": {bo.1}}}
      ],
      {fields}
    }
    """
}

test "a controller that never ran isn't taken to have chosen the first destination" with scenarios {
  with_examples(() => {
    fallback = scenarios.read_file("fallback.json") else panic("it's one of the examples")
    input = fallback.replace(`"paris", "at_ms": 1000`, `"controller", "at_ms": 0`)
    report = run_command("run -", input: input).stdout
    expect report.starts_with("0 of 5 moved from frankfurt to paris.\n")
    expect report.count("had no working controller") == 5
  })
}

const jittery = `"playout_ms": 200, "network": {"jitter_ms": 30}`

test "a meeting whose packets are only sometimes late isn't silenced by a move" with scenarios {
  with_examples(() => {
    input = ann_and_bo(jittery, ann: (72, 110), bo: (72, 110))
    reasons = """
      Couldn't move
        ann  a stream could take 282ms, and is played after 200ms
        bo   a stream could take 282ms, and is played after 200ms

      """
    expect run_command("plan -", input: input)
      == CommandResult { exit_code: 1, stdout: "0 of 2 can move from old to new.\n\n{reasons}" }

    run = run_command("run -", input: input)
    expect run.exit_code == 1 and run.stdout.ends_with(reasons)
    expect run.stdout.contains("(2,960 packets played, 20 missed)")
  })
}

test "a step may leave a stream's worst delay as it was on the source" with scenarios {
  with_examples(() => {
    input = ann_and_bo(jittery, ann: (72, 112), bo: (72, 32))
    expect run_command("plan -", input: input) == CommandResult {
      stdout: """
        2 of 2 can move from old to new.

        Order, and the load on the bridge (limit 2000 kbps each way)
          step  who    to new    to old
             1  bo   800 kbps  800 kbps
             2  ann  800 kbps  800 kbps

        """,
    }
  })
}

test "a stream that's too late even without jitter keeps nobody from moving" with scenarios {
  with_examples(() => {
    input = ann_and_bo(jittery, ann: (100, 150), bo: (101, 150))
    expect run_command("plan -", input: input) == CommandResult {
      stdout: """
        2 of 2 can move from old to new.

        Order, and the load on the bridge (limit 2000 kbps each way)
          step  who    to new    to old
             1  ann  800 kbps  800 kbps
             2  bo   800 kbps  800 kbps

        """,
    }
  })
}

test "plan gives meetings their second choices if more people then move" with scenarios {
  with_examples(() => {
    input = `
      {
        "source": "old",
        "destinations": [
          {"name": "a", "bridge_kbps": 4000, "bridge_ms": 10, "capacity_kbps": 5600},
          {"name": "b", "bridge_kbps": 4000, "bridge_ms": 10, "capacity_kbps": 4000}
        ],
        "meetings": [
          {"name": "standup", "participants": [
            {"name": "ann", "kbps": 800, "delay_ms": {"old": 15, "a": 15, "b": 18}},
            {"name": "bo", "kbps": 800, "delay_ms": {"old": 15, "a": 15, "b": 18}}
          ]},
          {"name": "sales", "participants": [
            {"name": "cy", "kbps": 400, "delay_ms": {"old": 15, "a": 15, "b": 18}},
            {"name": "dee", "kbps": 400, "delay_ms": {"old": 15, "a": 15, "b": 18}},
            {"name": "eli", "kbps": 400, "delay_ms": {"old": 15, "a": 15, "b": 18}}
          ]},
          {"name": "board", "participants": [
            {"name": "fay", "kbps": 800, "delay_ms": {"old": 15, "a": 15, "b": 18}},
            {"name": "gus", "kbps": 800, "delay_ms": {"old": 15, "a": 15, "b": 18}},
            {"name": "hal", "kbps": 800, "delay_ms": {"old": 15, "a": 15, "b": 18}}
          ]},
          {"name": "chat", "participants": [
            {"name": "ivy", "kbps": 400, "delay_ms": {"old": 15, "a": 15, "b": 18}},
            {"name": "jo", "kbps": 400, "delay_ms": {"old": 15, "a": 15, "b": 18}}
          ]}
        ]
      }
      `
    expect run_command("plan -", input: input) == CommandResult {
      exit_code: 0,
      stdout: """
        10 of 10 can move from old.

        Meetings
          meeting  to      share  order
          standup  b    800 kbps  ann, bo
          sales    b    800 kbps  cy, dee, eli
          board    a   1600 kbps  fay, gus, hal
          chat     a    400 kbps  ivy, jo

        """,
    }
  })
}

test "plan says why each meeting stays whole on the source" with scenarios {
  with_examples(() => {
    input = `
      {
        "source": "old",
        "destinations": [
          {"name": "a", "bridge_kbps": 2000, "bridge_ms": 10, "capacity_kbps": 3000}
        ],
        "meetings": [
          {"name": "standup", "participants": [
            {"name": "ann", "kbps": 800, "delay_ms": {"old": 15, "a": 15}},
            {"name": "bo", "kbps": 800, "delay_ms": {"old": 15, "a": 15}}
          ]},
          {"name": "sales", "participants": [
            {"name": "cy", "kbps": 400, "delay_ms": {"old": 15, "a": 15}},
            {"name": "dee", "kbps": 400, "delay_ms": {"old": 15, "a": 15}},
            {"name": "eli", "kbps": 400, "delay_ms": {"old": 15, "a": 15}}
          ]},
          {"name": "board", "participants": [
            {"name": "fay", "kbps": 400, "delay_ms": {"old": 15, "a": 15}},
            {"name": "gus", "kbps": 400, "delay_ms": {"old": 15}},
            {"name": "hal", "kbps": 400, "delay_ms": {"old": 15, "a": 15}}
          ]},
          {"name": "demo", "participants": [
            {"name": "ivy", "kbps": 2400, "delay_ms": {"old": 15, "a": 15}},
            {"name": "jo", "kbps": 2400, "delay_ms": {"old": 15, "a": 15}}
          ]}
        ]
      }
      `
    expect run_command("plan -", input: input) == CommandResult {
      exit_code: 1,
      stdout: """
        3 of 10 can move from old.

        Meetings
          meeting  to     share  order
          sales    a   800 kbps  cy, dee, eli

        Couldn't move
          ann  no destination has room for standup
          bo   no destination has room for standup
          fay  stays with gus
          gus  has no link to a
          hal  stays with gus
          ivy  the bridge would need 2400 kbps, and has 2000
          jo   the bridge would need 2400 kbps, and has 2000

        """,
    }
  })
}

test "watching someone in another meeting is bad input" with scenarios {
  with_examples(() => {
    input = `
      {
        "source": "old",
        "destinations": [
          {"name": "a", "bridge_kbps": 1000, "bridge_ms": 10}
        ],
        "meetings": [
          {"name": "standup", "participants": [
            {"name": "ann", "kbps": 800, "delay_ms": {"old": 15, "a": 15}, "watches": ["bo", "dee"]},
            {"name": "bo", "kbps": 800, "delay_ms": {"old": 15, "a": 15}}
          ]},
          {"name": "sales", "participants": [
            {"name": "cy", "kbps": 800, "delay_ms": {"old": 15, "a": 15}},
            {"name": "dee", "kbps": 800, "delay_ms": {"old": 15, "a": 15}}
          ]}
        ]
      }
      `
    expect run_command("run -", input: input) == CommandResult {
      exit_code: 2,
      stderr: "movecall: ann can't watch dee, who is in another meeting\n",
    }
  })
}

test "meetings move side by side while their shares fit the bridge" with scenarios {
  with_examples(() => {
    input = `
      {
        "source": "old",
        "destinations": [
          {"name": "a", "bridge_kbps": 2000, "bridge_ms": 10}
        ],
        "meetings": [
          {"name": "standup", "participants": [
            {"name": "ann", "kbps": 800, "delay_ms": {"old": 15, "a": 15}},
            {"name": "bo", "kbps": 800, "delay_ms": {"old": 15, "a": 15}},
            {"name": "cy", "kbps": 800, "delay_ms": {"old": 15, "a": 15}}
          ]},
          {"name": "sales", "participants": [
            {"name": "dee", "kbps": 800, "delay_ms": {"old": 15, "a": 15}},
            {"name": "eli", "kbps": 800, "delay_ms": {"old": 15, "a": 15}}
          ]},
          {"name": "chat", "participants": [
            {"name": "fay", "kbps": 400, "delay_ms": {"old": 15, "a": 15}},
            {"name": "gus", "kbps": 400, "delay_ms": {"old": 15, "a": 15}}
          ]}
        ],
        "duration_ms": 3000,
        "mutes": [{"who": "dee", "muted_by": "host", "at_ms": 450}]
      }
      `
    expect run_command("run -", input: input) == CommandResult {
      exit_code: 0,
      stdout: """
        7 of 7 moved from old.

        Meetings
          meeting  to   moved
          standup  a   3 of 3
          sales    a   2 of 2
          chat     a   2 of 2

        Timeline
          0.000s  ann starts moving to a
          0.000s  fay starts moving to a
          0.250s  ann is confirmed, and leaves old
          0.250s  fay is confirmed, and leaves old
          0.300s  bo starts moving to a
          0.300s  gus starts moving to a
          0.450s  the host mutes dee
          0.550s  bo is confirmed, and leaves old
          0.550s  gus is confirmed, and leaves old
          0.600s  cy starts moving to a
          0.850s  cy is confirmed, and leaves old
          0.900s  dee starts moving to a
          1.150s  dee is confirmed, and leaves old
          1.200s  eli starts moving to a
          1.450s  eli is confirmed, and leaves old

        Gaps (1,196 packets played, 0 missed)
          none

        Bridge traffic
          direction  packets   total       peak      limit
          old to a       135  240 kB  2000 kbps  2000 kbps
          a to old        87  150 kB  2000 kbps  2000 kbps

        Couldn't move
          none

        """,
    }
  })
}

test "a meeting that's stuck halfway keeps its share" with scenarios {
  with_examples(() => {
    input = `
      {
        "source": "old",
        "destinations": [
          {"name": "a", "bridge_kbps": 2000, "bridge_ms": 10}
        ],
        "meetings": [
          {"name": "standup", "participants": [
            {"name": "ann", "kbps": 800, "delay_ms": {"old": 15, "a": 15}},
            {"name": "bo", "kbps": 800, "delay_ms": {"old": 15, "a": 15}},
            {"name": "cy", "kbps": 800, "delay_ms": {"old": 15, "a": 15}}
          ]},
          {"name": "sales", "participants": [
            {"name": "dee", "kbps": 800, "delay_ms": {"old": 15, "a": 15}},
            {"name": "eli", "kbps": 800, "delay_ms": {"old": 15, "a": 15}}
          ]},
          {"name": "chat", "participants": [
            {"name": "fay", "kbps": 400, "delay_ms": {"old": 15, "a": 15}},
            {"name": "gus", "kbps": 400, "delay_ms": {"old": 15, "a": 15}}
          ]}
        ],
        "duration_ms": 5000,
        "cuts": [{"between": ["cy", "a"], "at_ms": 0}]
      }
      `
    expect run_command("run -", input: input) == CommandResult {
      exit_code: 1,
      stdout: """
        4 of 7 moved from old.

        Meetings
          meeting  to   moved
          standup  a   2 of 3
          chat     a   2 of 2

        Timeline
          0.000s  the link between cy and a is cut
          0.000s  ann starts moving to a
          0.000s  fay starts moving to a
          0.250s  ann is confirmed, and leaves old
          0.250s  fay is confirmed, and leaves old
          0.300s  bo starts moving to a
          0.300s  gus starts moving to a
          0.550s  bo is confirmed, and leaves old
          0.550s  gus is confirmed, and leaves old
          0.600s  cy starts moving to a
          3.700s  cy isn't confirmed, and stays on old
          3.800s  cy starts moving to a

        Gaps (2,300 packets played, 0 missed)
          none

        Bridge traffic
          direction  packets   total       peak      limit
          old to a       309  588 kB  2000 kbps  2000 kbps
          a to old       495  966 kB  2000 kbps  2000 kbps

        Couldn't move
          cy   wasn't confirmed in 1 attempt
          dee  is waiting for standup to free the bridge
          eli  is waiting for standup to free the bridge

        """,
    }
  })
}

test "a split meeting still has its share after the controller restarts" with scenarios {
  with_examples(() => {
    input = `
      {
        "source": "old",
        "destinations": [
          {"name": "a", "bridge_kbps": 1600, "bridge_ms": 10}
        ],
        "meetings": [
          {"name": "chat", "participants": [
            {"name": "ann", "kbps": 400, "delay_ms": {"old": 15, "a": 15}},
            {"name": "bo", "kbps": 400, "delay_ms": {"old": 15, "a": 15}}
          ]},
          {"name": "standup", "participants": [
            {"name": "cy", "kbps": 800, "delay_ms": {"old": 15, "a": 15}},
            {"name": "dee", "kbps": 800, "delay_ms": {"old": 15, "a": 15}},
            {"name": "eli", "kbps": 800, "delay_ms": {"old": 15, "a": 15}}
          ]},
          {"name": "sales", "participants": [
            {"name": "fay", "kbps": 400, "delay_ms": {"old": 15, "a": 15}},
            {"name": "gus", "kbps": 400, "delay_ms": {"old": 15, "a": 15}},
            {"name": "hal", "kbps": 400, "delay_ms": {"old": 15, "a": 15}}
          ]}
        ],
        "duration_ms": 4000,
        "crashes": [{"node": "controller", "at_ms": 580, "for_ms": 1000}]
      }
      `
    expect run_command("run -", input: input) == CommandResult {
      exit_code: 0,
      stdout: """
        8 of 8 moved from old.

        Meetings
          meeting  to   moved
          chat     a   2 of 2
          standup  a   3 of 3
          sales    a   3 of 3

        Timeline
          0.000s  ann starts moving to a
          0.000s  fay starts moving to a
          0.250s  ann is confirmed, and leaves old
          0.250s  fay is confirmed, and leaves old
          0.300s  bo starts moving to a
          0.300s  gus starts moving to a
          0.550s  bo is confirmed, and leaves old
          0.550s  gus is confirmed, and leaves old
          0.580s  controller crashes
          1.580s  controller restarts
          1.600s  hal starts moving to a
          1.850s  hal is confirmed, and leaves old
          1.900s  cy starts moving to a
          2.150s  cy is confirmed, and leaves old
          2.200s  dee starts moving to a
          2.450s  dee is confirmed, and leaves old
          2.500s  eli starts moving to a
          2.750s  eli is confirmed, and leaves old

        Gaps (2,520 packets played, 0 missed)
          none

        Bridge traffic
          direction  packets   total       peak      limit
          old to a       330  405 kB  1600 kbps  1600 kbps
          a to old       300  363 kB  1600 kbps  1600 kbps

        Couldn't move
          none

        """,
    }
  })
}

test "a meeting whose first move is called off goes behind the others" with scenarios {
  with_examples(() => {
    input = `
      {
        "source": "old",
        "destinations": [
          {"name": "a", "bridge_kbps": 1000, "bridge_ms": 10}
        ],
        "meetings": [
          {"name": "standup", "participants": [
            {"name": "ann", "kbps": 800, "delay_ms": {"old": 15, "a": 15}},
            {"name": "bo", "kbps": 800, "delay_ms": {"old": 15, "a": 15}}
          ]},
          {"name": "sales", "participants": [
            {"name": "cy", "kbps": 800, "delay_ms": {"old": 15, "a": 15}},
            {"name": "dee", "kbps": 800, "delay_ms": {"old": 15, "a": 15}}
          ]}
        ],
        "duration_ms": 6000,
        "cuts": [{"between": ["ann", "a"], "at_ms": 0, "for_ms": 3500}],
        "crashes": [{"node": "a", "at_ms": 5000}]
      }
      `
    expect run_command("run -", input: input) == CommandResult {
      exit_code: 1,
      stdout: """
        4 of 4 moved from old.
        At the end, a or its bridge wasn't answering.

        Meetings
          meeting  to   moved
          standup  a   2 of 2
          sales    a   2 of 2

        Timeline
          0.000s  the link between ann and a is cut
          0.000s  ann starts moving to a
          3.100s  ann isn't confirmed, and stays on old
          3.200s  cy starts moving to a
          3.450s  cy is confirmed, and leaves old
          3.500s  the link between ann and a is back
          3.500s  dee starts moving to a
          3.750s  dee is confirmed, and leaves old
          3.800s  bo starts moving to a
          4.050s  bo is confirmed, and leaves old
          4.100s  ann starts moving to a
          4.350s  ann is confirmed, and leaves old
          5.000s  a crashes

        Gaps (1,000 packets played, 120 missed)
          watcher  gaps  missed  longest
          ann         1      30  600ms of bo, from 5.000s
          bo          1      30  600ms of ann, from 5.000s
          cy          1      30  600ms of dee, from 5.000s
          dee         1      30  600ms of cy, from 5.000s

        Bridge traffic
          direction  packets   total      peak      limit
          old to a       215  430 kB  800 kbps  1000 kbps
          a to old        48   96 kB  800 kbps  1000 kbps

        Couldn't move
          none

        """,
    }
  })
}

test "meetings leave a dead destination in turn, and are assigned afresh" with scenarios {
  with_examples(() => {
    input = `
      {
        "source": "old",
        "destinations": [
          {"name": "a", "bridge_kbps": 1000, "bridge_ms": 10},
          {"name": "b", "bridge_kbps": 1000, "bridge_ms": 10, "capacity_kbps": 2000}
        ],
        "meetings": [
          {"name": "standup", "participants": [
            {"name": "ann", "kbps": 800, "delay_ms": {"old": 15, "a": 15, "b": 18}},
            {"name": "bo", "kbps": 800, "delay_ms": {"old": 15, "a": 15, "b": 18}}
          ]},
          {"name": "sales", "participants": [
            {"name": "cy", "kbps": 800, "delay_ms": {"old": 15, "a": 15, "b": 18}},
            {"name": "dee", "kbps": 800, "delay_ms": {"old": 15, "a": 15, "b": 18}}
          ]}
        ],
        "duration_ms": 8000,
        "crashes": [{"node": "a", "at_ms": 2000}]
      }
      `
    expect run_command("run -", input: input) == CommandResult {
      exit_code: 1,
      stdout: """
        2 of 4 moved from old.

        Meetings
          meeting  to   moved
          standup  b   2 of 2

        Timeline
          0.000s  ann starts moving to a
          0.250s  ann is confirmed, and leaves old
          0.300s  bo starts moving to a
          0.550s  bo is confirmed, and leaves old
          0.600s  cy starts moving to a
          0.850s  cy is confirmed, and leaves old
          0.900s  dee starts moving to a
          1.150s  dee is confirmed, and leaves old
          2.000s  a crashes
          5.000s  bo starts moving to old
          5.250s  bo is confirmed, and leaves a
          5.300s  ann starts moving to old
          5.550s  ann is confirmed, and leaves a
          5.600s  ann starts moving to b
          5.600s  dee starts moving to old
          5.850s  dee is confirmed, and leaves a
          5.856s  ann is confirmed, and leaves old
          5.900s  bo starts moving to b
          5.900s  cy starts moving to old
          6.150s  cy is confirmed, and leaves a
          6.156s  bo is confirmed, and leaves old

        Gaps (776 packets played, 744 missed)
          watcher  gaps  missed  longest
          ann         1     170  3.4s of bo, from 2.000s
          bo          1     172  3.44s of ann, from 2.000s
          cy          1     200  4s of dee, from 2.000s
          dee         1     202  4.04s of cy, from 2.000s

        Bridge traffic
          direction  packets   total      peak      limit
          old to a       108  216 kB  800 kbps  1000 kbps
          a to old        48   96 kB  800 kbps  1000 kbps
          old to b        30   60 kB  800 kbps  1000 kbps
          b to old        24   48 kB  800 kbps  1000 kbps

        Couldn't move
          cy   no destination has room for sales
          dee  no destination has room for sales

        """,
    }
  })
}

test "a meeting whose share is 0 kbps isn't named as the one to free the bridge" with scenarios {
  with_examples(() => {
    input = `
      {
        "source": "old",
        "destinations": [{"name": "new", "bridge_kbps": 800, "bridge_ms": 10}],
        "meetings": [
          {"name": "lobby", "participants": [
            {"name": "ann", "kbps": 800, "delay_ms": {"old": 15, "new": 15}}
          ]},
          {"name": "standup", "participants": [
            {"name": "bo", "kbps": 800, "delay_ms": {"old": 15, "new": 15}},
            {"name": "cy", "kbps": 800, "delay_ms": {"old": 15, "new": 15}}
          ]},
          {"name": "sales", "participants": [
            {"name": "dee", "kbps": 800, "delay_ms": {"old": 15, "new": 15}},
            {"name": "eli", "kbps": 800, "delay_ms": {"old": 15, "new": 15}}
          ]}
        ],
        "crashes": [{"node": "ann", "at_ms": 0}, {"node": "cy", "at_ms": 0}],
        "duration_ms": 5000
      }
      `
    expect run_command("run -", input: input) == CommandResult {
      exit_code: 1,
      stdout: """
        1 of 5 moved from old.

        Meetings
          meeting  to    moved
          standup  new  1 of 2

        Timeline
          0.000s  ann crashes
          0.000s  cy crashes
          0.000s  ann starts moving to new
          0.000s  bo starts moving to new
          0.250s  bo is confirmed, and leaves old
          0.300s  cy starts moving to new
          3.100s  ann isn't confirmed, and stays on old
          3.200s  ann starts moving to new
          3.400s  cy isn't confirmed, and stays on old
          3.500s  cy starts moving to new

        Gaps (460 packets played, 460 missed)
          watcher  gaps  missed  longest
          bo          1     230  4.6s of cy, from 0.000s
          cy          1     230  4.6s of bo, from 0.000s

        Bridge traffic
          direction   packets   total      peak     limit
          new to old      243  486 kB  800 kbps  800 kbps

        Couldn't move
          ann  wasn't confirmed in 1 attempt
          cy   wasn't confirmed in 1 attempt
          dee  is waiting for standup to free the bridge
          eli  is waiting for standup to free the bridge

        """,
    }
  })
}

test "an all-hands crosses a bridge that couldn't carry its muted audience" with scenarios {
  with_examples(() => {
    expect run_command("plan allhands.json") == CommandResult {
      stdout: """
        12 of 12 can move from old to new.

        Order, and the load on the bridge (limit 8000 kbps each way)
          step  who    to new     to old
             1  ann  800 kbps   800 kbps
             2  bo   800 kbps  1600 kbps
             3  cy     0 kbps  1600 kbps
             4  dee    0 kbps  1600 kbps
             5  eli    0 kbps  1600 kbps
             6  fay    0 kbps  1600 kbps
             7  gus    0 kbps  1600 kbps
             8  hal    0 kbps  1600 kbps
             9  ida    0 kbps  1600 kbps
            10  jo     0 kbps  1600 kbps
            11  kit    0 kbps  1600 kbps
            12  lou    0 kbps  1600 kbps

        """,
    }
  })
}

test "an audience moves without a gap, to a destination with just enough for the speakers"
    with scenarios {
  with_examples(() => {
    input = `
      {
        "source": "old",
        "destinations": [
          {"name": "new", "bridge_kbps": 1500, "bridge_ms": 10, "capacity_kbps": 6000}
        ],
        "participants": [
          {"name": "ann", "kbps": 900, "delay_ms": {"old": 15, "new": 15}},
          {"name": "bo", "kbps": 600, "delay_ms": {"old": 15, "new": 15}},
          {"name": "cy", "kbps": 800, "delay_ms": {"old": 15, "new": 15}},
          {"name": "dee", "kbps": 800, "delay_ms": {"old": 15, "new": 15}},
          {"name": "eli", "kbps": 800, "delay_ms": {"old": 15, "new": 15}}
        ],
        "mutes": [
          {"who": "cy", "muted_by": "host", "at_ms": 0},
          {"who": "dee", "muted_by": "host", "at_ms": 0},
          {"who": "eli", "muted_by": "host", "at_ms": 0}
        ],
        "duration_ms": 3000
      }
      `
    expect run_command("run -", input: input) == CommandResult {
      stdout: """
        5 of 5 moved from old to new.

        Timeline
          0.000s  the host mutes cy
          0.000s  the host mutes dee
          0.000s  the host mutes eli
          0.000s  ann starts moving to new
          0.250s  ann is confirmed, and leaves old
          0.300s  bo starts moving to new
          0.550s  bo is confirmed, and leaves old
          0.600s  cy starts moving to new
          0.850s  cy is confirmed, and leaves old
          0.900s  dee starts moving to new
          1.150s  dee is confirmed, and leaves old
          1.200s  eli starts moving to new
          1.450s  eli is confirmed, and leaves old

        Gaps (1,052 packets played, 0 missed)
          none

        Bridge traffic
          direction   packets   total       peak      limit
          old to new       30   45 kB   600 kbps  1500 kbps
          new to old      123  237 kB  1500 kbps  1500 kbps

        Couldn't move
          none

        """,
    }
  })
}

test "what the audience watches counts against a capacity" with scenarios {
  with_examples(() => {
    input = `
      {
        "source": "old",
        "destinations": [
          {"name": "new", "bridge_kbps": 1500, "bridge_ms": 10, "capacity_kbps": 5999}
        ],
        "participants": [
          {"name": "ann", "kbps": 900, "delay_ms": {"old": 15, "new": 15}},
          {"name": "bo", "kbps": 600, "delay_ms": {"old": 15, "new": 15}},
          {"name": "cy", "kbps": 800, "delay_ms": {"old": 15, "new": 15}},
          {"name": "dee", "kbps": 800, "delay_ms": {"old": 15, "new": 15}},
          {"name": "eli", "kbps": 800, "delay_ms": {"old": 15, "new": 15}}
        ],
        "mutes": [
          {"who": "cy", "muted_by": "host", "at_ms": 0},
          {"who": "dee", "muted_by": "host", "at_ms": 0},
          {"who": "eli", "muted_by": "host", "at_ms": 0}
        ]
      }
      `
    expect run_command("plan -", input: input) == CommandResult {
      exit_code: 1,
      stdout: """
        4 of 5 can move from old to new.

        Order, and the load on the bridge (limit 1500 kbps each way)
          step  who    to new     to old
             1  ann  600 kbps   900 kbps
             2  bo   600 kbps  1500 kbps
             3  cy     0 kbps  1500 kbps
             4  dee    0 kbps  1500 kbps

        Couldn't move
          eli  new would have to send 6000 kbps, which is over its capacity

        """,
    }
  })
}

test "a later mute frees nothing, and nor does a person's own" with scenarios {
  with_examples(() => {
    input = `
      {
        "source": "old",
        "destinations": [{"name": "new", "bridge_kbps": 3200, "bridge_ms": 10}],
        "participants": [
          {"name": "ann", "kbps": 900, "delay_ms": {"old": 15, "new": 15}},
          {"name": "bo", "kbps": 600, "delay_ms": {"old": 15, "new": 15}},
          {"name": "cy", "kbps": 800, "delay_ms": {"old": 15, "new": 15}},
          {"name": "dee", "kbps": 800, "delay_ms": {"old": 15, "new": 15}},
          {"name": "eli", "kbps": 800, "delay_ms": {"old": 15, "new": 15}}
        ],
        "mutes": [
          {"who": "cy", "muted_by": "host", "at_ms": 0},
          {"who": "dee", "muted_by": "host", "at_ms": 1},
          {"who": "eli", "muted_by": "participant", "at_ms": 0}
        ]
      }
      `
    expect run_command("plan -", input: input) == CommandResult {
      stdout: """
        5 of 5 can move from old to new.

        Order, and the load on the bridge (limit 3200 kbps each way)
          step  who     to new     to old
             1  ann  2200 kbps   900 kbps
             2  bo   2200 kbps  1500 kbps
             3  cy   1600 kbps  1500 kbps
             4  dee  1600 kbps  2300 kbps
             5  eli   800 kbps  2300 kbps

        """,
    }
  })
}

test "the audience needs a link, and the rule on delay covers its streams" with scenarios {
  with_examples(() => {
    input = `
      {
        "source": "old",
        "destinations": [{"name": "new", "bridge_kbps": 1500, "bridge_ms": 10}],
        "participants": [
          {"name": "ann", "kbps": 900, "delay_ms": {"old": 15, "new": 15}},
          {"name": "bo", "kbps": 600, "delay_ms": {"old": 15, "new": 15}},
          {"name": "cy", "kbps": 800, "delay_ms": {"old": 15, "new": 390}},
          {"name": "dee", "kbps": 800, "delay_ms": {"old": 15}}
        ],
        "mutes": [
          {"who": "cy", "muted_by": "host", "at_ms": 0},
          {"who": "dee", "muted_by": "host", "at_ms": 0}
        ]
      }
      `
    expect run_command("plan -", input: input) == CommandResult {
      exit_code: 1,
      stdout: """
        2 of 4 can move from old to new.

        Order, and the load on the bridge (limit 1500 kbps each way)
          step  who    to new     to old
             1  ann  600 kbps   900 kbps
             2  bo   600 kbps  1500 kbps

        Couldn't move
          cy   a stream could take 405ms, and is played after 400ms
          dee  has no link to new

        """,
    }
  })
}

test "a meeting's share and room leave out its audience" with scenarios {
  with_examples(() => {
    input = `
      {
        "source": "old",
        "destinations": [
          {"name": "new", "bridge_kbps": 1400, "bridge_ms": 10, "capacity_kbps": 3000}
        ],
        "meetings": [
          {"name": "allhands", "participants": [
            {"name": "ann", "kbps": 800, "delay_ms": {"old": 15, "new": 15}},
            {"name": "bo", "kbps": 800, "delay_ms": {"old": 15, "new": 15}},
            {"name": "cy", "kbps": 800, "delay_ms": {"old": 15, "new": 15}},
            {"name": "dee", "kbps": 800, "delay_ms": {"old": 15, "new": 15}}
          ]},
          {"name": "sales", "participants": [
            {"name": "eli", "kbps": 600, "delay_ms": {"old": 15, "new": 15}},
            {"name": "fay", "kbps": 600, "delay_ms": {"old": 15, "new": 15}}
          ]}
        ],
        "mutes": [
          {"who": "bo", "muted_by": "host", "at_ms": 0},
          {"who": "cy", "muted_by": "host", "at_ms": 0},
          {"who": "dee", "muted_by": "host", "at_ms": 0},
          {"who": "fay", "muted_by": "host", "at_ms": 0}
        ]
      }
      `
    expect run_command("plan -", input: input) == CommandResult {
      stdout: """
        6 of 6 can move from old.

        Meetings
          meeting   to      share  order
          allhands  new  800 kbps  ann, bo, cy, dee
          sales     new  600 kbps  eli, fay

        """,
    }
  })
}

test "meetings move side by side in the bandwidth that their audiences don't need" with scenarios {
  with_examples(() => {
    input = `
      {
        "source": "old",
        "destinations": [
          {"name": "new", "bridge_kbps": 1400, "bridge_ms": 10, "capacity_kbps": 3000}
        ],
        "meetings": [
          {"name": "allhands", "participants": [
            {"name": "ann", "kbps": 800, "delay_ms": {"old": 15, "new": 15}},
            {"name": "bo", "kbps": 800, "delay_ms": {"old": 15, "new": 15}},
            {"name": "cy", "kbps": 800, "delay_ms": {"old": 15, "new": 15}},
            {"name": "dee", "kbps": 800, "delay_ms": {"old": 15, "new": 15}}
          ]},
          {"name": "sales", "participants": [
            {"name": "eli", "kbps": 600, "delay_ms": {"old": 15, "new": 15}},
            {"name": "fay", "kbps": 600, "delay_ms": {"old": 15, "new": 15}}
          ]}
        ],
        "mutes": [
          {"who": "bo", "muted_by": "host", "at_ms": 0},
          {"who": "cy", "muted_by": "host", "at_ms": 0},
          {"who": "dee", "muted_by": "host", "at_ms": 0},
          {"who": "fay", "muted_by": "host", "at_ms": 0}
        ],
        "duration_ms": 3000
      }
      `
    expect run_command("run -", input: input) == CommandResult {
      stdout: """
        6 of 6 moved from old.

        Meetings
          meeting   to    moved
          allhands  new  4 of 4
          sales     new  2 of 2

        Timeline
          0.000s  the host mutes bo
          0.000s  the host mutes cy
          0.000s  the host mutes dee
          0.000s  the host mutes fay
          0.000s  ann starts moving to new
          0.000s  eli starts moving to new
          0.250s  ann is confirmed, and leaves old
          0.250s  eli is confirmed, and leaves old
          0.300s  bo starts moving to new
          0.300s  fay starts moving to new
          0.550s  bo is confirmed, and leaves old
          0.550s  fay is confirmed, and leaves old
          0.600s  cy starts moving to new
          0.850s  cy is confirmed, and leaves old
          0.900s  dee starts moving to new
          1.150s  dee is confirmed, and leaves old

        Gaps (530 packets played, 0 missed)
          none

        Bridge traffic
          direction   packets   total       peak      limit
          new to old       78  144 kB  1400 kbps  1400 kbps

        Couldn't move
          none

        """,
    }
  })
}

// At 0 kbps all twelve would have moved, and cy would then take new over its capacity.
test "someone whom the host unmutes before the end keeps their full rate" with scenarios {
  with_examples(() => {
    (_, file) = examples.first_where(((name, _)) => name == "allhands.json") else panic("no file")
    input = file.utf8_lossy()
      .replace(`"bridge_ms": 10`, `"bridge_ms": 10, "capacity_kbps": 17600`)
      .replace(`"mutes"`, `"duration_ms": 6000, "mutes"`)
    expect run_command("run -", input: input).exit_code == 0

    lifted = input.replace(`"who": "cy"`, `"who": "cy", "for_ms": 5000`)
    later =
      input.replace(`"cy", "muted_by": "host", "at_ms": 0`, `"cy", "muted_by": "host", "at_ms": 1`)
    expect run_command("plan -", input: lifted) == run_command("plan -", input: later)

    report = run_command("run -", input: lifted)
    expect report.exit_code == 1 and report.stdout.starts_with("8 of 12 moved from old to new.")
    expect report.stdout.contains(" 0 missed)")
  })
}

// Twenty people watch their teacher, and the last of them is far from b and c.
fn class_entry(id: Int) -> Text {
  people = List.filled_by(20, at => {
    watches = if at == 0 { "" } else { "\"m{id}p0\"" }
    far = if at == 19 { 450 } else { 15 }
    """
      \{"name": "m{id}p{at}", "kbps": 500, "watches": [{watches}],
        "delay_ms": \{"old": 15, "a": 15, "b": {far}, "c": {far}}}
      """
  })

  "\{\"name\": \"m{id}\", \"participants\": [{people.join(", ")}]}"
}

// Forty searches would take far longer than a test may.
test "plan doesn't search the orders for spares that one student is too far from" with scenarios {
  with_examples(() => {
    input = """
      \{
        "source": "old",
        "destinations": [
          \{"name": "a", "bridge_kbps": 100000, "bridge_ms": 10},
          \{"name": "b", "bridge_kbps": 100000, "bridge_ms": 10},
          \{"name": "c", "bridge_kbps": 100000, "bridge_ms": 10}
        ],
        "meetings": [{List.filled_by(20, class_entry).join(", ")}]
      }
      """
    var stdout = "400 of 400 can move from old.\n\nMeetings\n  meeting  to     share  order\n"
    for id in 0..20 {
      order = List.filled_by(20, at => "m{id}p{at}").join(", ")
      stdout += "  {"m{id}".pad_end(7)}  a   500 kbps  {order}\n"
    }

    expect run_command("plan -", input: input) == CommandResult { stdout }
  })
}
