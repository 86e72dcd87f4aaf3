// Runs in which signals are lost, repeated or out of date.
import server/scenarios { CommandResult }
import ./inputs { Input, Network, crash, cut, host_mute, near_pair, near_trio, run }

with scenarios

test "a late repeat doesn't move someone whose new link has been cut" {
  input = Input {
    ..near_pair,
    network: Network { signal_repeat_percent: 100 },
    cuts: [cut("ann", "new", at_ms: 200)],
    duration_ms: 5000,
  }

  expect run(input) == CommandResult {
    exit_code: 1,
    stdout: """
      1 of 2 moved from old to new.

      Timeline
        0.000s  ann starts moving to new
        0.200s  the link between ann and new is cut
        3.300s  ann isn't confirmed, and stays on old
        3.400s  bo starts moving to new
        3.650s  bo is confirmed, and leaves old
        3.700s  ann starts moving to new

      Gaps (460 packets played, 0 missed)
        none

      Bridge traffic
        direction   packets   total      peak      limit
        old to new      244  305 kB  500 kbps  2000 kbps
        new to old       76   95 kB  500 kbps  2000 kbps

      Couldn't move
        ann  wasn't confirmed in 1 attempt

      """,
  }
}

test "a late repeat doesn't move someone to a relay that has crashed" {
  input = Input {
    ..near_pair,
    network: Network { signal_repeat_percent: 100 },
    crashes: [crash("new", at_ms: 200)],
    duration_ms: 5000,
  }

  expect run(input) == CommandResult {
    exit_code: 1,
    stdout: """
      0 of 2 moved from old to new.
      At the end, new or its bridge wasn't answering.

      Timeline
        0.000s  ann starts moving to new
        0.200s  new crashes
        3.200s  ann isn't confirmed, and stays on old

      Gaps (460 packets played, 0 missed)
        none

      Bridge traffic
        direction   packets   total      peak      limit
        old to new      160  200 kB  500 kbps  2000 kbps
        new to old        3    4 kB  500 kbps  2000 kbps

      Couldn't move
        ann  had no working destination
        bo   had no working destination

      """,
  }
}

test "nobody is moved over a bridge that was last confirmed seconds ago" {
  input = Input {
    ..near_pair,
    crashes: [crash("ann", at_ms: 0, for_ms: 2500)],
    cuts: [cut("old", "new", at_ms: 200)],
    duration_ms: 5000,
  }

  expect run(input) == CommandResult {
    exit_code: 1,
    stdout: """
      0 of 2 moved from old to new.
      At the end, new or its bridge wasn't answering.

      Timeline
        0.000s  ann crashes
        0.000s  ann starts moving to new
        0.200s  the link between old and new is cut
        2.500s  ann restarts
        3.100s  ann isn't confirmed, and stays on old
        3.200s  bo starts moving to new
        3.300s  bo isn't confirmed, and stays on old

      Gaps (208 packets played, 252 missed)
        watcher  gaps  missed  longest
        ann         1     125  2.5s of bo, from 0.000s
        bo          1     127  2.54s of ann, from 0.000s

      Bridge traffic
        direction   packets   total      peak      limit
        old to new      160  200 kB  500 kbps  2000 kbps
        new to old       24   30 kB  500 kbps  2000 kbps

      Couldn't move
        ann  had no working destination
        bo   had no working destination

      """,
  }
}

test "a seed decides the luck of every signal, packet and blank on a rough network" {
  input = Input {
    ..near_trio,
    network: Network {
      jitter_ms: 10,
      signal_loss_percent: 20,
      signal_repeat_percent: 20,
      packet_loss_percent: 1,
    },
    mutes: [host_mute("cy", at_ms: 450, for_ms: 1000)],
    cuts: [cut("controller", "old", at_ms: 200)],
    duration_ms: 5000,
  }

  expect run(input, seed: 7) == CommandResult {
    exit_code: 0,
    stdout: """
      3 of 3 moved from old to new.

      Timeline
        0.000s  ann starts moving to new
        0.200s  the link between controller and old is cut
        0.450s  the host mutes cy
        0.552s  ann is confirmed, and leaves old
        0.600s  bo starts moving to new
        1.065s  bo is confirmed, and leaves old
        1.100s  cy starts moving to new
        1.450s  the host unmutes cy
        1.558s  cy is confirmed, and leaves old

      Gaps (1,270 packets played, 26 missed)
        watcher  gaps  missed  longest
        ann        10      10  20ms of bo, from 0.160s
        bo          8       8  20ms of cy, from 0.220s
        cy          8       8  20ms of ann, from 0.180s

      Bridge traffic
        direction   packets   total       peak      limit
        old to new       98  123 kB  1000 kbps  2000 kbps
        new to old      100  125 kB  1000 kbps  2000 kbps

      Couldn't move
        none

      """,
  }
}
