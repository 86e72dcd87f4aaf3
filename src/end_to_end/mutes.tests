// Runs in which someone is muted, and what that does to the gaps.
import server/scenarios { CommandResult }
import ./inputs {
  Destination, Input, crash, cut, host_mute, near, near_pair, own_mute, person, run, usual,
  wide_new,
}

with scenarios

test "a person's own mute and the host's are separate, and neither makes a gap" {
  input = Input {
    ..near_pair,
    mutes: [own_mute("ann", at_ms: 100, for_ms: 1900), host_mute("ann", at_ms: 1000, for_ms: 2000)],
    duration_ms: 5000,
  }

  expect run(input) == CommandResult {
    exit_code: 0,
    stdout: """
      2 of 2 moved from old to new.

      Timeline
        0.000s  ann starts moving to new
        0.100s  ann mutes
        0.250s  ann is confirmed, and leaves old
        0.300s  bo starts moving to new
        0.550s  bo is confirmed, and leaves old
        1.000s  the host mutes ann
        2.000s  ann unmutes
        3.000s  the host unmutes ann

      Gaps (308 packets played, 0 missed)
        none

      Bridge traffic
        direction   packets  total      peak      limit
        old to new       30  38 kB  500 kbps  2000 kbps

      Couldn't move
        none

      """,
  }
}

test "a host's mute holds while the speaker's new relay hasn't heard of it" {
  input = Input {
    destinations: [Destination { ..wide_new, bridge_ms: 300 }],
    participants: [person("ann", 800, usual), person("bo", 800, [("old", 0), ("new", 150)])],
    mutes: [host_mute("ann", at_ms: 1400)],
    cuts: [cut("controller", "new", at_ms: 1400)],
    playout_ms: 1000,
    duration_ms: 4000,
  }

  expect run(input) == CommandResult {
    exit_code: 0,
    stdout: """
      2 of 2 moved from old to new.

      Timeline
        0.000s  ann starts moving to new
        0.860s  ann is confirmed, and leaves old
        0.900s  bo starts moving to new
        1.400s  the host mutes ann
        1.400s  the link between controller and new is cut
        1.620s  bo is confirmed, and leaves old

      Gaps (206 packets played, 0 missed)
        none

      Bridge traffic
        direction   packets   total      peak       limit
        old to new       85  170 kB  800 kbps  10000 kbps
        new to old       75  150 kB  800 kbps  10000 kbps

      Couldn't move
        none

      """,
  }
}

test "the host's mute and unmute reach a source that the controller can't" {
  input = Input {
    participants: [
      person("ann", 500, [("old", 15)]),
      person("bo", 500, near),
      person("cy", 500, [("old", 15)]),
    ],
    mutes: [host_mute("cy", at_ms: 1000, for_ms: 2000), host_mute("ann", at_ms: 2000)],
    cuts: [cut("controller", "old", at_ms: 1500)],
    duration_ms: 4000,
  }

  expect run(input) == CommandResult {
    exit_code: 1,
    stdout: """
      1 of 3 moved from old to new.

      Timeline
        0.000s  bo starts moving to new
        0.250s  bo is confirmed, and leaves old
        1.000s  the host mutes cy
        1.500s  the link between controller and old is cut
        2.000s  the host mutes ann
        3.000s  the host unmutes cy

      Gaps (703 packets played, 0 missed)
        none

      Bridge traffic
        direction   packets   total       peak      limit
        old to new      193  242 kB  1000 kbps  2000 kbps
        new to old      193  242 kB   500 kbps  2000 kbps

      Couldn't move
        ann  has no link to new
        cy   has no link to new

      """,
  }
}

test "packets that a client refuses because of a mute are no gap" {
  input = Input {
    destinations: [wide_new],
    participants: [person("ann", 800, usual), person("bo", 800, [("old", 300), ("new", 20)])],
    mutes: [host_mute("bo", at_ms: 700, for_ms: 200)],
    playout_ms: 1000,
    duration_ms: 4000,
  }

  expect run(input) == CommandResult {
    exit_code: 0,
    stdout: """
      2 of 2 moved from old to new.

      Timeline
        0.000s  ann starts moving to new
        0.260s  ann is confirmed, and leaves old
        0.300s  bo starts moving to new
        0.700s  the host mutes bo
        0.860s  bo is confirmed, and leaves old
        0.900s  the host unmutes bo

      Gaps (274 packets played, 0 missed)
        none

      Bridge traffic
        direction   packets  total      peak       limit
        new to old       38  76 kB  800 kbps  10000 kbps
        old to new       22  44 kB  800 kbps  10000 kbps

      Couldn't move
        none

      """,
  }
}

test "a lifted mute doesn't hide that its speaker has crashed" {
  input = Input {
    ..near_pair,
    mutes: [host_mute("ann", at_ms: 1000, for_ms: 1000)],
    crashes: [crash("ann", at_ms: 1500)],
  }

  expect run(input) == CommandResult {
    exit_code: 0,
    stdout: """
      2 of 2 moved from old to new.

      Timeline
        0.000s  ann starts moving to new
        0.250s  ann is confirmed, and leaves old
        0.300s  bo starts moving to new
        0.550s  bo is confirmed, and leaves old
        1.000s  the host mutes ann
        1.500s  ann crashes
        2.000s  the host unmutes ann

      Gaps (106 packets played, 2,805 missed)
        watcher  gaps  missed  longest
        ann         1   1,425  28.5s of bo, from 1.100s
        bo          1   1,380  27.6s of ann, from 2.000s

      Bridge traffic
        direction   packets  total      peak      limit
        old to new       30  38 kB  500 kbps  2000 kbps
        new to old       24  30 kB  500 kbps  2000 kbps

      Couldn't move
        none

      """,
  }
}

test "a lifted mute doesn't hide a cut link, and the wait for the unmute is no gap" {
  input = Input {
    ..near_pair,
    mutes: [host_mute("ann", at_ms: 1000, for_ms: 1000)],
    cuts: [cut("ann", "new", at_ms: 1500, for_ms: 1500)],
    duration_ms: 5000,
  }

  expect run(input) == CommandResult {
    exit_code: 0,
    stdout: """
      2 of 2 moved from old to new.

      Timeline
        0.000s  ann starts moving to new
        0.250s  ann is confirmed, and leaves old
        0.300s  bo starts moving to new
        0.550s  bo is confirmed, and leaves old
        1.000s  the host mutes ann
        1.500s  the link between ann and new is cut
        2.000s  the host unmutes ann
        3.000s  the link between ann and new is back

      Gaps (284 packets played, 125 missed)
        watcher  gaps  missed  longest
        ann         1      75  1.5s of bo, from 1.500s
        bo          1      50  1s of ann, from 2.000s

      Bridge traffic
        direction   packets  total      peak      limit
        old to new       30  38 kB  500 kbps  2000 kbps
        new to old       24  30 kB  500 kbps  2000 kbps

      Couldn't move
        none

      """,
  }
}

test "a mover who can't be told of the move isn't on the new relay, so their gap shows" {
  input = Input {
    ..near_pair,
    mutes: [host_mute("bo", at_ms: 0, for_ms: 2000)],
    cuts: [cut("bo", "controller", at_ms: 0), cut("bo", "old", at_ms: 200)],
    duration_ms: 6000,
  }

  expect run(input) == CommandResult {
    exit_code: 1,
    stdout: """
      1 of 2 moved from old to new.

      Timeline
        0.000s  the host mutes bo
        0.000s  the link between bo and controller is cut
        0.000s  ann starts moving to new
        0.200s  the link between bo and old is cut
        0.250s  ann is confirmed, and leaves old
        0.300s  bo starts moving to new
        2.000s  the host unmutes bo
        3.400s  bo isn't confirmed, and stays on old
        3.500s  bo starts moving to new

      Gaps (11 packets played, 450 missed)
        watcher  gaps  missed  longest
        ann         1     180  3.6s of bo, from 2.000s
        bo          1     270  5.4s of ann, from 0.200s

      Bridge traffic
        direction   packets   total      peak      limit
        new to old      293  367 kB  500 kbps  2000 kbps

      Couldn't move
        bo  wasn't confirmed in 1 attempt

      """,
  }
}
