// Runs in which the controller crashes, or is cut from the source.
import server/scenarios { CommandResult }
import ./inputs {
  Input, ann_and_bo, crash, cut, example, pair_with_a_spare, person, run, usual, wide_new,
}

with scenarios

test "a finished move is a success, even if the controller then crashes" {
  input = Input { ..ann_and_bo, crashes: [crash("controller", at_ms: 1000)] }
  expect run(input) == CommandResult {
    exit_code: 0,
    stdout: """
      2 of 2 moved from old to new.
      At the end, the controller was down.

      Timeline
        0.000s  ann starts moving to new
        0.260s  ann is confirmed, and leaves old
        0.300s  bo starts moving to new
        0.560s  bo is confirmed, and leaves old
        1.000s  controller crashes

      Gaps (2,960 packets played, 0 missed)
        none

      Bridge traffic
        direction   packets  total      peak      limit
        old to new       30  60 kB  800 kbps  2000 kbps
        new to old       23  46 kB  800 kbps  2000 kbps

      Couldn't move
        none

      """,
  }
}

test "a move that a crashed controller left unfinished is put down to it" {
  input = Input { ..ann_and_bo, crashes: [crash("controller", at_ms: 400)] }
  expect run(input) == CommandResult {
    exit_code: 1,
    stdout: """
      1 of 2 moved from old to new.
      At the end, the controller was down.

      Timeline
        0.000s  ann starts moving to new
        0.260s  ann is confirmed, and leaves old
        0.300s  bo starts moving to new
        0.400s  controller crashes

      Gaps (2,960 packets played, 0 missed)
        none

      Bridge traffic
        direction   packets     total      peak      limit
        old to new    1,499  2,998 kB  800 kbps  2000 kbps
        new to old    1,492  2,984 kB  800 kbps  2000 kbps

      Couldn't move
        bo  had no working controller

      """,
  }
}

test "a controller that never ran isn't taken to have chosen the first destination" {
  input = Input { ..example("fallback.json"), crashes: [crash("controller", at_ms: 0)] }
  report = run(input).stdout
  expect report.starts_with("0 of 5 moved from frankfurt to paris.\n")
  expect report.count("had no working controller") == 5
}

test "a crashed controller and a cut bridge are both reported" {
  input = Input {
    ..ann_and_bo,
    crashes: [crash("controller", at_ms: 400)],
    cuts: [cut("old", "new", at_ms: 29_000)],
  }

  expect run(input) == CommandResult {
    exit_code: 1,
    stdout: """
      1 of 2 moved from old to new.
      At the end, the controller was down.
      At the end, new or its bridge wasn't answering.

      Timeline
         0.000s  ann starts moving to new
         0.260s  ann is confirmed, and leaves old
         0.300s  bo starts moving to new
         0.400s  controller crashes
        29.000s  the link between old and new is cut

      Gaps (2,960 packets played, 0 missed)
        none

      Bridge traffic
        direction   packets     total      peak      limit
        old to new    1,499  2,998 kB  800 kbps  2000 kbps
        new to old    1,492  2,984 kB  800 kbps  2000 kbps

      Couldn't move
        bo  had no working destination

      """,
  }
}

test "a restarted controller tries a dead destination until it gives up again" {
  input = Input {
    ..ann_and_bo,
    crashes: [crash("new", at_ms: 0), crash("controller", at_ms: 5000, for_ms: 1000)],
  }

  expect run(input) == CommandResult {
    exit_code: 1,
    stdout: """
      0 of 2 moved from old to new.
      At the end, new or its bridge wasn't answering.

      Timeline
        0.000s  new crashes
        0.000s  ann starts moving to new
        3.100s  ann isn't confirmed, and stays on old
        5.000s  controller crashes
        6.000s  controller restarts
        6.000s  ann starts moving to new
        9.100s  ann isn't confirmed, and stays on old

      Gaps (2,960 packets played, 0 missed)
        none

      Bridge traffic
        direction   packets   total      peak      limit
        old to new      310  620 kB  800 kbps  2000 kbps

      Couldn't move
        ann  had no working destination
        bo   had no working destination

      """,
  }
}

test "people leave a dead destination by a source that only its bridges show to work" {
  input = Input {
    ..pair_with_a_spare,
    cuts: [cut("controller", "old", at_ms: 0)],
    crashes: [crash("new", at_ms: 5000)],
  }

  expect run(input) == CommandResult {
    exit_code: 0,
    stdout: """
      2 of 2 moved from old to spare.

      Timeline
        0.000s  the link between controller and old is cut
        0.000s  ann starts moving to new
        0.360s  ann is confirmed, and leaves old
        0.400s  bo starts moving to new
        0.760s  bo is confirmed, and leaves old
        5.000s  new crashes
        8.000s  bo starts moving to old
        8.260s  bo is confirmed, and leaves new
        8.300s  ann starts moving to old
        8.560s  ann is confirmed, and leaves new
        8.600s  ann starts moving to spare
        8.960s  ann is confirmed, and leaves old
        9.000s  bo starts moving to spare
        9.360s  bo is confirmed, and leaves old

      Gaps (2,616 packets played, 344 missed)
        watcher  gaps  missed  longest
        ann         1     171  3.42s of bo, from 4.980s
        bo          1     173  3.46s of ann, from 4.980s

      Bridge traffic
        direction     packets   total      peak       limit
        old to new         65  130 kB  800 kbps  10000 kbps
        new to old         33   66 kB  800 kbps  10000 kbps
        old to spare       37   74 kB  800 kbps  10000 kbps
        spare to old       33   66 kB  800 kbps  10000 kbps

      Couldn't move
        none

      """,
  }
}

test "a move waits for the bridge, even if the controller can't reach the source" {
  input = Input {
    destinations: [wide_new],
    participants: [person("ann", 800, usual), person("bo", 800, [("old", 250), ("new", 20)])],
    cuts: [cut("controller", "old", at_ms: 0), cut("ann", "new", at_ms: 0, for_ms: 6000)],
  }

  expect run(input) == CommandResult {
    exit_code: 0,
    stdout: """
      2 of 2 moved from old to new.

      Timeline
        0.000s  the link between controller and old is cut
        0.000s  the link between ann and new is cut
        0.000s  ann starts moving to new
        4.000s  ann isn't confirmed, and stays on old
        4.100s  bo starts moving to new
        4.660s  bo is confirmed, and leaves old
        4.700s  ann starts moving to new
        6.000s  the link between ann and new is back
        6.160s  ann is confirmed, and leaves old

      Gaps (2,960 packets played, 0 missed)
        none

      Bridge traffic
        direction   packets   total      peak       limit
        old to new      295  590 kB  800 kbps  10000 kbps
        new to old       98  196 kB  800 kbps  10000 kbps

      Couldn't move
        none

      """,
  }
}

test "a cut bridge is passed over, even if the controller can't reach the source" {
  input = Input {
    ..pair_with_a_spare,
    cuts: [cut("controller", "old", at_ms: 0), cut("old", "new", at_ms: 0)],
  }

  expect run(input) == CommandResult {
    exit_code: 0,
    stdout: """
      2 of 2 moved from old to spare.

      Timeline
        0.000s  the link between controller and old is cut
        0.000s  the link between old and new is cut
        0.000s  ann starts moving to new
        3.100s  ann isn't confirmed, and stays on old
        3.200s  ann starts moving to spare
        3.560s  ann is confirmed, and leaves old
        3.600s  bo starts moving to spare
        3.960s  bo is confirmed, and leaves old

      Gaps (2,960 packets played, 0 missed)
        none

      Bridge traffic
        direction     packets   total      peak       limit
        old to new        156  312 kB  800 kbps  10000 kbps
        new to old        148  296 kB  800 kbps  10000 kbps
        old to spare       37   74 kB  800 kbps  10000 kbps
        spare to old       33   66 kB  800 kbps  10000 kbps

      Couldn't move
        none

      """,
  }
}
