// Runs in which a relay crashes, or a bridge is cut.
import server/scenarios { CommandResult }
import ./inputs { Destination, Input, ann_and_bo, crash, cut, near_pair, pair_with_a_spare, run }

with scenarios

test "a destination that's dead from the start is tried once" {
  input = Input { ..ann_and_bo, crashes: [crash("new", at_ms: 0)] }
  expect run(input) == CommandResult {
    exit_code: 1,
    stdout: """
      0 of 2 moved from old to new.
      At the end, new or its bridge wasn't answering.

      Timeline
        0.000s  new crashes
        0.000s  ann starts moving to new
        3.100s  ann isn't confirmed, and stays on old

      Gaps (2,960 packets played, 0 missed)
        none

      Bridge traffic
        direction   packets   total      peak      limit
        old to new      155  310 kB  800 kbps  2000 kbps

      Couldn't move
        ann  had no working destination
        bo   had no working destination

      """,
  }
}

test "a destination whose bridge is cut from the start is tried once" {
  input = Input { ..ann_and_bo, cuts: [cut("old", "new", at_ms: 0)] }
  expect run(input) == CommandResult {
    exit_code: 1,
    stdout: """
      0 of 2 moved from old to new.
      At the end, new or its bridge wasn't answering.

      Timeline
        0.000s  the link between old and new is cut
        0.000s  ann starts moving to new
        3.100s  ann isn't confirmed, and stays on old

      Gaps (2,960 packets played, 0 missed)
        none

      Bridge traffic
        direction   packets   total      peak      limit
        old to new      155  310 kB  800 kbps  2000 kbps
        new to old      148  296 kB  800 kbps  2000 kbps

      Couldn't move
        ann  had no working destination
        bo   had no working destination

      """,
  }
}

test "people who have come back from a dead destination stay on the source" {
  input = Input { ..ann_and_bo, crashes: [crash("new", at_ms: 5000)] }
  expect run(input) == CommandResult {
    exit_code: 1,
    stdout: """
      0 of 2 moved from old to new.
      At the end, new or its bridge wasn't answering.

      Timeline
        0.000s  ann starts moving to new
        0.260s  ann is confirmed, and leaves old
        0.300s  bo starts moving to new
        0.560s  bo is confirmed, and leaves old
        5.000s  new crashes
        8.000s  bo starts moving to old
        8.260s  bo is confirmed, and leaves new
        8.300s  ann starts moving to old
        8.560s  ann is confirmed, and leaves new

      Gaps (2,616 packets played, 344 missed)
        watcher  gaps  missed  longest
        ann         1     171  3.42s of bo, from 4.980s
        bo          1     173  3.46s of ann, from 4.980s

      Bridge traffic
        direction   packets   total      peak      limit
        old to new       53  106 kB  800 kbps  2000 kbps
        new to old       23   46 kB  800 kbps  2000 kbps

      Couldn't move
        ann  had no working destination
        bo   had no working destination

      """,
  }
}

test "a destination that crashed too late to be noticed fails the run" {
  input = Input { ..ann_and_bo, crashes: [crash("new", at_ms: 27_500)] }
  expect run(input) == CommandResult {
    exit_code: 1,
    stdout: """
      2 of 2 moved from old to new.
      At the end, new or its bridge wasn't answering.

      Timeline
         0.000s  ann starts moving to new
         0.260s  ann is confirmed, and leaves old
         0.300s  bo starts moving to new
         0.560s  bo is confirmed, and leaves old
        27.500s  new crashes

      Gaps (2,748 packets played, 212 missed)
        watcher  gaps  missed  longest
        ann         1     106  2.12s of bo, from 27.480s
        bo          1     106  2.12s of ann, from 27.480s

      Bridge traffic
        direction   packets  total      peak      limit
        old to new       30  60 kB  800 kbps  2000 kbps
        new to old       23  46 kB  800 kbps  2000 kbps

      Couldn't move
        none

      """,
  }
}

test "moves begin again as soon as the destination is back" {
  input = Input { ..ann_and_bo, crashes: [crash("new", at_ms: 0, for_ms: 20_000)] }
  expect run(input) == CommandResult {
    exit_code: 0,
    stdout: """
      2 of 2 moved from old to new.

      Timeline
         0.000s  new crashes
         0.000s  ann starts moving to new
         3.100s  ann isn't confirmed, and stays on old
        20.000s  new restarts
        20.100s  ann starts moving to new
        20.360s  ann is confirmed, and leaves old
        20.400s  bo starts moving to new
        20.660s  bo is confirmed, and leaves old

      Gaps (2,960 packets played, 0 missed)
        none

      Bridge traffic
        direction   packets   total      peak      limit
        old to new      185  370 kB  800 kbps  2000 kbps
        new to old       23   46 kB  800 kbps  2000 kbps

      Couldn't move
        none

      """,
  }
}

test "moves begin again as soon as another destination is back" {
  input = Input {
    ..pair_with_a_spare,
    destinations: [Destination { name: "new" }, Destination { name: "spare" }],
    crashes: [crash("new", at_ms: 0), crash("spare", at_ms: 0, for_ms: 10_000)],
  }

  expect run(input) == CommandResult {
    exit_code: 0,
    stdout: """
      2 of 2 moved from old to spare.

      Timeline
         0.000s  new crashes
         0.000s  spare crashes
         0.000s  ann starts moving to new
         3.100s  ann isn't confirmed, and stays on old
        10.000s  spare restarts
        10.100s  ann starts moving to spare
        10.360s  ann is confirmed, and leaves old
        10.400s  bo starts moving to spare
        10.660s  bo is confirmed, and leaves old

      Gaps (2,960 packets played, 0 missed)
        none

      Bridge traffic
        direction     packets   total      peak      limit
        old to new        155  310 kB  800 kbps  2000 kbps
        old to spare       30   60 kB  800 kbps  2000 kbps
        spare to old       23   46 kB  800 kbps  2000 kbps

      Couldn't move
        none

      """,
  }
}

test "a cut bridge doesn't matter once everyone has moved" {
  input = Input {
    ..ann_and_bo,
    crashes: [crash("controller", at_ms: 1000)],
    cuts: [cut("old", "new", at_ms: 2000)],
  }

  expect run(input) == CommandResult {
    exit_code: 0,
    stdout: """
      2 of 2 moved from old to new.
      At the end, the controller was down.

      Timeline
        0.000s  ann starts moving to new
        0.260s  ann is confirmed, and leaves old
        0.300s  bo starts moving to new
        0.560s  bo is confirmed, and leaves old
        1.000s  controller crashes
        2.000s  the link between old and new is cut

      Gaps (2,960 packets played, 0 missed)
        none

      Bridge traffic
        direction   packets  total      peak      limit
        old to new       30  60 kB  800 kbps  2000 kbps
        new to old       23  46 kB  800 kbps  2000 kbps

      Couldn't move
        none

      """,
  }
}

test "if the source dies midway, the mover leaves it once it seems dead" {
  input = Input { ..near_pair, crashes: [crash("old", at_ms: 280)], duration_ms: 6000 }
  expect run(input) == CommandResult {
    exit_code: 0,
    stdout: """
      2 of 2 moved from old to new.

      Timeline
        0.000s  ann starts moving to new
        0.250s  ann is confirmed, and leaves old
        0.280s  old crashes
        0.300s  bo starts moving to new
        3.450s  bo is confirmed, and leaves old

      Gaps (546 packets played, 14 missed)
        watcher  gaps  missed  longest
        ann         1       8  160ms of bo, from 0.280s
        bo          1       6  120ms of ann, from 0.280s

      Bridge traffic
        direction   packets   total      peak      limit
        old to new       13   17 kB  500 kbps  2000 kbps
        new to old      169  212 kB  500 kbps  2000 kbps

      Couldn't move
        none

      """,
  }
}
