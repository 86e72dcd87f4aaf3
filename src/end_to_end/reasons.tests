// Why a report says that someone couldn't move.
import server/scenarios { CommandResult }
import ./inputs {
  Destination, Input, ann_and_bo, crash, cut, near_trio, people, person, plan, run, usual,
  usual_and_spare, wide_new, wide_spare,
}

with scenarios

// Only bo can move, and each of the others has a different obstacle.
const one_of_each_obstacle = Input {
  destinations: [Destination { name: "new", bridge_kbps: 300, bridge_ms: 20, capacity_kbps: 700 }],
  participants: [
    person("ann", 100, [("old", 10)], watches: []),
    person("bo", 100, [("old", 10), ("new", 10)], watches: ["ann"]),
    person("cy", 100, [("old", 10), ("new", 390)], watches: ["ann"]),
    person("dee", 900, [("old", 10), ("new", 10)], watches: []),
    person("eli", 100, [("old", 10), ("new", 10)], watches: ["dee"]),
  ],
}

test "plan says why each person can't move, and exits with 1" {
  expect plan(one_of_each_obstacle) == CommandResult {
    exit_code: 1,
    stdout: """
      1 of 5 can move from old to new.

      Order, and the load on the bridge (limit 300 kbps each way)
        step  who    to new  to old
           1  bo   100 kbps  0 kbps

      Couldn't move
        ann  has no link to new
        cy   a stream could take 420ms, and is played after 400ms
        dee  the bridge would need 900 kbps, and has 300
        eli  new would have to send 1000 kbps, which is over its capacity

      """,
  }
}

test "run says why each person is left" {
  hurried = run(Input { ..one_of_each_obstacle, duration_ms: 0 }).stdout
  expect hurried.contains("ann  has no link to new\n  bo   ran out of time\n")

  dead = run(Input { ..one_of_each_obstacle, crashes: [crash("new", at_ms: 0)] }).stdout
  expect dead.contains("At the end, new or its bridge wasn't answering.\n")
  expect dead.contains("bo   had no working destination\n")
}

test "the mover and those after them run out of time" {
  input = Input { ..near_trio, duration_ms: 500 }
  expect run(input) == CommandResult {
    exit_code: 1,
    stdout: """
      1 of 3 moved from old to new.

      Timeline
        0.000s  ann starts moving to new
        0.250s  ann is confirmed, and leaves old
        0.300s  bo starts moving to new

      Gaps (30 packets played, 0 missed)
        none

      Bridge traffic
        direction   packets  total       peak      limit
        old to new       48  60 kB  1000 kbps  2000 kbps
        new to old       21  27 kB  1000 kbps  2000 kbps

      Couldn't move
        bo  ran out of time
        cy  ran out of time

      """,
  }
}

test "someone who can only go second is waiting for the one whose move keeps failing" {
  input = Input {
    participants: [
      person("ann", 500, [("old", 90), ("new", 150)]),
      person("bo", 500, [("old", 90), ("new", 20)]),
    ],
    cuts: [cut("bo", "new", at_ms: 0)],
    playout_ms: 200,
    duration_ms: 5000,
  }

  expect run(input) == CommandResult {
    exit_code: 1,
    stdout: """
      0 of 2 moved from old to new.

      Timeline
        0.000s  the link between bo and new is cut
        0.000s  bo starts moving to new
        3.600s  bo isn't confirmed, and stays on old
        3.700s  bo starts moving to new

      Gaps (480 packets played, 0 missed)
        none

      Bridge traffic
        direction   packets   total      peak      limit
        old to new      241  302 kB  500 kbps  2000 kbps

      Couldn't move
        ann  is waiting for bo to move first
        bo   wasn't confirmed in 1 attempt

      """,
  }
}

test "a failing move is retried, and counted, only while its destination works" {
  input = Input {
    ..ann_and_bo,
    crashes: [crash("new", at_ms: 0, for_ms: 20_000)],
    cuts: [cut("ann", "new", at_ms: 0)],
  }

  expect run(input) == CommandResult {
    exit_code: 1,
    stdout: """
      1 of 2 moved from old to new.

      Timeline
         0.000s  new crashes
         0.000s  the link between ann and new is cut
         0.000s  ann starts moving to new
         3.100s  ann isn't confirmed, and stays on old
        20.000s  new restarts
        20.100s  ann starts moving to new
        23.200s  ann isn't confirmed, and stays on old
        23.300s  bo starts moving to new
        23.560s  bo is confirmed, and leaves old
        23.600s  ann starts moving to new
        26.700s  ann isn't confirmed, and stays on old
        26.800s  ann starts moving to new
        29.900s  ann isn't confirmed, and stays on old

      Gaps (2,960 packets played, 0 missed)
        none

      Bridge traffic
        direction   packets     total      peak      limit
        old to new      644  1,288 kB  800 kbps  2000 kbps
        new to old      327    654 kB  800 kbps  2000 kbps

      Couldn't move
        ann  wasn't confirmed in 4 attempts

      """,
  }
}

test "a failed move back to the source isn't counted as an attempt to leave it" {
  input = Input {
    ..ann_and_bo,
    crashes: [crash("new", at_ms: 1000, for_ms: 12_000)],
    cuts: [cut("bo", "old", at_ms: 1000, for_ms: 11_000)],
    duration_ms: 13_200,
  }

  report = run(input).stdout
  expect report.count("bo isn't confirmed, and stays on new") == 2
  expect report.ends_with("  ann  ran out of time\n  bo   ran out of time\n")
}

// Everyone has moved when ann crashes, and then new does.
const ann_is_stuck_on_new = Input {
  destinations: [wide_new],
  participants: people(["ann", "bo", "cy"], 800, usual),
  crashes: [crash("ann", at_ms: 1500), crash("new", at_ms: 2000)],
  duration_ms: 15_000,
}

test "nobody is said to wait for someone who's stuck if no other destination works" {
  expect run(ann_is_stuck_on_new) == CommandResult {
    exit_code: 1,
    stdout: """
      1 of 3 moved from old to new.
      At the end, new or its bridge wasn't answering.

      Timeline
         0.000s  ann starts moving to new
         0.260s  ann is confirmed, and leaves old
         0.300s  bo starts moving to new
         0.560s  bo is confirmed, and leaves old
         0.600s  cy starts moving to new
         0.860s  cy is confirmed, and leaves old
         1.500s  ann crashes
         2.000s  new crashes
         5.000s  cy starts moving to old
         5.260s  cy is confirmed, and leaves new
         5.300s  bo starts moving to old
         5.560s  bo is confirmed, and leaves new
         5.600s  ann starts moving to old
         8.700s  ann isn't confirmed, and stays on new
         8.800s  ann starts moving to old
        11.900s  ann isn't confirmed, and stays on new
        12.000s  ann starts moving to old

      Gaps (1,376 packets played, 3,004 missed)
        watcher  gaps  missed  longest
        ann         2   1,350  13.5s of bo, from 1.100s
        bo          2     826  13.1s of ann, from 1.500s
        cy          2     828  13.1s of ann, from 1.500s

      Bridge traffic
        direction   packets     total       peak       limit
        old to new    1,044  2,088 kB  1600 kbps  10000 kbps
        new to old       61    122 kB  1600 kbps  10000 kbps

      Couldn't move
        bo  had no working destination
        cy  had no working destination

      """,
  }
}

test "those who can't go on to a working destination are told who is stuck on a dead one" {
  input = Input {
    ..ann_is_stuck_on_new,
    destinations: [wide_new, wide_spare],
    participants: people(["ann", "bo", "cy"], 800, usual_and_spare),
  }

  expect run(input) == CommandResult {
    exit_code: 1,
    stdout: """
      1 of 3 moved from old to new.
      At the end, new or its bridge wasn't answering.

      Timeline
         0.000s  ann starts moving to new
         0.260s  ann is confirmed, and leaves old
         0.300s  bo starts moving to new
         0.560s  bo is confirmed, and leaves old
         0.600s  cy starts moving to new
         0.860s  cy is confirmed, and leaves old
         1.500s  ann crashes
         2.000s  new crashes
         5.000s  cy starts moving to old
         5.260s  cy is confirmed, and leaves new
         5.300s  bo starts moving to old
         5.560s  bo is confirmed, and leaves new
         5.600s  ann starts moving to old
         8.700s  ann isn't confirmed, and stays on new
         8.800s  ann starts moving to old
        11.900s  ann isn't confirmed, and stays on new
        12.000s  ann starts moving to old

      Gaps (1,376 packets played, 3,004 missed)
        watcher  gaps  missed  longest
        ann         2   1,350  13.5s of bo, from 1.100s
        bo          2     826  13.1s of ann, from 1.500s
        cy          2     828  13.1s of ann, from 1.500s

      Bridge traffic
        direction   packets     total       peak       limit
        old to new    1,044  2,088 kB  1600 kbps  10000 kbps
        new to old       61    122 kB  1600 kbps  10000 kbps

      Couldn't move
        bo  is waiting for ann to leave new
        cy  is waiting for ann to leave new

      """,
  }
}

test "those whom a better destination would take are told who is stuck on a worse one" {
  input = Input {
    destinations: [wide_new, wide_spare],
    participants: people(["ann", "bo"], 800, usual_and_spare) + [person("cy", 800, usual)],
    crashes: [crash("new", at_ms: 0, for_ms: 9000), crash("ann", at_ms: 8000)],
    duration_ms: 20_000,
  }

  expect run(input) == CommandResult {
    exit_code: 1,
    stdout: """
      1 of 3 moved from old to spare.

      Timeline
         0.000s  new crashes
         0.000s  ann starts moving to new
         3.100s  ann isn't confirmed, and stays on old
         3.200s  ann starts moving to spare
         3.460s  ann is confirmed, and leaves old
         3.500s  bo starts moving to spare
         3.760s  bo is confirmed, and leaves old
         8.000s  ann crashes
         9.000s  new restarts
         9.100s  bo starts moving to old
         9.360s  bo is confirmed, and leaves spare
         9.400s  ann starts moving to old
        12.500s  ann isn't confirmed, and stays on spare
        12.600s  ann starts moving to old
        15.700s  ann isn't confirmed, and stays on spare
        15.800s  ann starts moving to old
        18.900s  ann isn't confirmed, and stays on spare
        19.000s  ann starts moving to old

      Gaps (3,520 packets played, 2,360 missed)
        watcher  gaps  missed  longest
        ann         2   1,200  12s of bo, from 7.600s
        bo          1     580  11.6s of ann, from 8.000s
        cy          1     580  11.6s of ann, from 8.000s

      Bridge traffic
        direction     packets     total       peak       limit
        old to new        310    620 kB  1600 kbps  10000 kbps
        old to spare    1,406  2,812 kB  1600 kbps  10000 kbps
        spare to old      521  1,042 kB  1600 kbps  10000 kbps

      Couldn't move
        bo  is waiting for ann to leave spare
        cy  is waiting for ann to leave spare

      """,
  }
}
