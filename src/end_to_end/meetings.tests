// Several meetings that share the bridges and the destinations.
import server/scenarios { CommandResult }
import ./inputs {
  Destination, Input, Links, Meeting, crash, cut, host_mute, meeting, near, people, person, plan,
  run,
}

with scenarios

const to_a: Links = [("old", 15), ("a", 15)]
const to_a_and_b: Links = [("old", 15), ("a", 15), ("b", 18)]

test "plan gives meetings their second choices if more people then move" {
  input = Input {
    destinations: [
      Destination { name: "a", bridge_kbps: 4000, capacity_kbps: 5600 },
      Destination { name: "b", bridge_kbps: 4000, capacity_kbps: 4000 },
    ],
    meetings: [
      meeting("standup", people(["ann", "bo"], 800, to_a_and_b)),
      meeting("sales", people(["cy", "dee", "eli"], 400, to_a_and_b)),
      meeting("board", people(["fay", "gus", "hal"], 800, to_a_and_b)),
      meeting("chat", people(["ivy", "jo"], 400, to_a_and_b)),
    ],
  }

  expect plan(input) == CommandResult {
    exit_code: 0,
    stdout: """
      10 of 10 can move from old.

      Meetings
        meeting  to      share  order
        standup  b    800 kbps  ann, bo
        sales    b    800 kbps  cy, dee, eli
        board    a   1600 kbps  fay, gus, hal
        chat     a    400 kbps  ivy, jo

      """,
  }
}

test "plan says why each meeting stays whole on the source" {
  board = [person("fay", 400, to_a), person("gus", 400, [("old", 15)]), person("hal", 400, to_a)]
  input = Input {
    destinations: [Destination { name: "a", capacity_kbps: 3000 }],
    meetings: [
      meeting("standup", people(["ann", "bo"], 800, to_a)),
      meeting("sales", people(["cy", "dee", "eli"], 400, to_a)),
      meeting("board", board),
      meeting("demo", people(["ivy", "jo"], 2400, to_a)),
    ],
  }

  expect plan(input) == CommandResult {
    exit_code: 1,
    stdout: """
      3 of 10 can move from old.

      Meetings
        meeting  to     share  order
        sales    a   800 kbps  cy, dee, eli

      Couldn't move
        ann  no destination has room for standup
        bo   no destination has room for standup
        fay  stays with gus
        gus  has no link to a
        hal  stays with gus
        ivy  the bridge would need 2400 kbps, and has 2000
        jo   the bridge would need 2400 kbps, and has 2000

      """,
  }
}

test "watching someone in another meeting is bad input" {
  ann = person("ann", 800, to_a, watches: ["bo", "dee"])
  input = Input {
    destinations: [Destination { name: "a", bridge_kbps: 1000 }],
    meetings: [
      meeting("standup", [ann, person("bo", 800, to_a)]),
      meeting("sales", people(["cy", "dee"], 800, to_a)),
    ],
  }

  expect run(input) == CommandResult {
    exit_code: 2,
    stderr: "movecall: ann can't watch dee, who is in another meeting\n",
  }
}

// The bridge has 2000 kbps, and the shares are 1600, 800 and 400.
const three_meetings = Input {
  destinations: [Destination { name: "a" }],
  meetings: [
    meeting("standup", people(["ann", "bo", "cy"], 800, to_a)),
    meeting("sales", people(["dee", "eli"], 800, to_a)),
    meeting("chat", people(["fay", "gus"], 400, to_a)),
  ],
}

test "meetings move side by side while their shares fit the bridge" {
  input = Input { ..three_meetings, mutes: [host_mute("dee", at_ms: 450)], duration_ms: 3000 }
  expect run(input) == CommandResult {
    exit_code: 0,
    stdout: """
      7 of 7 moved from old.

      Meetings
        meeting  to   moved
        standup  a   3 of 3
        sales    a   2 of 2
        chat     a   2 of 2

      Timeline
        0.000s  ann starts moving to a
        0.000s  fay starts moving to a
        0.250s  ann is confirmed, and leaves old
        0.250s  fay is confirmed, and leaves old
        0.300s  bo starts moving to a
        0.300s  gus starts moving to a
        0.450s  the host mutes dee
        0.550s  bo is confirmed, and leaves old
        0.550s  gus is confirmed, and leaves old
        0.600s  cy starts moving to a
        0.850s  cy is confirmed, and leaves old
        0.900s  dee starts moving to a
        1.150s  dee is confirmed, and leaves old
        1.200s  eli starts moving to a
        1.450s  eli is confirmed, and leaves old

      Gaps (1,196 packets played, 0 missed)
        none

      Bridge traffic
        direction  packets   total       peak      limit
        old to a       135  240 kB  2000 kbps  2000 kbps
        a to old        87  150 kB  2000 kbps  2000 kbps

      Couldn't move
        none

      """,
  }
}

test "a meeting that's stuck halfway keeps its share" {
  input = Input { ..three_meetings, cuts: [cut("cy", "a", at_ms: 0)], duration_ms: 5000 }
  expect run(input) == CommandResult {
    exit_code: 1,
    stdout: """
      4 of 7 moved from old.

      Meetings
        meeting  to   moved
        standup  a   2 of 3
        chat     a   2 of 2

      Timeline
        0.000s  the link between cy and a is cut
        0.000s  ann starts moving to a
        0.000s  fay starts moving to a
        0.250s  ann is confirmed, and leaves old
        0.250s  fay is confirmed, and leaves old
        0.300s  bo starts moving to a
        0.300s  gus starts moving to a
        0.550s  bo is confirmed, and leaves old
        0.550s  gus is confirmed, and leaves old
        0.600s  cy starts moving to a
        3.700s  cy isn't confirmed, and stays on old
        3.800s  cy starts moving to a

      Gaps (2,300 packets played, 0 missed)
        none

      Bridge traffic
        direction  packets   total       peak      limit
        old to a       309  588 kB  2000 kbps  2000 kbps
        a to old       495  966 kB  2000 kbps  2000 kbps

      Couldn't move
        cy   wasn't confirmed in 1 attempt
        dee  is waiting for standup to free the bridge
        eli  is waiting for standup to free the bridge

      """,
  }
}

test "a split meeting still has its share after the controller restarts" {
  input = Input {
    destinations: [Destination { name: "a", bridge_kbps: 1600 }],
    meetings: [
      meeting("chat", people(["ann", "bo"], 400, to_a)),
      meeting("standup", people(["cy", "dee", "eli"], 800, to_a)),
      meeting("sales", people(["fay", "gus", "hal"], 400, to_a)),
    ],
    crashes: [crash("controller", at_ms: 580, for_ms: 1000)],
    duration_ms: 4000,
  }

  expect run(input) == CommandResult {
    exit_code: 0,
    stdout: """
      8 of 8 moved from old.

      Meetings
        meeting  to   moved
        chat     a   2 of 2
        standup  a   3 of 3
        sales    a   3 of 3

      Timeline
        0.000s  ann starts moving to a
        0.000s  fay starts moving to a
        0.250s  ann is confirmed, and leaves old
        0.250s  fay is confirmed, and leaves old
        0.300s  bo starts moving to a
        0.300s  gus starts moving to a
        0.550s  bo is confirmed, and leaves old
        0.550s  gus is confirmed, and leaves old
        0.580s  controller crashes
        1.580s  controller restarts
        1.600s  hal starts moving to a
        1.850s  hal is confirmed, and leaves old
        1.900s  cy starts moving to a
        2.150s  cy is confirmed, and leaves old
        2.200s  dee starts moving to a
        2.450s  dee is confirmed, and leaves old
        2.500s  eli starts moving to a
        2.750s  eli is confirmed, and leaves old

      Gaps (2,520 packets played, 0 missed)
        none

      Bridge traffic
        direction  packets   total       peak      limit
        old to a       330  405 kB  1600 kbps  1600 kbps
        a to old       300  363 kB  1600 kbps  1600 kbps

      Couldn't move
        none

      """,
  }
}

// Each has a share of 800 kbps, and a room of 1600.
fn standup_and_sales(links: Links) -> List<Meeting> {
  [
    meeting("standup", people(["ann", "bo"], 800, links)),
    meeting("sales", people(["cy", "dee"], 800, links)),
  ]
}

test "a meeting whose first move is called off goes behind the others" {
  input = Input {
    destinations: [Destination { name: "a", bridge_kbps: 1000 }],
    meetings: standup_and_sales(to_a),
    cuts: [cut("ann", "a", at_ms: 0, for_ms: 3500)],
    crashes: [crash("a", at_ms: 5000)],
    duration_ms: 6000,
  }

  expect run(input) == CommandResult {
    exit_code: 1,
    stdout: """
      4 of 4 moved from old.
      At the end, a or its bridge wasn't answering.

      Meetings
        meeting  to   moved
        standup  a   2 of 2
        sales    a   2 of 2

      Timeline
        0.000s  the link between ann and a is cut
        0.000s  ann starts moving to a
        3.100s  ann isn't confirmed, and stays on old
        3.200s  cy starts moving to a
        3.450s  cy is confirmed, and leaves old
        3.500s  the link between ann and a is back
        3.500s  dee starts moving to a
        3.750s  dee is confirmed, and leaves old
        3.800s  bo starts moving to a
        4.050s  bo is confirmed, and leaves old
        4.100s  ann starts moving to a
        4.350s  ann is confirmed, and leaves old
        5.000s  a crashes

      Gaps (1,000 packets played, 120 missed)
        watcher  gaps  missed  longest
        ann         1      30  600ms of bo, from 5.000s
        bo          1      30  600ms of ann, from 5.000s
        cy          1      30  600ms of dee, from 5.000s
        dee         1      30  600ms of cy, from 5.000s

      Bridge traffic
        direction  packets   total      peak      limit
        old to a       215  430 kB  800 kbps  1000 kbps
        a to old        48   96 kB  800 kbps  1000 kbps

      Couldn't move
        none

      """,
  }
}

test "meetings leave a dead destination in turn, and are assigned afresh" {
  input = Input {
    destinations: [
      Destination { name: "a", bridge_kbps: 1000 },
      Destination { name: "b", bridge_kbps: 1000, capacity_kbps: 2000 },
    ],
    meetings: standup_and_sales(to_a_and_b),
    crashes: [crash("a", at_ms: 2000)],
    duration_ms: 8000,
  }

  expect run(input) == CommandResult {
    exit_code: 1,
    stdout: """
      2 of 4 moved from old.

      Meetings
        meeting  to   moved
        standup  b   2 of 2

      Timeline
        0.000s  ann starts moving to a
        0.250s  ann is confirmed, and leaves old
        0.300s  bo starts moving to a
        0.550s  bo is confirmed, and leaves old
        0.600s  cy starts moving to a
        0.850s  cy is confirmed, and leaves old
        0.900s  dee starts moving to a
        1.150s  dee is confirmed, and leaves old
        2.000s  a crashes
        5.000s  bo starts moving to old
        5.250s  bo is confirmed, and leaves a
        5.300s  ann starts moving to old
        5.550s  ann is confirmed, and leaves a
        5.600s  ann starts moving to b
        5.600s  dee starts moving to old
        5.850s  dee is confirmed, and leaves a
        5.856s  ann is confirmed, and leaves old
        5.900s  bo starts moving to b
        5.900s  cy starts moving to old
        6.150s  cy is confirmed, and leaves a
        6.156s  bo is confirmed, and leaves old

      Gaps (776 packets played, 744 missed)
        watcher  gaps  missed  longest
        ann         1     170  3.4s of bo, from 2.000s
        bo          1     172  3.44s of ann, from 2.000s
        cy          1     200  4s of dee, from 2.000s
        dee         1     202  4.04s of cy, from 2.000s

      Bridge traffic
        direction  packets   total      peak      limit
        old to a       108  216 kB  800 kbps  1000 kbps
        a to old        48   96 kB  800 kbps  1000 kbps
        old to b        30   60 kB  800 kbps  1000 kbps
        b to old        24   48 kB  800 kbps  1000 kbps

      Couldn't move
        cy   no destination has room for sales
        dee  no destination has room for sales

      """,
  }
}

test "a meeting whose share is 0 kbps isn't named as the one to free the bridge" {
  input = Input {
    destinations: [Destination { name: "new", bridge_kbps: 800 }],
    meetings: [
      meeting("lobby", [person("ann", 800, near)]),
      meeting("standup", people(["bo", "cy"], 800, near)),
      meeting("sales", people(["dee", "eli"], 800, near)),
    ],
    crashes: [crash("ann", at_ms: 0), crash("cy", at_ms: 0)],
    duration_ms: 5000,
  }

  expect run(input) == CommandResult {
    exit_code: 1,
    stdout: """
      1 of 5 moved from old.

      Meetings
        meeting  to    moved
        standup  new  1 of 2

      Timeline
        0.000s  ann crashes
        0.000s  cy crashes
        0.000s  ann starts moving to new
        0.000s  bo starts moving to new
        0.250s  bo is confirmed, and leaves old
        0.300s  cy starts moving to new
        3.100s  ann isn't confirmed, and stays on old
        3.200s  ann starts moving to new
        3.400s  cy isn't confirmed, and stays on old
        3.500s  cy starts moving to new

      Gaps (460 packets played, 460 missed)
        watcher  gaps  missed  longest
        bo          1     230  4.6s of cy, from 0.000s
        cy          1     230  4.6s of bo, from 0.000s

      Bridge traffic
        direction   packets   total      peak     limit
        new to old      243  486 kB  800 kbps  800 kbps

      Couldn't move
        ann  wasn't confirmed in 1 attempt
        cy   wasn't confirmed in 1 attempt
        dee  is waiting for standup to free the bridge
        eli  is waiting for standup to free the bridge

      """,
  }
}
