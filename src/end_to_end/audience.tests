// An audience, whom the host keeps muted throughout, needs no bandwidth for its streams.
import server/scenarios { CommandResult }
import ./inputs {
  Destination, Input, Mute, Participant, example, host_mute, meeting, near, own_mute, people,
  person, plan, run,
}

with scenarios

fn muted_throughout(names: [Text]) -> List<Mute> { names.map(name => host_mute(name, at_ms: 0)) }

const speakers: List<Participant> = [person("ann", 900, near), person("bo", 600, near)]

// The bridge and the destination have just enough for the two speakers.
const talk = Input {
  destinations: [Destination { name: "new", bridge_kbps: 1500, capacity_kbps: 6000 }],
  participants: speakers + people(["cy", "dee", "eli"], 800, near),
  mutes: muted_throughout(["cy", "dee", "eli"]),
}

test "an audience moves without a gap, to a destination with just enough for the speakers" {
  input = Input { ..talk, duration_ms: 3000 }
  expect run(input) == CommandResult {
    stdout: """
      5 of 5 moved from old to new.

      Timeline
        0.000s  the host mutes cy
        0.000s  the host mutes dee
        0.000s  the host mutes eli
        0.000s  ann starts moving to new
        0.250s  ann is confirmed, and leaves old
        0.300s  bo starts moving to new
        0.550s  bo is confirmed, and leaves old
        0.600s  cy starts moving to new
        0.850s  cy is confirmed, and leaves old
        0.900s  dee starts moving to new
        1.150s  dee is confirmed, and leaves old
        1.200s  eli starts moving to new
        1.450s  eli is confirmed, and leaves old

      Gaps (1,052 packets played, 0 missed)
        none

      Bridge traffic
        direction   packets   total       peak      limit
        old to new       30   45 kB   600 kbps  1500 kbps
        new to old      123  237 kB  1500 kbps  1500 kbps

      Couldn't move
        none

      """,
  }
}

test "what the audience watches counts against a capacity" {
  input = Input {
    ..talk,
    destinations: [Destination { name: "new", bridge_kbps: 1500, capacity_kbps: 5999 }],
  }

  expect plan(input) == CommandResult {
    exit_code: 1,
    stdout: """
      4 of 5 can move from old to new.

      Order, and the load on the bridge (limit 1500 kbps each way)
        step  who    to new     to old
           1  ann  600 kbps   900 kbps
           2  bo   600 kbps  1500 kbps
           3  cy     0 kbps  1500 kbps
           4  dee    0 kbps  1500 kbps

      Couldn't move
        eli  new would have to send 6000 kbps, which is over its capacity

      """,
  }
}

test "a later mute frees nothing, and nor does a person's own" {
  input = Input {
    ..talk,
    destinations: [Destination { name: "new", bridge_kbps: 3200 }],
    mutes: [host_mute("cy", at_ms: 0), host_mute("dee", at_ms: 1), own_mute("eli", at_ms: 0)],
  }

  expect plan(input) == CommandResult {
    stdout: """
      5 of 5 can move from old to new.

      Order, and the load on the bridge (limit 3200 kbps each way)
        step  who     to new     to old
           1  ann  2200 kbps   900 kbps
           2  bo   2200 kbps  1500 kbps
           3  cy   1600 kbps  1500 kbps
           4  dee  1600 kbps  2300 kbps
           5  eli   800 kbps  2300 kbps

      """,
  }
}

test "the audience needs a link, and the rule on delay covers its streams" {
  (cy, dee) = (person("cy", 800, [("old", 15), ("new", 390)]), person("dee", 800, [("old", 15)]))
  input = Input {
    destinations: [Destination { name: "new", bridge_kbps: 1500 }],
    participants: speakers + [cy, dee],
    mutes: muted_throughout(["cy", "dee"]),
  }

  expect plan(input) == CommandResult {
    exit_code: 1,
    stdout: """
      2 of 4 can move from old to new.

      Order, and the load on the bridge (limit 1500 kbps each way)
        step  who    to new     to old
           1  ann  600 kbps   900 kbps
           2  bo   600 kbps  1500 kbps

      Couldn't move
        cy   a stream could take 405ms, and is played after 400ms
        dee  has no link to new

      """,
  }
}

// Only ann and eli speak, and the bridge and the destination have just enough for them.
const two_talks = Input {
  destinations: [Destination { name: "new", bridge_kbps: 1400, capacity_kbps: 3000 }],
  meetings: [
    meeting("allhands", people(["ann", "bo", "cy", "dee"], 800, near)),
    meeting("sales", people(["eli", "fay"], 600, near)),
  ],
  mutes: muted_throughout(["bo", "cy", "dee", "fay"]),
}

test "a meeting's share and room leave out its audience" {
  expect plan(two_talks) == CommandResult {
    stdout: """
      6 of 6 can move from old.

      Meetings
        meeting   to      share  order
        allhands  new  800 kbps  ann, bo, cy, dee
        sales     new  600 kbps  eli, fay

      """,
  }
}

test "meetings move side by side in the bandwidth that their audiences don't need" {
  input = Input { ..two_talks, duration_ms: 3000 }
  expect run(input) == CommandResult {
    stdout: """
      6 of 6 moved from old.

      Meetings
        meeting   to    moved
        allhands  new  4 of 4
        sales     new  2 of 2

      Timeline
        0.000s  the host mutes bo
        0.000s  the host mutes cy
        0.000s  the host mutes dee
        0.000s  the host mutes fay
        0.000s  ann starts moving to new
        0.000s  eli starts moving to new
        0.250s  ann is confirmed, and leaves old
        0.250s  eli is confirmed, and leaves old
        0.300s  bo starts moving to new
        0.300s  fay starts moving to new
        0.550s  bo is confirmed, and leaves old
        0.550s  fay is confirmed, and leaves old
        0.600s  cy starts moving to new
        0.850s  cy is confirmed, and leaves old
        0.900s  dee starts moving to new
        1.150s  dee is confirmed, and leaves old

      Gaps (530 packets played, 0 missed)
        none

      Bridge traffic
        direction   packets   total       peak      limit
        new to old       78  144 kB  1400 kbps  1400 kbps

      Couldn't move
        none

      """,
  }
}

// The all-hands with this mute of cy, and just enough capacity while cy is in the audience.
fn all_hands_with(cys_mute: Mute) -> Input {
  all_hands = example("allhands.json")
  Input {
    ..all_hands,
    destinations: [Destination { ..all_hands.destinations[0], capacity_kbps: 17_600 }],
    mutes: all_hands.mutes?.map(mute => if mute.who == "cy" { cys_mute } else { mute }),
    duration_ms: 6000,
  }
}

// At 0 kbps all twelve would have moved, and cy would then take new over its capacity.
test "someone whom the host unmutes before the end keeps their full rate" {
  expect run(all_hands_with(host_mute("cy", at_ms: 0))).exit_code == 0

  lifted = all_hands_with(host_mute("cy", at_ms: 0, for_ms: 5000))
  expect plan(lifted) == plan(all_hands_with(host_mute("cy", at_ms: 1)))

  report = run(lifted)
  expect report.exit_code == 1 and report.stdout.starts_with("8 of 12 moved from old to new.")
  expect report.stdout.contains(" 0 missed)")
}
