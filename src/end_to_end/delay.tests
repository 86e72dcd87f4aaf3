// The rule on delay, on links with jitter.
import server/scenarios { CommandResult }
import ./inputs { Input, Links, Network, person, plan, run }

with scenarios

// Packets are played after 200 ms, and any link may take 30 ms more than its delay.
fn jittery(ann: Links, bo: Links) -> Input {
  Input {
    participants: [person("ann", 800, ann), person("bo", 800, bo)],
    playout_ms: 200,
    network: Network { jitter_ms: 30 },
  }
}

test "a meeting whose packets are only sometimes late isn't silenced by a move" {
  input = jittery(ann: [("old", 72), ("new", 110)], bo: [("old", 72), ("new", 110)])
  reasons = """
    Couldn't move
      ann  a stream could take 282ms, and is played after 200ms
      bo   a stream could take 282ms, and is played after 200ms

    """
  expect plan(input)
    == CommandResult { exit_code: 1, stdout: "0 of 2 can move from old to new.\n\n{reasons}" }

  report = run(input)
  expect report.exit_code == 1 and report.stdout.ends_with(reasons)
  expect report.stdout.contains("(2,960 packets played, 20 missed)")
}

test "a step may leave a stream's worst delay as it was on the source" {
  input = jittery(ann: [("old", 72), ("new", 112)], bo: [("old", 72), ("new", 32)])
  expect plan(input) == CommandResult {
    stdout: """
      2 of 2 can move from old to new.

      Order, and the load on the bridge (limit 2000 kbps each way)
        step  who    to new    to old
           1  bo   800 kbps  800 kbps
           2  ann  800 kbps  800 kbps

      """,
  }
}

test "a stream that's too late even without jitter keeps nobody from moving" {
  input = jittery(ann: [("old", 100), ("new", 150)], bo: [("old", 101), ("new", 150)])
  expect plan(input) == CommandResult {
    stdout: """
      2 of 2 can move from old to new.

      Order, and the load on the bridge (limit 2000 kbps each way)
        step  who    to new    to old
           1  ann  800 kbps  800 kbps
           2  bo   800 kbps  800 kbps

      """,
  }
}
