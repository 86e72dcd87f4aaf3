import ./incidents { Incident }
import ./meeting { Meeting }
import ./samples { all_watch_all }

fn three_people(incidents: [Incident] = []) -> Scenario {
  Scenario { meeting: Frozen.of(all_watch_all(3)), duration: 3.4s, incidents }
}

// The numbers of person 0's packets that person 2 plays while everyone moves.
fn numbers_heard(scenario: Scenario) -> List<Int> {
  var heard = List<Int>()
  ending = run(scenario, 1, (_, observation) => {
    if observation is :played(2, number, speakers) and speakers.has(0) { heard.push(number) }
  })

  expect ending.controller.roster.is_source_empty()
  heard
}

fn numbers(from: Int, to: Int) -> List<Int> { List.filled_by(to - from, at => from + at) }

test "everyone moves, and every packet is played once and in order" {
  expect numbers_heard(three_people()) == numbers(0, 150)
}

test "a packet that arrives over the bridge just as it's due is played" {
  meeting = Frozen.of(Meeting { ..all_watch_all(3), playout_delay: 40ms })
  expect numbers_heard(Scenario { meeting, duration: 3.04s }) == numbers(0, 150)
}

test "someone who muted themselves is silent through their move, and heard when they unmute" {
  mute = Incident { condition: :muted(0, :participant), start: 20ms, end: 2s }
  expect numbers_heard(three_people([mute])) == [0] + numbers(100, 150)
}

test "the host's mute holds through a move, and takes a heartbeat to lift" {
  mute = Incident { condition: :muted(0, :host), start: 0s, end: 2s }
  expect numbers_heard(three_people([mute])) == numbers(102, 150)
}

test "the host's mute waits for a crashed controller" {
  crash = Incident { condition: :down(:controller), start: 50ms, end: 1s }
  mute = Incident { condition: :muted(0, :host), start: 500ms }
  expect numbers_heard(three_people([crash, mute])) == numbers(0, 50)
}
