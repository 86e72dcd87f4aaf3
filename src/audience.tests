import random
import ./incidents { Condition, MutedBy }
import ./samples { all_watch_all }
import ./scenario { Scenario }
import ./simulation

fn by_host(start: Duration, end: Duration? = none) -> Incident {
  Incident { condition: :muted(0, :host), start, end }
}

fn is_audience(incidents: [Incident], duration: Duration = 10s) -> Bool {
  find_audience(incidents, duration).has(0)
}

test "only a host's mute from the very start counts" {
  expect is_audience([by_host(0s)])
  expect not is_audience([by_host(1ms)])
  condition = each(Condition.muted(0, :participant), Condition.muted(1, :host), :down(:client(0)))
  expect not is_audience([Incident { condition, start: 0s }, by_host(1ms)])
}

test "it has to last to the end" {
  expect is_audience([by_host(0s, each(10s, 1h))])
  expect not is_audience([by_host(0s, each(0s, 1ms, 9999ms))])
}

test "mutes that overlap or touch count as one, in any order" {
  expect is_audience([by_host(each(0s, 1s, 2s)), by_host(0s, 2s), by_host(1ms, 2ms)])
  expect not is_audience([by_host(2001ms), by_host(0s, 2s)])

  own = Incident { condition: :muted(0, :participant), start: 0s }
  expect not is_audience([by_host(0s, 2s), own])
}

test "a run of no length still needs a mute from the start" {
  expect is_audience([by_host(0s)], 0s)
  expect not is_audience([by_host(1ms)], 0s)
}

test "the audience is just those whom a run shows muted by the host at 0, and never unmuted" (
  seed: u32,
) {
  var rng = random.new(seed)
  incidents = List.filled_by(12, _ => {
    start = 1ms * if rng.chance(0.4) { 0 } else { rng.below(6) }
    end = if rng.chance(0.8) { start + 1ms * rng.below(5) } else { none }
    Incident { condition: :muted(rng.below(3), MutedBy.all[rng.below(2)]), start, end }
  })

  duration = 1ms * rng.between(1, 6)
  var muted = Set<PersonId>()
  scenario = Scenario { everyone: Frozen.of(all_watch_all(3)), duration, incidents }
  _ = simulation.run(scenario, seed, (time, observation) => {
    if observation is :began(:muted(person, :host)) and time == 0s { muted.add(person) }
    if observation is :ended(:muted(person, :host)) { muted.swap_remove(person) }
  })

  expect find_audience(incidents, duration).sorted() == muted.keys().sorted()
}
