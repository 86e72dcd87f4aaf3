import random
import ./placement { Placement }
import ./samples { all_watch_all, borderline_meeting, is_too_slow, meeting_of, random_meeting }

// Whether the rules let this person go to relay 1 next.
pub fn may_move(meeting: Meeting, moved: [PersonId], person: PersonId) -> Bool {
  during = Placement { destination: 1, moved: Set.of(moved), mover: person }
  not moved.has(person)
    and meeting.people[person].delays.has(1)
    and during.fits_bridge(meeting)
    and during.fits_destination(meeting)
    and not is_too_slow(
      meeting,
      Placement { destination: 1, moved: Set.of(moved + [person]) },
      person,
    )
}

// Tries every order.
fn most_that_can_move(meeting: Meeting, moved: [PersonId]) -> Int {
  next = meeting.person_ids().filter(person => may_move(meeting, moved, person))
  next.map(person => most_that_can_move(meeting, moved + [person])).max() else moved.size
}

fn expect_longest_allowed_order(meeting: Meeting) {
  plan = plan_for(Frozen.of(meeting), 1, [])
  order = plan.order()
  for at, person in order { expect may_move(meeting, order[..at], person) }
  expect order.size == most_that_can_move(meeting, [])
  expect (order + plan.left_behind.keys()).sorted() == meeting.person_ids()
  expect not plan.is_cut_short

  // The quick test may let a bridge pass that's too narrow, and is exact about all else.
  is_promising = might_take_everyone(Frozen.of(meeting), 1)
  expect is_promising or not plan.left_behind.is_empty()
  if meeting.sites[1].bridge_kbps == 10_000 { expect is_promising == plan.left_behind.is_empty() }
}

test "a plan fits the bridge, and no order moves more people" (seed: u32) {
  var rng = random.new(seed)
  bridge_kbps = u32(100 * rng.below(12))
  expect_longest_allowed_order(random_meeting(edit rng, 6, bridge_kbps))
}

test "a plan makes no stream too slow, and no order moves more people" (seed: u32) {
  var rng = random.new(seed)
  expect_longest_allowed_order(borderline_meeting(edit rng, 4))
}

test "a plan keeps to every limit at once, and no order moves more people" (seed: u32) {
  var rng = random.new(seed)
  var meeting = borderline_meeting(edit rng, 5)
  meeting.playout_delay += 50ms
  meeting.sites[1].bridge_kbps = u32(100 * rng.between(5, 15))
  meeting.sites[1].capacity_kbps = u32(100 * rng.below(30))
  if rng.chance(0.3) { meeting.people[0].delays.swap_remove(1) }
  expect_longest_allowed_order(meeting)
}

test "breakout rooms move room by room, over a bridge that's only wide enough for one" {
  rooms = Frozen.of(meeting_of(40, 300, (watcher, speaker) => watcher % 10 == speaker % 10))
  order = plan_for(rooms, 1, [], budget: 0).order()
  expect order.size == 40
  expect order[..5] == [0, 10, 20, 30, 1]
}

test "a search that runs out of budget says so, and keeps the best order that it found" {
  var meeting = all_watch_all(8)
  meeting.sites[1].capacity_kbps = 2800
  plan = plan_for(Frozen.of(meeting), 1, [], budget: 200)
  expect plan.is_cut_short and plan.order() == [0, 1, 2, 3]
  expect plan.left_behind.get(7) == :relay_full(3500)
}

test "a plan goes on from the moves so far, and puts off those whose moves failed" {
  failures = Failures.of_pairs([((0, 1), 2), ((1, 1), 1), ((3, 2), 5)])
  expect plan_for(Frozen.of(all_watch_all(4)), 1, [2], failures).order() == [3, 1, 0]
}

test "failed attempts never make a plan move fewer people, however small the budget" (seed: u32) {
  var rng = random.new(seed)
  bridge_kbps = u32(100 * rng.between(6, 16))
  var uneven = random_meeting(edit rng, 7, bridge_kbps)
  if rng.chance(0.5) { uneven.sites[1].capacity_kbps = u32(100 * rng.below(50)) }
  meeting = Frozen.of(uneven)
  budget = rng.below(100)
  failures = Map.of(rng.sample(meeting.person_ids(), 2), id => ((id, RelayId(1)), 1 + rng.below(2)))

  order = plan_for(meeting, 1, [], failures, budget).order()
  for at, person in order { expect may_move(meeting.value, order[..at], person) }
  expect order.size >= plan_for(meeting, 1, [], budget: budget).steps.size
}

test "nobody waits behind a failing move on a wide bridge, however small the budget" (seed: u32) {
  var rng = random.new(seed)
  var meeting = random_meeting(edit rng, 7, 10_000)
  meeting.sites[1].capacity_kbps = u32(100 * rng.below(50))
  failures = Failures.of_pairs([((0, 1), 1)])
  order = plan_for(Frozen.of(meeting), 1, [], failures, rng.below(100)).order()
  expect not order.has(0) or order.last() == 0
}

test "the destination that takes the most people wins, then the nearest, then the first" {
  var meeting = all_watch_all(3)
  expect choose(Frozen.of(meeting), [1, 2])?.destination == 1
  meeting.people[2].delays[1] = 11ms
  expect choose(Frozen.of(meeting), [1, 2])?.destination == 2
  meeting.people[0].delays.swap_remove(2)
  expect choose(Frozen.of(meeting), [1, 2])?.destination == 1
  expect choose(Frozen.of(meeting), []) is none
}

test "the choice is the best of every destination's plan, though not all are searched" (seed: u32) {
  var rng = random.new(seed)
  for _ in 0..10 {
    var meeting = borderline_meeting(edit rng, 4)
    meeting.playout_delay += 10ms * rng.below(15)
    for edit site in meeting.sites[1..] {
      site.bridge_kbps = u32(100 * rng.between(3, 12))
      site.capacity_kbps = u32(100 * rng.below(40))
    }

    frozen = Frozen.of(meeting)
    plans = [1, 2].map(relay => plan_for(frozen, relay, []))
    expect first_plan(frozen) == plans[rank(meeting, plans)[0] - 1]
  }
}

test "an empty meeting needs no steps" {
  plan = plan_for(Frozen.of(all_watch_all(0)), 1, [])
  expect plan.steps.is_empty() and plan.left_behind.is_empty()
}

test "a destination is passed over once every first step to it has failed" {
  meeting = Frozen.of(all_watch_all(2))
  var failures = Failures.of_pairs([((0, 1), 1)])
  expect choose(meeting, [1, 2], failures)?.destination == 1
  failures.increment((1, 1))
  expect choose(meeting, [1, 2], failures)?.destination == 2
}
