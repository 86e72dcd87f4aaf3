import random
import ./placement { Placement }
import ./samples { all_watch_all, draw_audience, random_meeting }

test "the share is the lone plan's highest load, and the plan is the same within it" (seed: u32) {
  var rng = random.new(seed)
  bridge_kbps = u32(100 * rng.between(3, 15))
  alone = Frozen.of(random_meeting(edit rng, 6, bridge_kbps))
  needs = Needs(alone)
  plan = planner.plan_for(alone, 1, [])
  within = planner.plan_for(needs.meeting, 1, [])
  expect needs.choices.has(1) == (plan.steps.size == 6)
  if not needs.choices.has(1) {
    expect within.steps.is_empty()
    return
  }

  order = plan.order()
  var highest = 0
  for at, mover in order {
    during = Placement { destination: 1, moved: Set.of(order[..at]), mover }
    for from in [source, 1] {
      highest = max(highest, during.bridge_load(alone.value, from))
    }
  }

  expect needs.share_kbps(1) == highest and within == plan
}

test "the room is what everyone watches, and a destination needs all of it" {
  var meeting = all_watch_all(3)
  capacity: u32 = each(599, 600, 9000)
  meeting.sites[1].capacity_kbps = capacity
  needs = Needs(Frozen.of(meeting))
  choices: List<RelayId> = if capacity == 599 { [2] } else { [1, 2] }
  expect needs.request(_ => true) == Request { people: 3, room_kbps: 600, choices }
  expect needs.request(relay => relay != 2).choices == choices.filter(relay => relay != 2)
}

test "the nearest destination is best, until every first step to it has failed" {
  var meeting = all_watch_all(2)
  meeting.people[0].delays[1] = 11ms
  var needs = Needs(Frozen.of(meeting))
  expect needs.choices == [2, 1]
  needs.rank(Failures.of_pairs([((0, 2), 1)]))
  expect needs.choices == [2, 1]
  needs.rank(Failures.of_pairs([((0, 2), 1), ((1, 2), 1)]))
  expect needs.choices == [1, 2]
}

test "an audience is planned for as if its rates had been edited to 0" (seed: u32) {
  var rng = random.new(seed)
  bridge_kbps = u32(100 * rng.below(10))
  var meeting = random_meeting(edit rng, 6, bridge_kbps)
  meeting.playout_delay = 10ms * rng.between(20, 40)
  meeting.sites[1].capacity_kbps = u32(100 * rng.below(30))
  var edited = meeting
  _ = draw_audience(edit rng, edit meeting)
  for id, person in meeting.people {
    if person.is_audience { edited.people[id].kbps = 0 }
  }

  (actual, expected) = (Needs(Frozen.of(meeting)), Needs(Frozen.of(edited)))
  expect actual.request(_ => true) == expected.request(_ => true)
  for relay in [1, 2] {
    expect actual.share_kbps(relay) == expected.share_kbps(relay)
    expect planner.plan_for(Frozen.of(meeting), relay, [])
      == planner.plan_for(Frozen.of(edited), relay, [])
  }
}
