import random
import ./controller { Controller }
import ./placement { Placement }
import ./roster { Roster }
import ./samples { all_watch_all, draw_audience, meeting_of, random_meeting }

test "the share is the lone plan's highest load, and the plan is the same within it" (seed: u32) {
  var rng = random.new(seed)
  bridge_kbps = u32(100 * rng.between(3, 15))
  alone = Frozen.of(random_meeting(edit rng, 6, bridge_kbps))
  needs = Needs(alone)
  plan = planner.plan_for(alone, 1, [])
  within = planner.plan_for(needs.within_shares, 1, [])
  expect needs.choices.has(1) == (plan.steps.size == 6)
  if not needs.choices.has(1) {
    expect within.steps.is_empty()
    return
  }

  order = plan.order()
  var highest = 0
  for at, mover in order {
    during = Placement { destination: 1, moved: Set.of(order[..at]), mover }
    for from in [source, 1] {
      highest = max(highest, during.bridge_load(alone.value, from))
    }
  }

  expect needs.share_kbps(1) == highest and within == plan
}

test "the room is what everyone watches, and a destination needs all of it" {
  var meeting = all_watch_all(3)
  capacity: u32 = each(599, 600, 9000)
  meeting.sites[1].capacity_kbps = capacity
  needs = Needs(Frozen.of(meeting))
  choices: List<RelayId> = if capacity == 599 { [2] } else { [1, 2] }
  expect needs.request(_ => true) == Request { people: 3, room_kbps: 600, choices }
  expect needs.request(relay => relay != 2).choices == choices.filter(relay => relay != 2)
}

test "the nearest destination is best, until every first step to it has failed" {
  var meeting = all_watch_all(2)
  meeting.people[0].delays[1] = 11ms
  var needs = Needs(Frozen.of(meeting))
  expect needs.choices == [2, 1]
  needs.rank(Failures.of_pairs([((0, 2), 1)]))
  expect needs.choices == [2, 1]
  needs.rank(Failures.of_pairs([((0, 2), 1), ((1, 2), 1)]))
  expect needs.choices == [1, 2]
}

test "an audience is planned for as if its rates had been edited to 0" (seed: u32) {
  var rng = random.new(seed)
  bridge_kbps = u32(100 * rng.below(10))
  var meeting = random_meeting(edit rng, 6, bridge_kbps)
  meeting.playout_delay = 10ms * rng.between(20, 40)
  meeting.sites[1].capacity_kbps = u32(100 * rng.below(30))
  var edited = meeting
  _ = draw_audience(edit rng, edit meeting)
  for id, person in meeting.people {
    if person.is_audience { edited.people[id].kbps = 0 }
  }

  (actual, expected) = (Needs(Frozen.of(meeting)), Needs(Frozen.of(edited)))
  expect actual.request(_ => true) == expected.request(_ => true)
  for relay in [1, 2] {
    expect actual.share_kbps(relay) == expected.share_kbps(relay)
    expect planner.plan_for(Frozen.of(meeting), relay, [])
      == planner.plan_for(Frozen.of(edited), relay, [])
  }
}

type Flaw = too_far | too_small | too_narrow | out_of_reach

// A class that watches its teacher, who watches one student. Relay 1 could take everyone, and relay
// 2 nearly everyone, in more orders than any search could try.
fn class_with_a_flawed_spare(edit rng: random.Rng, flaw: Flaw) -> Frozen<Meeting> {
  count = rng.between(24, 40)
  student = rng.between(1, count - 1)
  var class = meeting_of(count, 10_000, (watcher, speaker) => {
    speaker == 0 or (watcher == 0 and speaker == student)
  })

  class.people[student].kbps = 900
  match flaw {
    :too_far => class.people[student].delays[2] = Duration.from_ms(rng.between(391, 900))
    :too_small => class.sites[2].capacity_kbps = u32(class.room_kbps() - rng.between(1, 1200))
    :too_narrow => class.sites[2].bridge_kbps = u32(rng.between(200, 899))
    :out_of_reach => {
      class.people[student].delays.swap_remove(2)
      class.sites[2].capacity_kbps = 1500
    }
  }

  Frozen.of(class)
}

// This runs out of time if any of these goes through the orders for relay 2.
test "a spare that can't take everyone costs no search while another destination can" (seed: u32) {
  var rng = random.new(seed)
  flaw = each(Flaw.all)
  for _ in 0..20 {
    class = class_with_a_flawed_spare(edit rng, flaw)
    expect Needs(class).choices == [1]
    expect planner.first_plan(class) == planner.plan_for(class, 1, [])

    var controller = Controller(Roster(class), 3s, 0s)
    controller.heartbeat(0s)
    expect controller.roster.move()?.to == 1
  }
}
