import random
import ./meeting { PersonId }
import ./planner { may_move }
import ./samples { random_meeting }

// Relay 1 takes a search, and relay 2 simply takes those who have a link to it.
fn with_two_tight_destinations(edit rng: random.Rng) -> Frozen<Meeting> {
  bridge_kbps = u32(100 * rng.between(6, 16))
  var meeting = random_meeting(edit rng, 7, bridge_kbps)
  meeting.sites[1].capacity_kbps = u32(100 * rng.below(50))
  meeting.sites[2].bridge_kbps = 10_000
  for edit person in meeting.people {
    if rng.chance(0.4) { person.delays.swap_remove(2) }
  }

  Frozen.of(meeting)
}

test "a choice that moves too few people says that a search was cut short" (seed: u32) {
  var rng = random.new(seed)
  for budget in 0..100 by 10 {
    meeting = with_two_tight_destinations(edit rng)
    plans = planner.contenders(meeting, [1, 2], budget: budget)
    plan = planner.best_of(meeting.value, plans) else panic("there are destinations")
    has_caveat = for_lone_plan(plan, plans)
    expect has_caveat or plan.steps.size == planner.first_plan(meeting).steps.size
    expect not (has_caveat and plan.left_behind.is_empty())
  }
}

test "after any moves, a plan is only beyond doubt if no order leaves fewer behind" (seed: u32) {
  var rng = random.new(seed)
  meeting = with_two_tight_destinations(edit rng)
  var moved = List<PersonId>()
  for person in rng.sample(meeting.person_ids(), 6) {
    if may_move(meeting.value, moved, person) { moved.push(person) }
  }

  plan = plan_for(meeting, 1, moved)
  is_best = plan.left_behind.size == plan_for(meeting, 1, []).left_behind.size
  expect might_move_more(meeting, plan) != is_best
  expect might_move_more(meeting, plan, rng.below(100)) or is_best
}
