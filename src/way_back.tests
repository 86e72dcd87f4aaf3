import random { Rng }
import ./samples { borderline_meeting, is_too_slow }

fn without(placement: Placement, person: PersonId) -> Placement {
  Placement { ..placement, moved: placement.moved.filter(other => other != person) }
}

fn may_go_back(meeting: Meeting, placement: Placement, person: PersonId, limits: Limits) -> Bool {
  Placement { ..placement, mover: person }.fits_bridge(meeting)
    and (limits == :bridge or not is_too_slow(meeting, without(placement, person), person))
}

// Tries every order.
fn can_all_go_back(meeting: Meeting, placement: Placement, limits: Limits) -> Bool {
  placement.moved.is_empty() or placement.moved.any(person => {
    may_go_back(meeting, placement, person, limits)
      and can_all_go_back(meeting, without(placement, person), limits)
  })
}

fn partway(edit rng: Rng) -> (Frozen<Meeting>, Placement) {
  var meeting = borderline_meeting(edit rng, 6)
  meeting.playout_delay += 50ms
  meeting.sites[1].bridge_kbps = u32(100 * rng.between(5, 12))
  moved = Set.of(rng.sample(meeting.person_ids(), 5))
  (Frozen.of(meeting), Placement { destination: 1, moved })
}

test "the rest may follow exactly when some order takes them all back" (seed: u32) {
  var rng = random.new(seed)
  (meeting, placement) = partway(edit rng)
  for limits in Limits.all {
    for person in placement.moved {
      expect lets_the_rest_follow(meeting, placement, person, limits)
        == can_all_go_back(meeting.value, without(placement, person), limits)
    }
  }
}

test "however small the budget, a step that passes is followed by another that does" (seed: u32) {
  var rng = random.new(seed)
  (meeting, placement) = partway(edit rng)
  budget = rng.below(4) * dead_end_cost(meeting.value)
  for person in placement.moved {
    if not lets_the_rest_follow(meeting, placement, person, :bridge, budget) { continue }
    rest = without(placement, person)
    expect rest.moved.any(next => {
      may_go_back(meeting.value, rest, next, :bridge)
        and lets_the_rest_follow(meeting, rest, next, :bridge, budget)
    })
  }
}
