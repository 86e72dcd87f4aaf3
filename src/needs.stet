// What a meeting needs of the bridges and destinations that it shares with others.
import ./assignment { FreeRoom, Request }
import ./meeting { Kbps, Meeting, Person, RelayId, Site, source }
import ./planner { Failures, Plan }

pub type Needs {
  // The meeting with its shares as the bridges' limits, and with no links to the destinations that
  // couldn't take all of it. It can then be moved by the rules for a lone meeting.
  pub readonly within_shares: Frozen<Meeting>,
  pub readonly choices: List<RelayId>,  // The destinations that could, best first.
  pub readonly alone: Frozen<Meeting>,
  pub readonly ruled_out: List<RelayId>,  // The destinations that plainly couldn't.
  pub readonly lone_plans: List<Plan>,    // For each of the others.
  room_kbps: Int,
}

pub fn Needs.new(alone: Frozen<Meeting>) -> Needs {
  ruled_out = alone.destinations().filter(relay => not planner.might_take_everyone(alone, relay))
  lone_plans = alone.destinations()
    .filter(relay => not ruled_out.has(relay))
    .map(relay => planner.plan_for(alone, relay, []))
  whole = lone_plans.filter(plan => plan.left_behind.is_empty())
  choices = planner.rank(alone.value, whole)

  var sites = alone.sites.map(site => Site { ..site, bridge_kbps: 0 })
  for plan in whole {
    sites[plan.destination].bridge_kbps =
      Kbps(plan.steps.map(step => step.load.peak()).max() else 0)
  }

  people = alone.people.map(person => Person {
    ..person,
    delays: person.delays.filter((relay, _) => relay == source or choices.has(relay)),
  })

  Needs {
    within_shares: Frozen.of(Meeting { ..alone.value, people, sites }),
    choices,
    alone,
    ruled_out,
    lone_plans,
    room_kbps: alone.room_kbps(),
  }
}

pub fn Needs.share_kbps(self, relay: RelayId) -> Int { @within_shares.sites[relay].bridge_kbps }

// Puts the choices in order again, as moves that time out change which is best.
pub fn Needs.rank(edit self, failures: Failures) {
  plans = @choices.sorted().map(relay => planner.plan_for(@within_shares, relay, [], failures))
  @choices = planner.rank(@within_shares.value, plans, failures)
}

pub fn Needs.request(self, is_open: fn(RelayId) -> Bool) -> Request {
  Request {
    people: @within_shares.people.size,
    room_kbps: @room_kbps,
    choices: @choices.filter(is_open),
  }
}

// The room that's free while every meeting is on the source.
pub fn all_room(everyone: Meeting) -> FreeRoom {
  Map.of_pairs(everyone.destinations()
    .filter_map(relay => { (relay, Int(try everyone.sites[relay].capacity_kbps)) }))
}
