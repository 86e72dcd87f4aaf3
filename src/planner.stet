// Chooses a destination and an order of moves. A plan is only a proposal: the roster checks each
// step against the limits again as it begins.
import ./meeting { Meeting, PersonId, RelayId, source }
import ./split { BridgeLoad, Obstacle, Split }

// How much the search may spend on dead ends, in people and subscriptions looked at. This is enough
// to try every subset of 16 people who all watch each other.
pub const search_budget = (1 << 16) * 16 * 16

pub fn dead_end_cost(meeting: Meeting) -> Int {
  meeting.people.sum(person => 1 + person.watches.size)
}

pub data Step { person: PersonId, load: BridgeLoad }

pub data Plan {
  destination: RelayId,
  steps: List<Step>,
  left_behind: Map<PersonId, Obstacle>,  // In the order listed.
  is_cut_short: Bool,  // This search ran out of budget, so a longer order may exist.
}

pub fn Plan.order(self) -> List<PersonId> { @steps.map(step => step.person) }

// How many attempts to move a person to a relay have timed out. Those with more are put later.
pub type Failures = Map<(PersonId, RelayId), Int>

// The best plan for any of these destinations.
pub fn choose(
  meeting: Frozen<Meeting>,
  destinations: [RelayId],
  failures: Failures = Map(),
) -> Plan? {
  claim if result is some(plan) {
    destinations.has(plan.destination)
  } else {
    destinations.is_empty()
  }

  best_of(meeting.value, contenders(meeting, destinations, failures), failures)
}

// The plans that might be the best. That's every destination's, unless one takes everyone.
pub fn contenders(
  meeting: Frozen<Meeting>,
  destinations: [RelayId],
  failures: Failures = Map(),
  budget: Int = search_budget,
) -> List<Plan> {
  claim result.is_empty() == destinations.is_empty()
  claim every plan in result { destinations.has(plan.destination) }

  promising = destinations
    .filter(relay => might_take_everyone(meeting, relay))
    .map(relay => plan_for(meeting, relay, [], failures, budget))
  if promising.any(plan => plan.left_behind.is_empty()) { return promising }

  destinations.map(relay => {
    promising.first_where(plan => plan.destination == relay)
      else plan_for(meeting, relay, [], failures, budget)
  })
}

// The plan that moves the most people. In a tie, it's the one whose first step has failed least,
// and then the one whose farthest mover is nearest.
pub fn best_of(meeting: Meeting, plans: [Plan], failures: Failures = Map()) -> Plan? {
  plans.min_by(plan => drawbacks(meeting, plan, failures))
}

// False only if no order moves everyone. This takes one pass, where a search would first try every
// order of those who can move.
pub fn might_take_everyone(meeting: Frozen<Meeting>, destination: RelayId) -> Bool {
  bridge_kbps = Int(meeting.sites[destination].bridge_kbps)
  for id, person in meeting.people {
    // During their step, their own stream and all that they watch cross one way or the other.
    own_kbps = if person.watchers.is_empty() { 0 } else { Int(person.reserved_kbps()) }
    if own_kbps > bridge_kbps or own_kbps + meeting.demand_kbps(id) > 2 * bridge_kbps {
      return false
    }

    if not person.delays.has(destination) { return false }
  }

  // A stream is fastest if the end that the move delays less goes first, so no order has less delay
  // than this one. The capacity that's needed is the same in any order.
  least_delayed_first = meeting.person_ids().sorted_by(person => {
    meeting.link_delay(person, destination) - meeting.link_delay(person, source)
  })

  var split = Split(meeting, destination, [])
  for person in least_delayed_first {
    if split.obstacle(person) is some(:too_slow(_) | :relay_full(_)) { return false }
    split.move(person)
  }

  true
}

// The destinations of these plans, in the order that `best_of` prefers them.
pub fn rank(meeting: Meeting, plans: [Plan], failures: Failures = Map()) -> List<RelayId> {
  plans.sorted_by(plan => drawbacks(meeting, plan, failures)).map(plan => plan.destination)
}

fn drawbacks(meeting: Meeting, plan: Plan, failures: Failures) -> (Int, Int, Duration) {
  delays = plan.steps.map(step => meeting.link_delay(step.person, plan.destination))
  failed = if plan.steps is [first, ..] {
    failures.get((first.person, plan.destination))
  } else {
    none
  }

  (-plan.steps.size, failed else 0, delays.max() else 0s)
}

// The plan while nothing has failed.
pub fn first_plan(meeting: Frozen<Meeting>) -> Plan {
  choose(meeting, meeting.destinations()) else panic("a scenario has a destination")
}

// The longest order that can follow the moves that have been made.
pub fn plan_for(
  meeting: Frozen<Meeting>,
  destination: RelayId,
  moved: [PersonId],
  failures: Failures = Map(),
  budget: Int = search_budget,
) -> Plan {
  claim result.destination == destination

  var split = Split(meeting, destination, moved)
  goal = split.remaining().count(person => split.obstacle(person) != :no_link)
  var usual = Search { goal, budget, dead_end_cost: dead_end_cost(meeting.value) }
  var search = Search { ..usual, failures }
  search.extend(split)

  // A search that puts people off, and is cut short, may miss an order that the usual one finds.
  if search.budget < 0 and not failures.is_empty() { usual.extend(split) }
  order = if usual.best.size > search.best.size {
    put_off_failures(split, usual.best, failures)
  } else {
    search.best
  }

  var steps = List<Step>()
  for person in order {
    steps.push(Step { person, load: split.load_during(person) })
    split.move(person)
  }

  left_behind = Map.of(split.remaining(), person => {
    (person, split.obstacle(person) else panic("the search only stops where no step is possible"))
  })

  Plan { destination, steps, left_behind, is_cut_short: search.budget < 0 and order.size < goal }
}

// Puts each person whose move has failed as late in the order as the limits allow.
fn put_off_failures(start: Split, order: [PersonId], failures: Failures) -> List<PersonId> {
  failed = order.filter_map(person => (try failures.get((person, start.destination)), person))
  var current = copy order
  for (_, person) in failed.sorted() {
    others = current.filter(other => other != person)
    for at in reverse 0..=others.size {
      current = others[..at] + [person] + others[at..]
      if is_possible(copy start, current) { break }
    }
  }

  current
}

fn is_possible(take split: Split, order: [PersonId]) -> Bool {
  for person in order {
    if split.obstacle(person) is not none { return false }
    split.move(person)
  }

  true
}

// A depth-first search that tries the lightest step first. What's possible next depends on who has
// moved and not on their order, so it visits each set of people once.
type Search {
  failures: Failures = Map(),
  goal: Int,
  budget: Int,
  dead_end_cost: Int,
  order: List<PersonId> = [],
  best: List<PersonId> = [],
  visited: Set<List<Bool>> = Set(),
}

fn Search.extend(edit self, split: Split) {
  if not @visited.add(split.is_moved) { return }
  if @order.size > @best.size { @best = @order }

  for person in @lightest_first(split) {
    if split.obstacle(person) is not none { continue }
    var next = split
    next.move(person)
    @order.push(person)
    @extend(next)
    @order.pop()
    if @best.size == @goal or @budget < 0 { return }
  }

  @budget -= @dead_end_cost
}

fn Search.lightest_first(self, split: Split) -> List<PersonId> {
  ranked = split.remaining().map(person => {
    load = split.load_after(person)
    (@failures.get((person, split.destination)) else 0, load.outbound + load.inbound, person)
  })

  ranked.sorted().map(((_, _, person)) => person)
}
