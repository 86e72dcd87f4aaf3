// Looks ahead from a step back to the source. One that fits the bridge may still fill it so that
// nobody can follow, and nobody is sent to a failed destination to undo it.
import ./delay { Transfer, late_path }
import ./meeting { Meeting, PersonId, source }
import ./placement { Placement }
import ./planner { dead_end_cost, search_budget }
import ./split { Split }

// What the later steps have to keep to.
pub type Limits = bridge | bridge_and_delay

// Whether an order is found in which everyone else on the destination can follow this person back.
pub fn lets_the_rest_follow(
  meeting: Frozen<Meeting>,
  placement: Placement,
  person: PersonId,
  limits: Limits,
  budget: Int = search_budget,
) -> Bool {
  var search = Search { meeting, limits, dead_ends_left: budget / dead_end_cost(meeting.value) }

  // The bridge has one limit for both directions, so this is a move with the sides swapped.
  on_source =
    meeting.person_ids().filter(other => other == person or not placement.moved.has(other))
  search.can_finish(Split(meeting, placement.destination, on_source), placement.moved.keys())
}

// A depth-first search that tries to undo the latest move first. If it finds an order within its
// budget, it also finds the rest of that order once the first step has been taken.
type Search {
  meeting: Frozen<Meeting>,
  limits: Limits,
  dead_ends_left: Int,
  visited: Set<List<Bool>> = Set(),
}

// In `back`, those who have moved are the ones on the source.
fn Search.can_finish(edit self, back: Split, arrivals: [PersonId]) -> Bool {
  if not back.is_moved.has(false) { return true }
  if not @visited.add(back.is_moved) { return false }

  for person in reverse arrivals {
    if back.is_moved[person] or not @allows(back, person) { continue }
    var next = back
    next.move(person)
    if @can_finish(next, arrivals) { return true }
    if @dead_ends_left < 0 { return false }
  }

  @dead_ends_left -= 1
  false
}

fn Search.allows(self, back: Split, person: PersonId) -> Bool {
  if back.load_during(person).peak() > @meeting.sites[back.destination].bridge_kbps { return false }

  step = Transfer { person, to: source, destination: back.destination }
  @limits == :bridge
    or late_path(@meeting.value, step, other => back.is_moved.get(other) == false) is none
}
