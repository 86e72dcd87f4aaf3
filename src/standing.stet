// How a run leaves each meeting, and what keeps it from going further.
import ./directory { MeetingId, Seat }
import ./meeting { PersonId, RelayId, source }
import ./needs { Needs }
import ./planner { Plan }
import ./roster { Roster }
import ./simulation { Ending }

// Someone who is still on the destination, and those whom the next destination would take.
pub data Holdup { stuck: PersonId, waiting: Set<PersonId> }

// Why a meeting that holds nothing can't begin to move.
pub type Hindrance =
  | not_whole(lone_plan: Plan)
  | no_destination
  | no_room
  | bridge_held(holder: MeetingId)

// People are numbered within the meeting.
pub data Standing {
  roster: Roster,
  remaining_plan: Plan,
  holdup: Holdup? = none,
  is_destination_answering: Bool,
  hindrance: Hindrance? = none,
}

// Also returns whether another order or assignment might leave fewer people behind.
// `failed_returns` counts each person's moves back that were called off.
pub fn find_all(
  ending: Ending,
  failed_returns: Map<Seat, Int>,
  now: Duration,
) -> (List<Standing>, Bool) {
  dispatcher = ending.dispatcher
  :shared(turns) = dispatcher.mode else {
    standing = under_way(ending, 0, failed_returns, now)
    return ([standing], planner.might_move_more(standing.roster.meeting, standing.remaining_plan))
  }

  assignment = turns.assign_afresh(dispatcher.bulletin, (meeting, relay) => {
    is_answering(ending, meeting, relay, now)
  })

  var standings = List<Standing>(), might_move_more = false
  for meeting, controller in dispatcher.controllers {
    roster = controller.roster
    if roster.holds_room() {
      standing = under_way(ending, meeting, failed_returns, now)
      might_move_more =
        might_move_more or planner.might_move_more(roster.meeting, standing.remaining_plan)
      standings.push(standing)
    } else {
      assigned = assignment.destinations[meeting]
      destination = assigned else roster.placement.destination
      standings.push(Standing {
        roster,
        remaining_plan: planner.plan_for(roster.meeting, destination, [], controller.failures),
        is_destination_answering: is_answering(ending, meeting, destination, now),
        hindrance: find_hindrance(ending, meeting, turns.needs[meeting], assigned, now),
      })
    }
  }

  if standings.any(standing => standing.hindrance is some(:not_whole(_) | :no_room)) {
    might_move_more = might_move_more
      or assignment.is_cut_short
      or turns.assignments_cut_short > 0
      or turns.needs.any(needs => needs.is_cut_short())
  }

  (standings, might_move_more)
}

fn under_way(
  ending: Ending,
  meeting: MeetingId,
  failed_returns: Map<Seat, Int>,
  now: Duration,
) -> Standing {
  controller = ending.dispatcher.controllers[meeting]
  roster = controller.roster
  Standing {
    roster,
    remaining_plan: controller.remaining_plan(),
    holdup: find_holdup(ending, meeting, failed_returns, now),
    is_destination_answering: is_answering(ending, meeting, roster.placement.destination, now),
  }
}

fn find_hindrance(
  ending: Ending,
  meeting: MeetingId,
  needs: Needs,
  assigned: RelayId?,
  now: Duration,
) -> Hindrance? {
  bulletin = ending.dispatcher.bulletin
  if needs.choices.is_empty() {
    return :not_whole(planner.first_plan(bulletin.directory.meetings[meeting]))
  }

  if not needs.choices.any(choice => is_answering(ending, meeting, choice, now)) {
    return :no_destination
  }

  relay = assigned else return :no_room
  if needs.share_kbps(relay) <= bulletin.free_share(relay) { return none }

  holder = bulletin.rosters.find_where(roster => roster.held_share(relay) > 0)
    else panic("a share fits a bridge that nobody holds")
  :bridge_held(holder)
}

fn is_answering(ending: Ending, meeting: MeetingId, relay: RelayId, now: Duration) -> Bool {
  (controller, conditions) = (ending.dispatcher.controllers[meeting], ending.conditions)
  if conditions.has(:down(:relay(relay))) { return false }

  needs_bridge = not controller.roster.is_source_empty()
  if needs_bridge and conditions.is_cut(:relay(source), :relay(relay)) { return false }

  // A crashed controller hears from nobody, so its view says nothing about the destination.
  if conditions.has(:down(:controller)) { return true }
  if needs_bridge {
    controller.is_usable(relay, now)
  } else {
    controller.is_destination_usable(now)
  }
}

// Of those on the destination, this names the one whose moves back were called off most often, or
// the first listed in a tie.
fn find_holdup(
  ending: Ending,
  meeting: MeetingId,
  failed_returns: Map<Seat, Int>,
  now: Duration,
) -> Holdup? {
  if ending.conditions.has(:down(:controller)) { return none }
  controller = ending.dispatcher.controllers[meeting]
  plan = try controller.next_plan(now)

  on_destination = controller.roster.placement.moved.keys()
  stuck = on_destination.min_by(
    person => (-(failed_returns.get(Seat { meeting, person }) else 0), person)
  ) else panic("a next plan only waits while someone is on the destination")
  Holdup { stuck, waiting: Set.of(plan.order()) }
}
