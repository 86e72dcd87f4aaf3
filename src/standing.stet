// How a run leaves each meeting, and what keeps it from going further.
import ./directory { MeetingId, Seat }
import ./meeting { PersonId, RelayId, source }
import ./planner { Plan }
import ./roster { Roster }
import ./simulation { Ending }

// Someone who is still on the destination, and those whom the next destination would take.
pub data Holdup { stuck: PersonId, waiting: Set<PersonId> }

// Why a meeting that holds nothing can't begin to move.
pub type Hindrance =
  | not_whole(lone_plan: Plan)
  | no_destination
  | no_room
  | bridge_held(holder: MeetingId)

// People are numbered within the meeting.
pub data Standing {
  roster: Roster,
  remaining_plan: Plan,
  holdup: Holdup? = none,
  is_destination_answering: Bool,
  hindrance: Hindrance? = none,
}

// Also returns whether another order or assignment might leave fewer people behind.
// `failed_returns` counts each person's moves back that were called off.
pub fn find_all(
  ending: Ending,
  failed_returns: Map<Seat, Int>,
  now: Duration,
) -> (List<Standing>, Bool) {
  dispatcher = ending.dispatcher
  assignment =
    dispatcher.assign_afresh((meeting, relay) => is_answering(ending, meeting, relay, now))
  var standings = List<Standing>(), might_move_more = false
  for meeting, controller in dispatcher.controllers {
    roster = controller.roster
    if dispatcher.bulletin.directory.is_lone() or roster.holds_room() {
      remaining_plan = controller.remaining_plan()
      might_move_more = might_move_more or planner.might_move_more(roster.meeting, remaining_plan)
      standings.push(Standing {
        roster,
        remaining_plan,
        holdup: find_holdup(ending, meeting, failed_returns, now),
        is_destination_answering: is_answering(ending, meeting, roster.placement.destination, now),
      })
    } else {
      assigned = assignment.destinations[meeting]
      destination = assigned else roster.placement.destination
      standings.push(Standing {
        roster,
        remaining_plan: planner.plan_for(roster.meeting, destination, [], controller.failures),
        is_destination_answering: is_answering(ending, meeting, destination, now),
        hindrance: find_hindrance(ending, meeting, assigned, now),
      })
    }
  }

  if standings.any(standing => standing.hindrance is some(:not_whole(_) | :no_room)) {
    might_move_more = might_move_more
      or assignment.is_cut_short
      or dispatcher.was_cut_short
      or dispatcher.needs.any(needs => needs.is_cut_short())
  }

  (standings, might_move_more)
}

fn find_hindrance(
  ending: Ending,
  meeting: MeetingId,
  assigned: RelayId?,
  now: Duration,
) -> Hindrance? {
  (bulletin, needs) = (ending.dispatcher.bulletin, ending.dispatcher.needs[meeting])
  if needs.choices.is_empty() {
    return :not_whole(planner.first_plan(bulletin.directory.meetings[meeting]))
  }

  if not needs.choices.any(choice => is_answering(ending, meeting, choice, now)) {
    return :no_destination
  }

  relay = assigned else return :no_room
  if needs.share_kbps(relay) <= bulletin.free_share(relay) { return none }

  holder = bulletin.rosters.find_where(roster => roster.held_share(relay) > 0)
    else panic("a share fits a bridge that nobody holds")
  :bridge_held(holder)
}

fn is_answering(ending: Ending, meeting: MeetingId, relay: RelayId, now: Duration) -> Bool {
  (controller, conditions) = (ending.dispatcher.controllers[meeting], ending.conditions)
  if conditions.has(:down(:relay(relay))) { return false }

  needs_bridge = not controller.roster.is_source_empty()
  if needs_bridge and conditions.is_cut(:relay(source), :relay(relay)) { return false }

  // A crashed controller hears from nobody, so its view says nothing about the destination.
  if conditions.has(:down(:controller)) { return true }
  if needs_bridge {
    controller.is_usable(relay, now)
  } else {
    controller.is_destination_usable(now)
  }
}

// Of those on the destination, this names the one whose moves back were called off most often, or
// the first listed in a tie.
fn find_holdup(
  ending: Ending,
  meeting: MeetingId,
  failed_returns: Map<Seat, Int>,
  now: Duration,
) -> Holdup? {
  if ending.conditions.has(:down(:controller)) { return none }
  controller = ending.dispatcher.controllers[meeting]
  plan = try controller.next_plan(now)

  on_destination = controller.roster.placement.moved.keys()
  stuck = on_destination.min_by(
    person => (-(failed_returns.get(Seat { meeting, person }) else 0), person)
  ) else panic("a next plan only waits while someone is on the destination")
  Holdup { stuck, waiting: Set.of(plan.order()) }
}
