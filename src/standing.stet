// How a run leaves each meeting. These are only the facts, and reasons.stet says what follows.
import ./assignment { Assignment }
import ./directory { MeetingId }
import ./meeting { RelayId, source }
import ./needs { Needs }
import ./planner { Plan }
import ./roster { Roster }
import ./simulation { Ending }
import ./turns { Turns }

// A meeting that takes turns isn't under way until it holds something.
pub type Stage =
  | unassigned(Needs, is_any_choice_answering: Bool)
  | queued(share_kbps: Int)
  | under_way

// People are numbered within the meeting.
pub data Standing {
  roster: Roster,
  stage: Stage,
  remaining_plan: Plan,
  is_destination_answering: Bool,
  next_plan: Plan? = none,  // What a running controller would do if everyone left this destination.
}

pub fn under_way(ending: Ending, meeting: MeetingId, now: Duration) -> Standing {
  controller = ending.dispatcher.controllers[meeting]
  roster = controller.roster
  Standing {
    roster,
    stage: :under_way,
    remaining_plan: controller.remaining_plan(),
    is_destination_answering: is_answering(ending, meeting, roster.placement.destination, now),
    next_plan: if ending.is_controller_down() { none } else { controller.next_plan(now) },
  }
}

// Where the meetings that hold nothing would go, among the destinations that are answering.
pub fn last_assignment(ending: Ending, turns: Turns, now: Duration) -> Assignment {
  turns.assign_afresh(ending.dispatcher.bulletin, (meeting, relay) => {
    is_answering(ending, meeting, relay, now)
  })
}

pub fn in_turns(ending: Ending, turns: Turns, last: Assignment, now: Duration) -> List<Standing> {
  ending.dispatcher.bulletin.directory.ids().map(meeting => {
    (controller, needs) = (ending.dispatcher.controllers[meeting], turns.needs[meeting])
    roster = controller.roster
    if roster.holds_room() { return under_way(ending, meeting, now) }

    stage: Stage = if last.destinations[meeting] is some(relay) {
      :queued(needs.share_kbps(relay))
    } else {
      :unassigned(needs, needs.choices.any(choice => is_answering(ending, meeting, choice, now)))
    }

    destination = last.destinations[meeting] else roster.placement.destination
    Standing {
      roster,
      stage,
      remaining_plan: planner.plan_for(roster.meeting, destination, [], controller.failures),
      is_destination_answering: is_answering(ending, meeting, destination, now),
    }
  })
}

fn is_answering(ending: Ending, meeting: MeetingId, relay: RelayId, now: Duration) -> Bool {
  (controller, conditions) = (ending.dispatcher.controllers[meeting], ending.conditions)
  if conditions.has(:down(:relay(relay))) { return false }

  needs_bridge = not controller.roster.is_source_empty()
  if needs_bridge and conditions.is_cut(:relay(source), :relay(relay)) { return false }

  // A crashed controller hears from nobody, so its view says nothing about the destination.
  if ending.is_controller_down() { return true }
  if needs_bridge {
    controller.is_usable(relay, now)
  } else {
    controller.is_destination_usable(now)
  }
}
