// Decides why each person is left on the source. They get the first reason that applies, going
// through `why_unassigned` if their meeting has no destination, and `why_unfinished` if it has.
import ./bulletin { Bulletin }
import ./directory { Directory, MeetingId, Seat }
import ./joint_plan { JointPlan }
import ./meeting { Meeting, PersonId, RelayId, Site, source }
import ./needs { Needs }
import ./planner { Plan }
import ./roster { Move }
import ./simulation { Ending }
import ./split { Obstacle }
import ./standing { Standing }

// People are numbered as they are among everyone. A Site has the limits that the obstacle is about.
pub type Reason =
  | keeps_meeting_back(Obstacle, Site)  // No destination could take their whole meeting.
  | stays_with(PersonId)
  | no_room(MeetingId)
  | bridge_held(holder: MeetingId)
  | held_up(stuck: PersonId, on: RelayId)
  | blocked(Obstacle, Site)
  | no_destination
  | no_controller
  | unconfirmed(attempts: Int)
  | waits_for(PersonId)
  | out_of_time

// For just those who are left, in the order listed.
pub type Reasons = Map<PersonId, Reason>

pub fn in_lone_plan(meeting: Meeting, plan: Plan) -> Reasons {
  site = meeting.sites[plan.destination]
  Map.of_pairs(plan.left_behind.map((person, obstacle) => (person, Reason.blocked(obstacle, site))))
}

pub fn in_joint_plan(joint: JointPlan) -> Reasons {
  staying = joint.directory.ids().filter(meeting => joint.assignment.destinations[meeting] is none)
  Map.of_pairs(staying.flat_map(meeting => {
    why_unassigned(joint.directory, meeting, joint.needs[meeting], is_any_choice_answering: true)
  }))
}

// `called_off` has every move that the timeline shows as not confirmed.
pub fn after_run(ending: Ending, standings: [Standing], called_off: [Move]) -> Reasons {
  directory = ending.dispatcher.bulletin.directory
  var attempts = Attempts {}
  for move in called_off {
    edit counts = if move.from == source { attempts.to_leave } else { attempts.to_return }
    counts.increment(directory.seats[move.person])
  }

  Map.of_pairs(directory.ids().flat_map(meeting => match standings[meeting].stage {
    :unassigned(needs, is_any_choice_answering) =>
      why_unassigned(directory.value, meeting, needs, is_any_choice_answering)
    :queued(_) | :under_way => why_unfinished(ending, meeting, standings[meeting], attempts)
  }))
}

// How many of each person's moves from the source, and back to it, were called off.
data Attempts { to_leave: Map<Seat, Int> = Map(), to_return: Map<Seat, Int> = Map() }

fn why_unassigned(
  directory: Directory,
  meeting: MeetingId,
  needs: Needs,
  is_any_choice_answering: Bool,
) -> List<(PersonId, Reason)> {
  alone = directory.meetings[meeting]
  lone_plan = if needs.choices.is_empty() { planner.first_plan(alone) } else { none }
  alone.person_ids().map(person => {
    reason: Reason = if lone_plan is some(plan) {
      if plan.left_behind.get(person) is some(obstacle) {
        :keeps_meeting_back(obstacle, alone.sites[plan.destination])
      } else {
        :stays_with(directory.person_at(Seat { meeting, person: plan.left_behind.key_at(0) }))
      }
    } else if not is_any_choice_answering {
      :no_destination
    } else {
      :no_room(meeting)
    }

    (directory.person_at(Seat { meeting, person }), reason)
  })
}

fn why_unfinished(
  ending: Ending,
  meeting: MeetingId,
  standing: Standing,
  attempts: Attempts,
) -> List<(PersonId, Reason)> {
  (bulletin, roster, plan) = (ending.dispatcher.bulletin, standing.roster, standing.remaining_plan)
  holder = find_bridge_holder(bulletin, standing)
  holdup = find_holdup(meeting, standing, attempts)
  left = roster.meeting.person_ids().filter(person => not roster.placement.moved.has(person))
  left.map(person => {
    reason: Reason = if holder is some(other) and not ending.is_controller_down() {
      :bridge_held(other)
    } else if holdup is some(Holdup { stuck, waiting }) and waiting.has(person) {
      :held_up(bulletin.directory.person_at(stuck), roster.placement.destination)
    } else if plan.left_behind.get(person) is some(obstacle) {
      :blocked(obstacle, roster.meeting.sites[plan.destination])
    } else if not standing.is_destination_answering {
      :no_destination
    } else if ending.is_controller_down() {
      :no_controller
    } else if attempts.to_leave.get(Seat { meeting, person }) is some(count) {
      :unconfirmed(count)
    } else {
      next = Seat { meeting, person: plan.steps[0].person }
      if attempts.to_leave.has(next) {
        :waits_for(bulletin.directory.person_at(next))
      } else {
        :out_of_time
      }
    }

    (bulletin.directory.person_at(Seat { meeting, person }), reason)
  })
}

// The first listed meeting that holds any of the bridge, if this one is waiting for its share.
fn find_bridge_holder(bulletin: Bulletin, standing: Standing) -> MeetingId? {
  :queued(share_kbps) = standing.stage else return none
  relay = standing.remaining_plan.destination
  if share_kbps <= bulletin.free_share(relay) { return none }
  bulletin.rosters.find_where(roster => roster.held_share(relay) > 0)
    else panic("a share fits a bridge that nobody holds")
}

// Someone who is still on the destination, and those whom the next destination would take.
data Holdup { stuck: Seat, waiting: Set<PersonId> }

// Of those on the destination, this names the one whose moves back were called off most often, or
// the first listed in a tie.
fn find_holdup(meeting: MeetingId, standing: Standing, attempts: Attempts) -> Holdup? {
  next_plan = try standing.next_plan
  on_destination = standing.roster.placement.moved.keys().map(person => Seat { meeting, person })
  stuck = on_destination.min_by(seat => (-(attempts.to_return.get(seat) else 0), seat.person))
    else panic("a next plan only waits while someone is on the destination")
  Holdup { stuck, waiting: Set.of(next_plan.order()) }
}
