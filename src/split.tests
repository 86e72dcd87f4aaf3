import random
import ./meeting { source }
import ./placement { Placement }
import ./samples { all_watch_all, random_meeting }

fn counted_afresh(meeting: Meeting, placement: Placement) -> BridgeLoad {
  BridgeLoad {
    outbound: placement.bridge_load(meeting, source),
    inbound: placement.bridge_load(meeting, 1),
  }
}

test "the running totals match a count from scratch" (seed: u32) {
  var rng = random.new(seed)
  meeting = random_meeting(edit rng, 7, 1000)
  var split = Split(Frozen.of(meeting), 1, []), placement = Placement { destination: 1 }
  for person in rng.sample(meeting.person_ids(), 7) {
    expect split.load_during(person)
      == counted_afresh(meeting, Placement { ..placement, mover: person })
    placement.moved.add(person)
    expect split.load_after(person) == counted_afresh(meeting, placement)
    split.move(person)
  }
}

// What stops person 1 from following person 0, in a meeting of three that has been changed.
fn obstacle_if(change: fn(edit Meeting)) -> Obstacle? {
  var meeting = all_watch_all(3)
  change(edit meeting)
  Split(Frozen.of(meeting), 1, [0]).obstacle(1)
}

test "each limit allows a step that just meets it" {
  expect obstacle_if(meeting => meeting.sites[1].bridge_kbps = 200) is none
  expect obstacle_if(meeting => meeting.sites[1].bridge_kbps = 199) == :bridge_full(200)
  expect obstacle_if(meeting => meeting.sites[1].capacity_kbps = 400) is none
  expect obstacle_if(meeting => meeting.sites[1].capacity_kbps = 399) == :relay_full(400)
  expect obstacle_if(meeting => meeting.playout_delay = 40ms) is none
  expect obstacle_if(meeting => meeting.playout_delay = 39ms) == :too_slow(40ms)
}

test "a move needs a link to the destination" {
  expect obstacle_if(meeting => meeting.people[1].delays.swap_remove(1)) == :no_link
}

test "jitter counts on every hop, and a stream that was already late stops nobody" {
  expect obstacle_if(meeting => meeting.jitter = 121ms) == :too_slow(403ms)
  expect obstacle_if(meeting => meeting.people[2].delays[source] = 1s) is none
}
