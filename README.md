# movecall

Simulates emptying a media relay without ending its meetings. A controller picks a destination and an order of moves that the bridge between the two relays can carry. Each client connects to the new relay before it leaves the old one, on a network that loses signals and crashes nodes.

    stet build
    tmp/main plan examples/standup.json           # the destination and the order of moves
    tmp/main run examples/standup.json            # a move with no gaps
    tmp/main run examples/rough.json --seed 7     # lost signals, crashes, a mute and a cut link
    tmp/main run examples/fallback.json           # the destination dies halfway
    tmp/main run examples/shared.json             # three meetings share two destinations
    tmp/main plan examples/allhands.json          # a muted audience needs no bandwidth

`run` prints a timeline, the gaps, the bridge's traffic and who couldn't move, as in [this report](test/golden/rough.txt). The same seed gives the same run. A file named `-` is standard input.

`plan` exits with 0 if everyone can move, and `run` if everyone has moved and their destinations are answering at the end. Otherwise the exit code is 1. It's 2 for bad input, 3 if output was lost, and 4 if the simulated nodes broke a rule, which would be a bug.

## A scenario

```json
{
  "source": "old",
  "destinations": [{"name": "new", "bridge_kbps": 2000, "bridge_ms": 15, "capacity_kbps": 5000}],
  "participants": [
    {"name": "ann", "kbps": 1500, "watches": ["bo"], "delay_ms": {"old": 10, "new": 25}},
    {"name": "bo", "kbps": 600, "delay_ms": {"old": 40, "new": 20}}
  ],
  "duration_ms": 30000,
  "playout_ms": 400,
  "network": {"control_ms": 20, "jitter_ms": 0,
              "signal_loss_percent": 0, "signal_repeat_percent": 0, "packet_loss_percent": 0},
  "mutes": [{"who": "bo", "muted_by": "host", "at_ms": 0}],
  "crashes": [{"node": "controller", "at_ms": 200, "for_ms": 1000}],
  "cuts": [{"between": ["ann", "new"], "at_ms": 0, "for_ms": 5000}]
}
```

- Only `source`, `destinations` and one of `participants` and `meetings` are required. `duration_ms`, `playout_ms` and `network` are shown with their defaults.
- For several meetings, give `"meetings": [{"name": "standup", "participants": […]}, …]` in place of `participants`. Everything else is shared.
- `bridge_kbps` limits each direction of the bridge. The optional `capacity_kbps` limits what a destination sends to its clients.
- Without `watches`, a participant watches everyone else in their meeting. They can only reach the relays in their `delay_ms`.
- Delays are one way, and `control_ms` is the controller's to every node. A packet is played `playout_ms` after it was captured, or not at all.
- `muted_by` is `host` or `participant`. A node is a participant, a relay or `controller`. Without `for_ms`, a mute, crash or cut lasts to the end.

## The audience

Someone is in the *audience* if the host mutes them from the start (`at_ms` 0) and they stay muted to the end. That's a mute without `for_ms`, or one that lasts for all of `duration_ms`, in `plan` as in `run`. Host's mutes that overlap or touch count as one.

No bandwidth is set aside for the audience's streams. They count as 0 kbps on the bridge, against a capacity, and in a meeting's share and room. What the audience watches still counts, they need a link to the destination, and the rule on delay covers their streams.

Everyone else counts at their full rate throughout: someone whom the host mutes later, even at 1 ms, someone who mutes themselves, and someone whom the host unmutes before the end, since there has to be room for them when they speak.

## How a move works

The controller keeps a *roster* of who is where and who is muted in each meeting, and publishes them together as a versioned *bulletin*. Nodes repeat their signals every 100 ms and pass their newest bulletin on. A destination that sees from the source's heartbeat that the source is behind sends its own back over the bridge. A relay that knows of a mute sends a *blank* in each packet's place, so that watchers can refuse what a relay that hasn't heard is still sending.

1. The roster puts one person on both relays, if the bridge can carry all that either path needs, the destination has room, and no stream would be too slow.
2. The client says hello to the new relay, and once it's welcomed, sends and receives on both. It confirms that to the controller, and the destination confirms that the bridge works.
3. The controller waits for the packets that only took the old path. The client's next confirmation closes that path. A move that isn't confirmed in time is called off, and tried again later.

A confirmation that has taken longer than its links and their jitter allow is ignored. So is the client's, unless the bridge was confirmed less than 500 ms before, or the relay or the bridge that it's leaving seems dead.

The controller gives up on a destination if it or its bridge is silent for 3 seconds plus four times the slowest link. People there go back to the source, and everyone waits on it until a destination works. It gives up on the source only when neither the source nor any of its bridges has been heard from for that long.

Each node's rules are in `src/controller.stet`, `src/relay.stet` and `src/client.stet`, and `src/simulation.stet` runs them together.

## Several meetings

Each meeting goes whole to one destination, or stays on the source. The controller picks the assignment that moves most people, such that the meetings' *rooms* fit each capacity. A room is what the destination would send the meeting's people.

A meeting's *share* of a bridge is the highest load of the plan that it would have alone. Meetings move side by side while their shares fit, and the rest wait their turn. A meeting holds its share for as long as it's split, and its room until it's all back on the source. What it holds follows from its roster, so a restart forgets none of it. And since rosters only travel together, no relay starts one meeting's streams without stopping those that made way for them.

`src/dispatcher.stet` has these rules, and NOTES.md gives them in full, with the reports' reasons.

## Limits

- A meeting is on two relays at most, so the others wait for someone who's stuck on a destination, and the report names that person.
- A meeting that's stuck halfway keeps its share, so others may wait for as long as it's stuck, even to leave a dead destination.
- Meetings wait for the bridge of the destination that they're assigned, even while a spare is idle. So one crashed client can hold them all up.
- A meeting whose moves keep failing goes on taking its room, so another may get "no destination has room" though nobody has arrived there. Two such meetings that never free their shares together can keep a larger one from ever starting.
- With `meetings`, a share is the meeting's limit even while the rest of the bridge is idle, and a meeting that has arrived isn't moved again to make room for another.
- The bridge's limit holds even for people on a relay that seems dead, so they stay there if it has no room for their step.
- With `participants`, if no destination takes everyone, people don't leave a working one for a better one, so `run` can move fewer than `plan` says.
- Someone whose link to the destination is cut is retried to the end. Once others are there, a spare isn't tried, even if it could take everyone.
- People only reach a spare by way of the source. So once the emptied source is shut down, a crash of the destination leaves everyone silent.
- A destination that's cut only from the controller counts as dead, so people are taken back to the source from a relay that's serving them well.
- Someone who loses their link after their move isn't taken back, which shows in the gaps and not in the exit code.
- After a lost or late blank, a muted speaker may be heard briefly.
- The audience's mute has to arrive like any other, so they're heard on the source for about `control_ms` at the start, and for as long as the controller is down from 0 ms.
- An audience that the host unmutes before the end, say for questions, frees no bandwidth, even if the move would be over by then.

## What's proved, checked and tested

**Proved** of each node, whatever signals it gets and in whatever order:
- A client never plays a packet number twice, even after a crash. It plays exactly the packets that came in time under that number on an open path, but for those that a mute has stopped.
- A relay forwards a packet from the bridge, or from a speaker who has a session there, to exactly its own clients who watch the speaker, and never to the speaker. One with a capacity leaves out repeats, and packets that are far behind the newest.
- No move, timeout or crash changes a mute. A client or a relay takes up a newer bulletin from any signal that carries one, and no node goes back to an older one.
- A destination answers the source's heartbeat with its own bulletin exactly when that's newer.
- A client sends nothing while it has muted itself or its roster says that the host has, and a relay forwards only blanks for a stream that its roster says is muted. Once a blank has stopped a stream for a client, it plays none of it that only older bulletins let through, even after a crash.
- A relay bridges exactly the streams that its roster counted, if their speaker has a session there.
- The controller begins no move to a destination while it has given up on that destination or its bridge. When it gives up is only tested.
- If a meeting is all on the source, nobody is moving and a destination seems to work, the next heartbeat chooses a working one, and starts the first move of its plan, if there is one. With several meetings, that goes for a meeting's assigned destination, once it has its turn.
- After each sign of life from the source, directly or over any bridge, the controller waits its full time before giving up on it. Only such a sign or a restart renews that wait, and a late repeat doesn't. The length of the wait, and that the signs are sent, are only tested.
- The controller takes someone off their relay only on a confirmation of that very attempt, which a client gives exactly when the new relay welcomes it. The bridge has to have been confirmed for that attempt less than 500 ms before, unless they're leaving a relay that seems dead, or a destination whose bridge seems dead.
- A signal that reaches the controller later than its links allow changes nothing. Welcomes and confirmations carry the time of the heartbeat that they stem from.
- Once the wait is over, any confirmation that meets those rules finishes the move. How long the wait lasts is only tested.
- Short of a crash, a relay ends a session only when its roster says so, and a client closes a path only when the relay that it's staying on has welcomed it.

Those rules leave two gaps, which the checks below don't catch either:
- A confirmation shows that the new path worked a moment ago, and not that it still does. The old path can close if the new one fails while the last confirmation is on its way, or if the bridge has failed since its own last one, which may have arrived up to 500 ms before.
- A node follows the host's mute, or its lifting, only once it has heard of it. While the controller is down, or can't reach the speaker's relay even by way of a bridge, a muted speaker may still be heard, and an unmuted one may stay silent.

The controller's rules are proved for one meeting at a time. Dividing people into meetings, passing signals and mutes to the right one, publishing its roster, and finding a person in a bulletin are only tested.

It's also proved that the search for the audience finds exactly those whom the host mutes at 0 ms and at every moment of the run. Marking them in the scenario is only tested.

**Checked as each step begins,** by checks that are proved to be exact and never to be skipped, with the audience's streams as 0 kbps:
- No roster asks more of the bridge than its limit, which for one of several meetings is its share, or more of the destination than its capacity.
- In every bulletin, the shares that are held fit each bridge, and the rooms each capacity. It's proved from this that all the meetings' streams together fit too, given that people watch only their own meeting.
- Every step keeps the rule on delay, unless it's a step back from a destination that seems dead. A step that keeps it leaves no stream to or from the mover always too late, if that stream could be played on the source.

That the planner and the turn-taking only propose steps that pass is tested. If one didn't, the run would stop with a panic.

**Checked on every run:** the proofs stop at each node's edge, so `src/audit.stet` watches the nodes together, from what they send and play. It counts every packet at its real rate, even the audience's, and checks that:
- nobody plays a number twice or receives their own stream or another meeting's, and no old path closes before the new relay's welcome;
- no mute is dropped, and a watcher who has had a blank in a packet's place doesn't hear that speaker again, through any relay, while the host's mute lasts;
- all the meetings' streams on a bridge fit its limit under each bulletin, and across changes of bulletin they never run ahead of it by more than the short bursts that NOTES.md allows;
- what a destination sends to its clients under each packet number fits its capacity. That count starts again when someone leaves it.

**Only tested:**
- Delivery: that packets and blanks arrive, that a stream comes back when its mute is lifted, that mutes and unmutes get to a relay that's cut from the controller, and how far behind a packet has to be for a relay to drop it.
- Stale news, in whole runs: that nobody leaves the source for a link, a relay or a bridge that has been broken for longer than a confirmation can vouch for it.
- No gaps: that lost signals, controller crashes and a cut between the controller and the source cost nobody a packet.
- The audience: that it misses no packet, and that none of its own is put on a bridge or sent by a destination.
- Progress: that moves finish at all, that the nodes recover from other crashes and cuts, which destinations seem dead, that moving resumes once some people have moved, and that no step back leaves the others without a way back.
- Planning: the order of moves and the assignment, each against a search of every one, that no destination that could take everyone is ruled out, and the size of each share.
- Several meetings: whose turn it is, and that a split meeting finishes or goes back once faults stop.
- Reading scenarios, though it's proved that the lists of who watches whom agree in both directions.
- The report: its numbers, which packets a mute excuses, its verdict, its reasons and the exit code.
- The audit itself, and that it's shown everything.

## Size

The planner's search is complete for up to 16 people. Beyond that it may stop early, and either report then says so if someone is left behind. A destination isn't searched while another takes everyone, if its links, delays or capacity rule that out, or one person needs more than its bridge has. So 100 classes of 20 with such spares are planned in well under a second. One whose bridge is too narrow in a subtler way can still cost each meeting about a second. The assignment is exact for up to ten meetings. Beyond that it may be the best of a few quick tries, and the reports say the same if a meeting is left without room. A run of a hundred meetings of five takes about 2 seconds, and of a thousand about 30. Simulating takes about half a second for each million packets played, so 40 seconds of 100 people who all watch each other take about 10. Watching someone who's muted costs next to nothing: an all-hands of 1,000 with two speakers plays 32 million packets in 310 seconds, and takes about 23 seconds and 0.9 GB. Planning it takes about a second. Planning a webinar with three speakers takes under a second for 1,000 people, and for 10,000 about 2 seconds and 1.4 GB.
