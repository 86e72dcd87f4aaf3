# movecall

A video call runs through a server called a *relay*, which passes each person's stream on to those who watch it. movecall simulates emptying a relay without ending its meetings. It shows whether everyone can be moved, in what order, and what they would miss if something broke on the way. It uses no real network.

The relay to be emptied is the *source*, and a relay that people could move to is a *destination*. While a meeting is split between the two, its streams cross a link called the *bridge*, which has limited bandwidth. A *controller* chooses the destination and moves people one at a time. Each person's app, or *client*, connects to the new relay before it leaves the old one.

## Running it

You describe the relays, the people and any failures in a file called a *scenario*. In this one, `examples/small.json`, ann and bo watch each other, and the destination crashes for 200 ms after they have moved.

```json
{
  "source": "old",
  "destinations": [{"name": "new", "bridge_kbps": 2000, "bridge_ms": 10}],
  "participants": [
    {"name": "ann", "kbps": 800, "delay_ms": {"old": 20, "new": 20}},
    {"name": "bo", "kbps": 500, "delay_ms": {"old": 15, "new": 30}}
  ],
  "crashes": [{"node": "new", "at_ms": 2000, "for_ms": 200}]
}
```

Build the program, and run the scenario:

```sh
stet build
tmp/main run examples/small.json
```

It prints this report:

```text
2 of 2 moved from old to new.

Timeline
  0.000s  ann starts moving to new
  0.260s  ann is confirmed, and leaves old
  0.300s  bo starts moving to new
  0.580s  bo is confirmed, and leaves old
  2.000s  new crashes
  2.200s  new restarts

Gaps (2,937 packets played, 23 missed)
  watcher  gaps  missed  longest
  ann         1      11  220ms of bo, from 1.980s
  bo          1      12  240ms of ann, from 1.980s

Bridge traffic
  direction   packets  total      peak      limit
  old to new       30  38 kB  500 kbps  2000 kbps
  new to old       23  46 kB  800 kbps  2000 kbps

Couldn't move
  none
```

Each stream has a packet every 20 ms, and a *gap* is a run of packets that a watcher missed for any reason but a mute. Here the moves cost nobody a packet, and the crash cost each of them one gap.

`run` takes `--seed N`, which decides which messages are lost and how late they are. The same seed always gives the same run. The other command, `plan`, prints the destination and the order of moves without simulating them. For either command, a file named `-` is standard input. There are more examples to try:

```sh
tmp/main plan examples/standup.json         # the best of three destinations
tmp/main run examples/rough.json --seed 7   # lost messages, crashes, a mute and a cut link
tmp/main run examples/fallback.json         # the destination dies halfway
tmp/main run examples/shared.json           # three meetings share two destinations
tmp/main plan examples/allhands.json        # people who stay muted need no bandwidth
```

| Exit code | Meaning |
|-|-|
| 0 | For `plan`, everyone can move. For `run`, everyone has moved, and their destinations are answering at the end. |
| 1 | Someone is left on the source, or a destination isn't answering. |
| 2 | The input is bad. |
| 3 | The output was lost. |
| 4 | The simulation broke one of its own rules, which would be a bug. |

## Writing a scenario

```json
{
  "source": "old",
  "destinations": [{"name": "new", "bridge_kbps": 2000, "bridge_ms": 15, "capacity_kbps": 5000}],
  "participants": [
    {"name": "ann", "kbps": 1500, "watches": ["bo"], "delay_ms": {"old": 10, "new": 25}},
    {"name": "bo", "kbps": 600, "delay_ms": {"old": 40, "new": 20}}
  ],
  "duration_ms": 30000,
  "playout_ms": 400,
  "network": {"control_ms": 20, "jitter_ms": 0,
              "signal_loss_percent": 0, "signal_repeat_percent": 0, "packet_loss_percent": 0},
  "mutes": [{"who": "bo", "muted_by": "host", "at_ms": 0}],
  "crashes": [{"node": "controller", "at_ms": 200, "for_ms": 1000}],
  "cuts": [{"between": ["ann", "new"], "at_ms": 0, "for_ms": 5000}]
}
```

- Only `source`, `destinations` and `participants` are required. `duration_ms`, `playout_ms` and `network` are shown with their defaults.
- For several meetings, give `"meetings": [{"name": "standup", "participants": […]}, …]` in place of `participants`. They share everything else.
- `bridge_kbps` limits each direction of the bridge. The optional `capacity_kbps` is the destination's *capacity*, which limits what it sends to its clients.
- Without `watches`, a participant watches everyone else in their meeting. They can only reach the relays in their `delay_ms`.
- A *node* is a participant, a relay or `controller`. The messages that nodes send to arrange a move are *signals*.
- Delays are one way, and `control_ms` is the controller's delay to every node. Any link may take up to `jitter_ms` longer. A packet is played `playout_ms` after it was captured, or not at all.
- `muted_by` is `host`, for whoever runs the meeting, or `participant`, for people who mute themselves. Without `for_ms`, a mute, a crash or a cut lasts to the end.

## How a move works

The controller keeps a *roster* for each meeting, which says who is where and whom the host has muted. One person's move has three stages:

1. The roster puts the person on both relays, if the bridge and the destination can carry that, and no stream would become too slow to play.
2. Once the new relay has welcomed the client, it uses both paths. It confirms that to the controller, and the destination confirms that the bridge works.
3. The controller waits for the packets that only took the old path, and the client's next confirmation closes that path. A move that isn't confirmed in time is called off, and is tried again later.

A relay or a bridge *seems dead* once it has been silent for 3 seconds plus four times the slowest link. People on such a destination go back to the source, and then on to another destination, or *spare*.

The *audience* is those whom the host mutes from 0 ms and doesn't unmute before `duration_ms`. Their streams count as 0 kbps. Everyone else's counts in full even while it's muted, since they may speak again.

With `meetings`, each is assigned one destination that can take all of it, or stays on the source. A meeting's *room* is what that destination would send its people, and its *share* is the most that it would put on the bridge in either direction if it moved alone. The rooms have to fit each capacity, and meetings move side by side while their shares fit the bridge.

[NOTES.md](NOTES.md) has the finer rules, such as how ties are broken and which reason a report gives.

## What's proved and what's only tested

**These are proved** of each node, whatever signals it gets and in whatever order. `stet prove --list-claims` lists the finer claims too.

- A client never plays a packet twice, even after a crash. A relay sends a stream only to those who watch it, and never to its speaker.
- No move, timeout or crash changes a mute, and no node goes back to an older roster. A client sends nothing while it knows that it's muted, and a relay that knows of the host's mute passes on none of that stream's sound or picture.
- The controller takes someone off their relay only on a timely confirmation of that very attempt. The bridge must have been confirmed less than 500 ms before, unless the relay or the bridge that they're leaving seems dead.
- Short of a crash, a client closes a path only when the relay that it's staying on has welcomed it.
- The controller begins no move to a destination while that destination or its bridge seems dead.

A confirmation only shows that the new path worked a moment ago, so the old one can close just after the new one has failed. And a node follows the host's mute or unmute only once it has heard of it.

**These are checked as each move begins,** by checks that are proved to be exact and never to be skipped. That the controller only proposes moves that pass is tested, and one that didn't would stop the run.

- No roster asks too much of a bridge or a destination, and nor do all the meetings together, given that people watch only their own meeting.
- No move leaves a stream always too late if it could be played on the source, unless it's a move back from a destination that seems dead.

**These are checked on every run,** by an audit of what the nodes really send and play. Nobody plays a packet twice, or receives their own stream or another meeting's. No mute is dropped, no old path closes before the new relay's welcome, and no bridge or destination is overloaded.

**These are only tested:**

- Packets, mutes and unmutes arrive, and lost signals or a crashed controller cost nobody a packet.
- Moves finish, the nodes recover from crashes and cuts, and the right relays seem dead.
- The order of moves and the assignment are the best, shares are the right size, and meetings take their turns.
- Each signal, mute and roster gets to the right meeting and person, since the controller's proofs are about one meeting at a time.
- Scenarios are read correctly, the audit sees everything, and the report and the exit code are right.

## Limits

- A meeting is on two relays at most, so the others wait for someone who's stuck on a destination, and the report names that person.
- People only reach a spare by way of the source. So once the emptied source is shut down, a crash of the destination leaves everyone silent.
- Someone whose link to the destination is cut is retried to the end. Once others are there, a spare isn't tried, even if it could take everyone.
- Someone who loses their link after their move isn't taken back, which shows in the gaps and not in the exit code.
- A destination that's cut only from the controller seems dead, so people are taken back from a relay that's serving them well.
- The bridge's limit holds even for people on a relay that seems dead, so they stay there if it can't carry their move.
- With `participants`, if no destination takes everyone, people don't leave a working one for a better one, so `run` can move fewer than `plan` says.
- While the controller is down or out of reach, a muted speaker may still be heard, and an unmuted one may stay silent. Lost or late packets can also let a muted speaker be heard again briefly.
- The audience's mute has to arrive like any other, so they're heard on the source for about `control_ms` at the start, and for as long as the controller is down from 0 ms.
- An audience that the host unmutes before the end, say for questions, frees no bandwidth, even if the move would be over by then.

With `meetings`, there are these limits too:

- A meeting that's stuck halfway keeps its share, so others may wait for as long as it's stuck, even to leave a dead destination.
- Meetings wait for the bridge of the destination that they're assigned, even while a spare is idle. So one crashed client can hold them all up.
- A meeting whose moves keep failing goes on taking its room, so another may get "no destination has room" though nobody has arrived there. Two such meetings that never free their shares together can keep a larger one from ever starting.
- A share is the meeting's limit even while the rest of the bridge is idle, and a meeting that has arrived isn't moved again to make room for another.

## Size

The search for an order of moves is complete for a meeting of up to 16 people, and the assignment is exact for up to ten meetings. Beyond that, a search may stop early. If someone is then left behind, the report says "Not every order was tried".

Simulating takes about half a second for each million packets played, and watching someone who's muted costs next to nothing. These times are rough:

| Scenario | Command | Time | Memory |
|-|-|-|-|
| 100 people who all watch each other for 40 seconds | `run` | 10 s | |
| 100 meetings of five | `run` | 2 s | |
| 1,000 meetings of five | `run` | 30 s | |
| 1,000 people, all but two in the audience, for 310 seconds | `run` | 23 s | 0.9 GB |
| The same 1,000 people | `plan` | 1 s | |
| 1,000 people who watch three speakers | `plan` | under 1 s | |
| 10,000 people who watch three speakers | `plan` | 2 s | 1.4 GB |
| 100 classes of 20, with spares that are too far or too small | `plan` | under 1 s | |

While one destination takes everyone, a spare isn't searched if its links, its delays or its capacity rule it out, or if one person needs more than its bridge has. A spare whose bridge is only too narrow for several people together is still searched, which can take about a second for each large meeting.

## Finding your way in `src/`

| To see | Read |
|-|-|
| The rules that each node follows | `controller.stet`, `relay.stet` and `client.stet` |
| How the nodes are run together, and audited | `simulation.stet` and `audit.stet` |
| The order of moves, and whose turn it is | `planner.stet` and `turns.stet` |
| How `participants` differs from `meetings` | `dispatcher.stet` for the moves, and `verdict.stet` for the reports |
| What a report decides | `reasons.stet`, `caveat.stet` and `excuses.stet` |
| Whole reports, tested by subject | `end_to_end/` |

`stet prove` proves the claims, and `stet test --scripts` runs the tests.
