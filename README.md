# movecall

Simulates emptying a media relay without ending its meeting. A controller picks a destination and an order of moves that the bridge between the two relays can carry. Each client connects to the new relay before it leaves the old one, on a network that loses signals and crashes nodes.

    stet build
    tmp/main plan examples/standup.json           # the destination and the order of moves
    tmp/main run examples/standup.json            # a move with no gaps
    tmp/main run examples/rough.json --seed 7     # lost signals, crashes, a mute and a cut link
    tmp/main run examples/fallback.json           # the destination dies halfway

`run` prints a timeline, the gaps, the bridge's traffic and who couldn't move, as in [this report](test/golden/rough.txt). The same seed gives the same run. A file named `-` is standard input.

`plan` exits with 0 if everyone can move, and `run` if everyone has moved and the destination is answering at the end. Otherwise the exit code is 1. It's 2 for bad input, 3 if output was lost, and 4 if the simulated nodes broke a rule, which would be a bug.

## A scenario

```json
{
  "source": "old",
  "destinations": [{"name": "new", "bridge_kbps": 2000, "bridge_ms": 15, "capacity_kbps": 5000}],
  "participants": [
    {"name": "ann", "kbps": 1500, "watches": ["bo"], "delay_ms": {"old": 10, "new": 25}},
    {"name": "bo", "kbps": 600, "delay_ms": {"old": 40, "new": 20}}
  ],
  "duration_ms": 30000,
  "playout_ms": 400,
  "network": {"control_ms": 20, "jitter_ms": 0,
              "signal_loss_percent": 0, "signal_repeat_percent": 0, "packet_loss_percent": 0},
  "mutes": [{"who": "bo", "muted_by": "host", "at_ms": 0}],
  "crashes": [{"node": "controller", "at_ms": 200, "for_ms": 1000}],
  "cuts": [{"between": ["ann", "new"], "at_ms": 0, "for_ms": 5000}]
}
```

- Only `source`, `destinations` and `participants` are required. `duration_ms`, `playout_ms` and `network` are shown with their defaults.
- `bridge_kbps` limits each direction of the bridge. The optional `capacity_kbps` limits what a destination sends to its clients.
- Without `watches`, a participant watches everyone else. They can only reach the relays in their `delay_ms`.
- Delays are one way, and `control_ms` is the controller's to every node. A packet is played `playout_ms` after it was captured, or not at all.
- `muted_by` is `host` or `participant`. A node is a participant, a relay or `controller`. Without `for_ms`, a mute, crash or cut lasts to the end.

## How a move works

The controller keeps a versioned *roster* of who is where and who is muted. Nodes repeat their signals every 100 ms and pass their newest roster on.

1. The roster puts one person on both relays, if the bridge can carry all that either path needs.
2. The client says hello to the new relay, and once it's welcomed, sends and receives on both. It confirms that to the controller, and the destination confirms that the bridge works.
3. The controller waits for the packets that only took the old path. The client's next confirmation closes that path. A move that isn't confirmed in time is called off, and tried again later.

Each node's rules are in `src/controller.stet`, `src/relay.stet` and `src/client.stet`, and `src/simulation.stet` runs them together.

## What's proved, checked and tested

**Proved** of each node, whatever signals it gets and in whatever order:
- A client never plays a packet number twice, even after a crash.
- A relay never forwards a stream to its own speaker.
- No move, timeout or crash changes a mute, and no node goes back to an older roster. A client sends nothing while it has muted itself or its roster says that the host has, and a relay forwards nothing that its roster says is muted.
- No roster asks more of the bridge than its limit, and a relay only bridges the streams that its roster counted.
- The controller takes someone off their relay only on a confirmation of that very attempt, which a client gives only when the new relay has welcomed it. Short of a crash, a relay ends a session only when its roster says so, and a client closes a path only when the relay that it's staying on has welcomed it.

**Proved** of the check on a step's delay: it never passes a step after which a stream to or from the mover is always too late, if that stream could be played on the source. Exactly which steps it refuses, and that plans and runs obey it, are only tested.

**Checked on every run:** `src/audit.stet` watches the same five rules from outside the nodes, and measures the bridge from the packets put on it. That covers the simulator's wiring, which isn't proved.

**Only tested:** that packets are delivered and moves finish at all; that lost signals and controller crashes cause no gaps; recovery from other crashes and cuts; the planner, against a search of every order; reading scenarios; the report's numbers; and its verdict, its reasons and the exit code, against random crashes and cuts.

## Size

The planner's search is complete for up to 16 people. Beyond that it may stop early, and the report then says so. Simulating takes about half a second for each million packets played, so 40 seconds of 100 people who all watch each other take about 10. Planning a webinar with three speakers takes under a second for 1,000 people, and for 10,000 about 6 seconds and 1.4 GB.
