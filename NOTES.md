# Notes

## Rules that must always hold
1. Nobody plays the same numbered packet twice.
2. Nobody receives their own stream, or a stream from another meeting.
3. A mute survives every move. Once it has stopped a stream for a watcher, they don't hear that stream again until it's lifted.
4. A step that would overload the bridge is never started, and a destination never sends its clients more than its capacity. That goes for all the meetings together, even when signals are lost or the controller restarts.
5. The old path closes only after the new one is confirmed, and never on a late repeat or on stale word of the bridge.
6. The people of a meeting move one at a time, the audience included. A move costs nobody a packet, even if signals are lost, the controller crashes, or all that's broken is its link to the source.
7. Nobody is moved to a destination where a stream that could be played on the source is always too late.
8. Nobody starts moving to a destination while the controller has given up on it or its bridge. When it works again, moving resumes by itself.
9. The controller never takes the source for dead while one of its bridges answers. The host's mute and unmute still arrive when all that's broken is the controller's link to the source.
10. Once a meeting is split, no other takes the bridge or the room that it needs to finish or go back.
11. The report never blames a destination just because the controller crashed, and a run never exits with 0 when its destination is crashed at the end.
12. While the controller runs, the report names whoever keeps others from a working destination.
13. A lifted mute hides no gap that the speaker's crash or lost link causes.

## Other rules
README.md explains the terms. A *step* is one person's move, and a *heartbeat* is the moment, every 100 ms, at which nodes repeat their signals and pass on the newest rosters that they have.

### Bandwidth and delay
- A stream crosses the bridge once in each direction that needs it, however many watch it. A client's own link is taken to carry two paths while it moves.
- The bridge's limit is on the rates of the streams that cross it at one time. Packets may bunch up by 20 ms plus `jitter_ms`, and by that much again for a stream that a step starts just as another stops. Such a burst isn't an overload, and the report's peak leaves it out.
- A capacity counts each stream once for each of its watchers there, including a mover. The audit adds that up for each packet number, and starts again when someone leaves. A mover's packets arrive by two paths, so a destination with a capacity sends on only the first copy, and none that it can tell is too late to be played. One without a capacity sends both.
- The *rule on delay* refuses a step if the worst delay after it, of a stream to or from the mover, would be over both `playout_ms` and that stream's worst delay with both people on the source. A worst delay is the sum of the links' delays, plus `jitter_ms` for each link. Equal isn't over.
- That rule leaves out a stream whose delay through the source, with no jitter at all, is over `playout_ms` already. It covers a step back to the source, unless the destination or its bridge seems dead.
- What the audience watches counts against every limit, they need a link to the destination, and the rule on delay covers their streams. In finding the audience, host's mutes that overlap or touch count as one.

### Choosing and moving
- The destination is the one that takes the most people. Ties go to the one whose first step has timed out least, then the one whose farthest mover is nearest, then the first listed. It only changes while nobody is on it.
- If not everyone can move, as many as possible do, and the bridge stays up for the rest. Nobody is dropped to empty the relay, even a client that has crashed for good. Someone also stays if moving them first would leave no room on the bridge for a person whose move keeps failing.
- A move is called off after as long as it takes a relay to seem dead. It's retried for as long as its destination works, after the others if the bridge allows.
- A confirmation counts only if, since the heartbeat that it stems from, it has taken no longer than its links' delays plus `jitter_ms` for each. The mover's has crossed their new link twice, the bridge's has crossed the bridge, and both have then crossed the controller's link. Any other is ignored, as if lost, and so is a sign of life that's late in the same way.
- The bridge has to be confirmed for each attempt, but not for someone who is leaving a relay or a bridge that seems dead. So rule 6 may not hold if so many signals are lost that a working relay seems dead.

### Failures
- A relay or a bridge seems to work again as soon as the controller hears from it. When the controller starts or restarts, every relay seems to work, so it may try a dead one until it gives up again.
- No bridge counts as failed while the source seems dead, so people can still leave it. When the source is heard from again, directly or over a bridge, every bridge gets its full time to answer.
- While no destination works, those on the source stay there. Moves begin again at the first heartbeat at which the controller knows of a working one.
- People also go back to the source if their destination can't take everyone and one that can comes back. The last to arrive goes back first. If their move fails, another goes ahead of them, but only if everyone who is left could still follow in some order.
- In a crash every node keeps its roster, a client also keeps its own mute, how far it has played and which streams a mute has stopped, and a relay with a capacity keeps which packets it has sent. Sessions, buffered packets and the plan are lost. The source keeps running once it's empty, unless the scenario crashes it.
- A cut link loses what's sent in either direction while it's cut. A repeated signal arrives up to 5 seconds late.

### Mutes and gaps
- A participant's own mute and the host's are separate, and neither lifts the other. One's own takes effect at once. The host's goes through the controller, so it takes a heartbeat or more, and waits while the controller is down.
- When the source's heartbeat crosses a bridge to a destination that has newer rosters, that destination at once sends them back over that bridge, and the source takes them up. That signal can be lost or repeated like any other.
- A relay that knows of the host's mute sends an empty *blank* in each packet's place, by the same links. A watcher who gets a blank and no packet plays nothing more of that speaker that only older rosters let through. Blanks take no bandwidth. They can be lost like packets, and a lost one stops nothing.
- A crash of the speaker or the watcher makes a gap too. A gap's time is when its first packet was captured. The host's mute excuses packets from when the controller takes it.
- Once the controller has taken an unmute, the lifted mute excuses no packet captured while the speaker is crashed, or while every relay that they're on is crashed or cut from them. Otherwise, the wait for an unmute to arrive isn't a gap.
- For that rule, the controller's roster says which relays they're on, but a mover who can't be told of the move isn't on the new relay. They can't be told while they haven't heard of it and the controller is down or cut from them.

### The report
- "At the end" means as the timeline leaves things, so what's due at exactly `duration_ms` hasn't happened. The destination isn't answering at the end exactly when it's crashed, or its link to the source is cut and someone hasn't moved, or the controller is running and has given up on it or its bridge.
- The first line names the destination that the controller chose last, or the one that `plan` gives if it never chose. The next lines say if the controller is down at the end, and then if the destination isn't answering.
- Someone who hasn't moved gets the first reason that applies: waiting for someone to leave the destination, an obstacle in the plan, no working destination, no working controller, their own unconfirmed attempts to leave the source, and then waiting for someone else or running out of time.
- "Is waiting for ann to leave new" applies if, at the end, the controller is running, someone is still on a destination that it has given up on or wants to leave for one that takes everyone, and another destination seems to work. It goes to each person on the source whom the plan for the next destination would move. Of those still on the destination, it names the one whose moves back were called off most often in the whole timeline, or the first listed in a tie. While the source seems dead, the controller doesn't want to leave a working destination, so people keep their other reason.

### Scenarios that are refused
- Relays, participants and meetings all need different names, and none may be called `controller`.
- Watching oneself or someone in another meeting, an empty meeting, and giving both `meetings` and `participants` are refused. An empty list of meetings isn't.

## Other rules, with `meetings`
The rules above hold within each meeting, with its share as the bridge's limit, but for what follows.
- The slowest link in the controller's wait is the slowest of the whole scenario.
- The assignment is the one that moves most people. In a tie, the first listed meeting gets its best choice, then the second, and so on. Each ranks destinations as a lone meeting does, with staying last.
- From its first step, a meeting holds its share until it's all on one relay with nobody moving, and its room until it's likewise all on the source. Going back needs the share again. What a heartbeat frees is free at the next.
- At each heartbeat, the meetings that hold nothing are assigned afresh, among the working destinations and the room that isn't held.
- Each heartbeat tries those waiting, by fewest moves called off and then as listed, and passes over any that doesn't fit. Every move that the timeline shows as not confirmed counts, in either direction. The counts are lost when the controller crashes.
- A report's first line counts all people, and names no destination. The `Meetings` table has those that move in `plan`, which leaves it out if none does. In `run` it has those with anyone on a destination, which a first mover who isn't confirmed yet is not.
- `run` has a "wasn't answering" line for each destination, as listed, that isn't answering a meeting in that table.
- Moves of the same instant are listed in the meetings' order. Bridge traffic adds up the meetings, and its peak counts streams together if they crossed with no change of any roster between them.
- Someone in a meeting that holds nothing gets the first reason that applies:
  1. No destination could take it whole. Those whom its lone plan leaves behind get their obstacle, and the rest "stays with gus", the first listed of those.
  2. "Had no working destination", if none that could take it is answering.
  3. "No destination has room for sales", if it's left out of an assignment made at the end, among the destinations that are answering.
  4. "Had no working controller".
  5. "Is waiting for standup to free the bridge", if its share doesn't fit. That names the first listed holder of that bridge whose share is over 0 kbps.
  6. Their own unconfirmed attempts, and then waiting for someone else or running out of time.
- In a meeting that holds something, "is waiting for ann to leave new" needs another working destination that could take all of it, whether or not that has room now.
- If a meeting stays for want of room or of a destination that takes it whole, a report says "Not every order was tried" when the search for an assignment, or for any meeting's lone plan, stopped early.
