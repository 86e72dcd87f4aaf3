# Reviews

## 2027-01-08, at 37126df

Two bugs. Both use this scenario, with the fields that each one gives added, and `tmp/main run FILE`:

```json
{
  "source": "old",
  "destinations": [{"name": "new", "bridge_kbps": 2000, "bridge_ms": 10}],
  "participants": [
    {"name": "ann", "kbps": 500, "delay_ms": {"old": 15, "new": 15}},
    {"name": "bo", "kbps": 500, "delay_ms": {"old": 15, "new": 15}}
  ]
}
```

### Bug 1: a repeated signal closes a working path after the new one has died

**Input:** `"cuts": [{"between": ["ann", "new"], "at_ms": 200}], "network": {"signal_repeat_percent": 5}`

**Right answer:** ann stays on old, nobody misses a packet, and the exit code is 1, as happens without repeats. README.md says that the controller waits, and "the client's next confirmation closes that path". Once her link is cut ann confirms nothing more, and a late copy of an earlier signal says nothing about the new path.

**What it did:** `1.609s  ann is confirmed, and leaves old`, 1.4 seconds after the cut. She and bo hear nothing of each other for the rest of the run. It prints `2 of 2 moved` and exits with 0. This isn't README.md's limit on losing a link *after* a move: she lost it before, while her old path worked.

About one seed in ten does this, and nine in ten at 100 percent. With `"crashes": [{"node": "new", "at_ms": 200}]` in place of the cut, at 100 percent, she's moved onto the crashed relay at 0.563s, and 278 packets are missed. Without repeats, none is.

### Bug 2: the report leaves out the gaps of a speaker who crashed while muted

**Input:** `"mutes": [{"who": "ann", "muted_by": "host", "at_ms": 1000, "for_ms": 1000}], "crashes": [{"node": "ann", "at_ms": 1500}]`

**Right answer:** bo has a gap of about 27.6 s of ann, from 2.000s. NOTES.md counts packets that weren't played "for any reason but a mute, including a crash of the speaker". The host lifts the mute at 2 s, with the controller running, and from then on the reason is her crash.

**What it did:** the timeline has `2.000s  the host unmutes ann`, bo plays nothing more of her, and the Gaps table has no row for bo. The total is 1,380 packets short. With the crash at 900 ms, just before the mute, it does print bo's `27.6s of ann, from 2.000s`. A cut between ann and new at 1500 ms hides bo's gap in the same way.

### For the owner to decide

Each of these was seen. All but the first are named in README.md or NOTES.md.

- **The host's mute can fail to arrive, with no warning.** Give ann no link to new, and cut the controller from old at 1.5 s. A mute at 2 s then never reaches her, and those on old hear her to the end, though the bridge works. If she was muted before the cut, she stays silent after `the host unmutes ann`, and the report says `0 missed`. Even the audience is heard throughout if the controller is down from 0 ms.
- **An audience that's unmuted for questions frees nothing** (the open question in NOTES.md). With `"for_ms": 25000` on each mute in examples/allhands.json, 0 of 12 move. With the mutes as they are, all 12 have moved by 3.6 s.
- **Exit code 0 doesn't mean that everyone is connected.** Cut ann from new at 1 s, after her move, and she's cut off for good, though old still works.
- **One crashed client can keep the source from ever emptying.** If ann and new both crash after her move, the others wait for her to leave it, beside a working spare.
- **One stuck meeting can keep another on a dead relay.** With a bridge of one share, a meeting that had arrived stayed on its crashed destination, silent for the last 25 s, because a meeting of two crashed clients held the share.
- **A spare isn't tried for someone whose link to the destination is cut.** They're retried to the end, though the spare could take everyone.
- **The bridge's limit keeps people on a dead source,** where they hear nothing, though nothing would cross the bridge.
- **After an outage, `run` can settle for far fewer than `plan`:** 2 of 7 in place of 6 of 7, with the better destination working again.

### What else was tried, with nothing found

- 100,000 random runs with crashes, cuts, mutes, audiences, lost and repeated signals and up to a second of jitter, for one meeting and several. None panicked or broke the audit.
- 40,000 with only lost or repeated signals, controller crashes and a cut between the controller and the source, and with every stream on time at the start. None missed a packet.
- 6,000 whose faults all end, and 3,000 of 17 to 45 people with an audience. Everyone moved whenever `plan` said that they could. The slowest took 6 seconds.
- 10,000 plans against a separate search of every order and assignment. The number who can move always agreed.
- Names in other scripts, clashing names, repeated keys, a file that's empty, cut short or given twice, and the largest rates and times. An all-hands of 1,000 is planned in 9 seconds.

## 2027-01-08, second review, at 77e10a1

Two more bugs, both of minutes where seconds would do. No new wrong answer was found. The code hasn't changed, so bugs 1 and 2 are still open.

### Bug 3: one person who's far from a spare relay makes `plan` take minutes

**Input:** `tmp/main plan` on what this prints. It has 100 classes of 20, who each watch their teacher. Everyone can go to a, and one student in each class is too far from the spares, b and c.

```python
import json
def person(m, i):
    far = 450 if i == 19 else 15
    return {"name": f"m{m}p{i}", "kbps": 500, "watches": [f"m{m}p0"] if i else [],
            "delay_ms": {"old": 15, "a": 15, "b": far, "c": far}}
print(json.dumps({"source": "old",
  "destinations": [{"name": d, "bridge_kbps": 100000, "bridge_ms": 10} for d in "abc"],
  "meetings": [{"name": f"m{m}", "participants": [person(m, i) for i in range(20)]}
               for m in range(100)]}))
```

**Right answer:** `2000 of 2000 can move from old.`, within seconds. With 15 in place of 450, or with no link from that student to b and c, the very same report takes 0.02 s, and `run` takes 2 s without those links. README.md's "Size" has a run of 5,000 people in 30 s, and warns of nothing like this.

**What it did:** it printed that after 161 s, and `run` took as long. One such class takes 1 to 2 s. Spares that are near but too small do it too: 50 classes take a minute with `"capacity_kbps": 8000` on b and c.

### Bug 4: running an all-hands of 1,000 takes five minutes

**Input:** `tmp/main run` on what this prints. It's the ticket's all-hands with 1,000 people, and just enough time for them all to move.

```python
import json
print(json.dumps({"source": "old", "duration_ms": 310000,
  "destinations": [{"name": "new", "bridge_kbps": 8000, "bridge_ms": 10}],
  "participants": [{"name": f"p{i}", "kbps": 800, "delay_ms": {"old": 15, "new": 15}}
                   for i in range(1000)],
  "mutes": [{"who": f"p{i}", "muted_by": "host", "at_ms": 0} for i in range(2, 1000)]}))
```

**Right answer:** `1000 of 1000 moved from old to new.`, in about 16 s. It plays 32 million packets, and README.md says that "simulating takes about half a second for each million packets played". If each person's `watches` is edited by hand to name only the two speakers, it plays 31 million in 9 s.

**What it did:** it printed that after 285 s, and 312 s on a second try. With 400 people it takes 21 s, against 1.5 s with `watches` edited.

### For the owner to decide

Each of these was seen, follows the rules in NOTES.md, and isn't in the first review's list. People send 500 kbps and have 15 ms links, unless a line says otherwise.

- **Once the emptied source is shut down, a spare is never used.** Crash old at 2 s, after everyone has moved, and new at 5 s. Everyone is silent to the end, beside a working spare that they all have links to. README.md's "Limits" doesn't say this.
- **One crashed client keeps other meetings from an idle spare.** Give new and spare 500 kbps bridges, have two meetings of two, and crash the second person of the first from 0 ms. The second meeting "is waiting for standup to free the bridge" to the end, and nothing ever goes to spare.
- **A meeting that can't move keeps an empty destination from one that can.** Give new a capacity of 1,000 kbps, have two meetings of two, and crash both people of the first from 0 ms. After ten minutes 0 of 4 have moved, and the reason is "no destination has room for sales", though nobody has ever arrived there. It doesn't name who's in the way, which rule 15 might be read to ask.
- **Two meetings that keep failing can starve a larger one.** On a 1,000 kbps bridge, list four meetings of two: A, D, B, and C at 1,000 kbps each. Crash everyone in A and B from 0 ms. Those two free their shares every 3.2 s, but never together, so C hasn't begun after ten minutes.
- **Someone can be moved over a bridge that was cut seconds ago, with no repeated signal.** In the first review's scenario, crash ann from 0 to 2.5 s and cut the bridge at 200 ms. At 2.750s she leaves old, where she could hear bo, and she isn't back until 3.650s. README.md names this gap, but only gives repeats as its example.
- **The audience is heard at the start, with nothing broken.** The ticket has them muted "before the meeting starts", but their mute takes `control_ms` to arrive. With the defaults, everyone plays one packet of each of them. With `"control_ms": 300`, it's 300 ms of each.
- **Cutting only the controller from the destination refills the source.** With that link cut at 2 s, everyone who had moved is taken back from a relay that's serving them well. They miss no packet.

### What else was tried, with nothing found

- 20,000 random runs of 90 s with faults that may never end, for one meeting and several. None went back and forth for good, or stalled with "ran out of time". Each reason was checked against the faults, and the ten odd ones that I read follow NOTES.md.
- 8,000 runs with no faults against their plans: the count, the exit code, the order, the reasons, a meeting's destination and a lone meeting's peaks. Five peaks differed. In the one that I traced, two streams never crossed at the same time.
- 40,000 runs with short mutes during moves, a destination or a bridge that starts dead and comes back, or the controller cut from a client or a destination, most with lost or repeated signals. None missed a packet. Without mutes, played and missed always added up to all that was watched.
- 1,500 scenarios of 11 to 25 meetings with tight capacities. `run` never moved fewer than `plan`, or lost its caveat.
- 200 meetings made of 4 to 8 breakout rooms, on a bridge that just fits each room alone. Everyone could always move. 80 runs of 17 to 40 people with a crashed speaker and a tight bridge each took under a second, and 300 meetings with 50 destinations took 3.
- Names with joiners and combining marks, a byte order mark, numbers in the wrong form, the extreme seeds, a folder, a link, and a report piped back in.
