# Reviews

## 2027-01-08, at 37126df

Two bugs. Both use this scenario, with the fields that each one gives added, and `tmp/main run FILE`:

```json
{
  "source": "old",
  "destinations": [{"name": "new", "bridge_kbps": 2000, "bridge_ms": 10}],
  "participants": [
    {"name": "ann", "kbps": 500, "delay_ms": {"old": 15, "new": 15}},
    {"name": "bo", "kbps": 500, "delay_ms": {"old": 15, "new": 15}}
  ]
}
```

### Bug 1: a repeated signal closes a working path after the new one has died

**Input:** `"cuts": [{"between": ["ann", "new"], "at_ms": 200}], "network": {"signal_repeat_percent": 5}`

**Right answer:** ann stays on old, nobody misses a packet, and the exit code is 1, as happens without repeats. README.md says that the controller waits, and "the client's next confirmation closes that path". Once her link is cut ann confirms nothing more, and a late copy of an earlier signal says nothing about the new path.

**What it did:** `1.609s  ann is confirmed, and leaves old`, 1.4 seconds after the cut. She and bo hear nothing of each other for the rest of the run. It prints `2 of 2 moved` and exits with 0. This isn't README.md's limit on losing a link *after* a move: she lost it before, while her old path worked.

About one seed in ten does this, and nine in ten at 100 percent. With `"crashes": [{"node": "new", "at_ms": 200}]` in place of the cut, at 100 percent, she's moved onto the crashed relay at 0.563s, and 278 packets are missed. Without repeats, none is.

### Bug 2: the report leaves out the gaps of a speaker who crashed while muted

**Input:** `"mutes": [{"who": "ann", "muted_by": "host", "at_ms": 1000, "for_ms": 1000}], "crashes": [{"node": "ann", "at_ms": 1500}]`

**Right answer:** bo has a gap of about 27.6 s of ann, from 2.000s. NOTES.md counts packets that weren't played "for any reason but a mute, including a crash of the speaker". The host lifts the mute at 2 s, with the controller running, and from then on the reason is her crash.

**What it did:** the timeline has `2.000s  the host unmutes ann`, bo plays nothing more of her, and the Gaps table has no row for bo. The total is 1,380 packets short. With the crash at 900 ms, just before the mute, it does print bo's `27.6s of ann, from 2.000s`. A cut between ann and new at 1500 ms hides bo's gap in the same way.

### For the owner to decide

Each of these was seen. All but the first are named in README.md or NOTES.md.

- **The host's mute can fail to arrive, with no warning.** Give ann no link to new, and cut the controller from old at 1.5 s. A mute at 2 s then never reaches her, and those on old hear her to the end, though the bridge works. If she was muted before the cut, she stays silent after `the host unmutes ann`, and the report says `0 missed`. Even the audience is heard throughout if the controller is down from 0 ms.
- **An audience that's unmuted for questions frees nothing** (the open question in NOTES.md). With `"for_ms": 25000` on each mute in examples/allhands.json, 0 of 12 move. With the mutes as they are, all 12 have moved by 3.6 s.
- **Exit code 0 doesn't mean that everyone is connected.** Cut ann from new at 1 s, after her move, and she's cut off for good, though old still works.
- **One crashed client can keep the source from ever emptying.** If ann and new both crash after her move, the others wait for her to leave it, beside a working spare.
- **One stuck meeting can keep another on a dead relay.** With a bridge of one share, a meeting that had arrived stayed on its crashed destination, silent for the last 25 s, because a meeting of two crashed clients held the share.
- **A spare isn't tried for someone whose link to the destination is cut.** They're retried to the end, though the spare could take everyone.
- **The bridge's limit keeps people on a dead source,** where they hear nothing, though nothing would cross the bridge.
- **After an outage, `run` can settle for far fewer than `plan`:** 2 of 7 in place of 6 of 7, with the better destination working again.

### What else was tried, with nothing found

- 100,000 random runs with crashes, cuts, mutes, audiences, lost and repeated signals and up to a second of jitter, for one meeting and several. None panicked or broke the audit.
- 40,000 with only lost or repeated signals, controller crashes and a cut between the controller and the source, and with every stream on time at the start. None missed a packet.
- 6,000 whose faults all end, and 3,000 of 17 to 45 people with an audience. Everyone moved whenever `plan` said that they could. The slowest took 6 seconds.
- 10,000 plans against a separate search of every order and assignment. The number who can move always agreed.
- Names in other scripts, clashing names, repeated keys, a file that's empty, cut short or given twice, and the largest rates and times. An all-hands of 1,000 is planned in 9 seconds.
