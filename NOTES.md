# Notes

## Open questions
- **Should anyone move if not everyone can?** As many as possible do, and the bridge stays up for the rest. Nobody is dropped to empty the relay, even a client that has crashed for good.
- **Whose mute is meant?** Both a participant's own and the host's. They're separate, and neither lifts the other.
- **Which bandwidth limits are meant?** The bridge's, which applies to each direction separately, and what a destination can send to its clients. A client's own link is taken to carry two paths while it moves.

## Rules that must always hold
1. Nobody plays the same numbered packet twice.
2. Nobody receives their own stream.
3. A mute survives every move.
4. A step that would overload the bridge is never started.
5. The old path closes only after the new one is confirmed.
6. People move one at a time, and a move costs nobody a packet, even if signals are lost or the controller crashes.
