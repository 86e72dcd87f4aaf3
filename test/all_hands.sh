#!/bin/sh
# Times the built program, $PROGRAM, on meetings in which nearly everyone is muted.
set -eu
. "$(dirname "$0")/all_hands.inc"

# A thousand people, with just enough time for them all to move.
all_hands 1000 '"duration_ms": 310000' '"bridge_kbps": 8000' > thousand.json
timeout 100 "$PROGRAM" run thousand.json > out
grep -F '1000 of 1000 moved from old to new.' out
grep -F '(31,926,042 packets played, 0 missed)' out

# However a stream is silenced, watching it costs next to nothing. So each run takes about as long
# as one in which everyone watches only the two speakers, on any machine.
for mute in '"host", "at_ms": 0' '"host", "at_ms": 1' '"participant", "at_ms": 0'; do
  all_hands 500 '"duration_ms": 160000' '"bridge_kbps": 400000' "\"muted_by\": $mute" \
    > everyone.json
  sed -e 's/"name": "p0",/& "watches": ["p1"],/; t' -e 's/"name": "p1",/& "watches": ["p0"],/; t' \
    -e 's/"name": "p[0-9]*",/& "watches": ["p0", "p1"],/' everyone.json > speakers.json

  start=$(date +%s)
  "$PROGRAM" run speakers.json > out
  limit=$((3 * ($(date +%s) - start) + 8))
  timeout "$limit" "$PROGRAM" run everyone.json > out || {
    echo "muted by $mute: exit code $?, with $limit s to run"
    exit 1
  }

  grep -F ' packets played, 0 missed)' out
done
