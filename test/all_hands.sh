#!/bin/sh
# Times the built program, $PROGRAM, on meetings in which nearly everyone is muted.
set -eu

# Prints a meeting of $1 people that lasts $2 ms, with a bridge of $3 kbps. All but two have a mute
# with these fields ($4).
all_hands() {
  awk -v people="$1" -v duration="$2" -v bridge="$3" -v mute="$4" 'BEGIN {
    print "{\"source\": \"old\", \"duration_ms\": " duration ","
    print "\"destinations\": [{\"name\": \"new\", \"bridge_ms\": 10, \"bridge_kbps\": " bridge "}],"
    print "\"participants\": ["
    for (i = 0; i < people; i++) {
      printf "%s{\"name\": \"p%d\", \"kbps\": 800,", (i ? "," : ""), i
      print "\"delay_ms\": {\"old\": 15, \"new\": 15}}"
    }
    print "], \"mutes\": ["
    for (i = 2; i < people; i++) printf "%s{\"who\": \"p%d\", %s}\n", (i > 2 ? "," : ""), i, mute
    print "]}"
  }'
}

# A thousand people, with just enough time for them all to move.
all_hands 1000 310000 8000 '"muted_by": "host", "at_ms": 0' > thousand.json
timeout 100 "$PROGRAM" run thousand.json > out
grep -F '1000 of 1000 moved from old to new.' out
grep -F '(31,926,042 packets played, 0 missed)' out

# However a stream is silenced, watching it costs next to nothing. So each run takes about as long
# as one in which everyone watches only the two speakers, on any machine.
for mute in '"host", "at_ms": 0' '"host", "at_ms": 1' '"participant", "at_ms": 0'; do
  all_hands 500 160000 400000 "\"muted_by\": $mute" > everyone.json
  sed -e 's/"name": "p0",/& "watches": ["p1"],/; t' -e 's/"name": "p1",/& "watches": ["p0"],/; t' \
    -e 's/"name": "p[0-9]*",/& "watches": ["p0", "p1"],/' everyone.json > speakers.json

  start=$(date +%s)
  "$PROGRAM" run speakers.json > out
  limit=$((3 * ($(date +%s) - start) + 8))
  timeout "$limit" "$PROGRAM" run everyone.json > out || {
    echo "muted by $mute: exit code $?, with $limit s to run"
    exit 1
  }

  grep -F ' packets played, 0 missed)' out
done
