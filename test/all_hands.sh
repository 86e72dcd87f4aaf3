#!/bin/sh
# Times the built program, $PROGRAM, on meetings in which nearly everyone is muted.
set -eu

# Prints a meeting of $1 people that lasts $2 ms, with a bridge of $3 kbps. All but two have a mute
# with these fields ($4).
all_hands() {
  awk -v people="$1" -v duration="$2" -v bridge="$3" -v mute="$4" 'BEGIN {
    print "{\"source\": \"old\", \"duration_ms\": " duration ","
    print "\"destinations\": [{\"name\": \"new\", \"bridge_ms\": 10, \"bridge_kbps\": " bridge "}],"
    print "\"participants\": ["
    for (i = 0; i < people; i++) {
      printf "%s{\"name\": \"p%d\", \"kbps\": 800,", (i ? "," : ""), i
      print "\"delay_ms\": {\"old\": 15, \"new\": 15}}"
    }
    print "], \"mutes\": ["
    for (i = 2; i < people; i++) printf "%s{\"who\": \"p%d\", %s}\n", (i > 2 ? "," : ""), i, mute
    print "]}"
  }'
}

# A thousand people, with just enough time for them all to move.
all_hands 1000 310000 8000 '"muted_by": "host", "at_ms": 0' > thousand.json
timeout 100 "$PROGRAM" run thousand.json > out
grep -F '1000 of 1000 moved from old to new.' out
grep -F '(31,926,042 packets played, 0 missed)' out
