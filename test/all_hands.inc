# The scripts in this folder share this. It has no #! line, so it isn't run as one of them.

# Prints a meeting of $1 people, with these fields for the scenario ($2) and for the destination
# ($3). All but two have a mute with these fields ($4), or else are in the audience.
all_hands() {
  mute_fields=${4:-'"muted_by": "host", "at_ms": 0'}
  awk -v people="$1" -v scenario="$2" -v destination="$3" -v mute="$mute_fields" 'BEGIN {
    print "{\"source\": \"old\", " scenario ","
    print "\"destinations\": [{\"name\": \"new\", \"bridge_ms\": 10, " destination "}],"
    print "\"participants\": ["
    for (i = 0; i < people; i++) {
      printf "%s{\"name\": \"p%d\", \"kbps\": 800,", (i ? "," : ""), i
      print "\"delay_ms\": {\"old\": 15, \"new\": 15}}"
    }
    print "], \"mutes\": ["
    for (i = 2; i < people; i++) printf "%s{\"who\": \"p%d\", %s}\n", (i > 2 ? "," : ""), i, mute
    print "]}"
  }'
}
