#!/bin/sh
# Runs the built program, $PROGRAM, on meetings that are too large for the other tests.
set -eu
. "$(dirname "$0")/all_hands.inc"

# Prints a meeting of $1 people in breakout rooms of $2, with these fields ($3) for the destination.
meeting() {
  awk -v people="$1" -v room="$2" -v destination="$3" 'BEGIN {
    print "{\"source\": \"old\", \"duration_ms\": 150000,"
    print "\"destinations\": [{\"name\": \"new\", \"bridge_ms\": 30, " destination "}],"
    print "\"network\": {\"jitter_ms\": 10, \"signal_loss_percent\": 10},"
    print "\"crashes\": [{\"node\": \"controller\", \"at_ms\": 5000, \"for_ms\": 2000}],"
    print "\"participants\": ["
    rooms = people / room
    for (i = 0; i < people; i++) {
      watches = ""
      for (j = i % rooms; j < people; j += rooms)
        if (j != i) watches = watches (watches == "" ? "" : ", ") "\"p" j "\""
      printf "%s{\"name\": \"p%d\", \"kbps\": 100, \"watches\": [%s],", (i ? "," : ""), i, watches
      printf "\"delay_ms\": {\"old\": %d, \"new\": %d}}\n", i % 50, i % 37
    }
    print "]}"
  }'
}

# Prints $1 meetings of five, for two destinations with these fields ($2).
meetings() {
  awk -v count="$1" -v destination="$2" 'BEGIN {
    print "{\"source\": \"old\", \"destinations\": ["
    print "{\"name\": \"a\", \"bridge_ms\": 10, " destination "},"
    print "{\"name\": \"b\", \"bridge_ms\": 20, " destination "}],"
    print "\"network\": {\"jitter_ms\": 5, \"signal_loss_percent\": 5},"
    print "\"crashes\": [{\"node\": \"controller\", \"at_ms\": 5000, \"for_ms\": 1000}],"
    print "\"meetings\": ["
    for (m = 0; m < count; m++) {
      printf "%s{\"name\": \"m%d\", \"participants\": [", (m ? "," : ""), m
      for (i = 0; i < 5; i++) {
        printf "%s{\"name\": \"p%d\", \"kbps\": %d,", (i ? "," : ""), 5 * m + i, 100 + m % 4 * 100
        print "\"delay_ms\": {\"old\": 15, \"a\": 15, \"b\": 18}}"
      }
      print "]}"
    }
    print "]}"
  }'
}

# Prints 100 classes of 20, who watch their teacher. One student in each is $1 ms from the spares,
# which have these fields ($2).
classes() {
  awk -v far="$1" -v spare="$2" 'BEGIN {
    print "{\"source\": \"old\", \"destinations\": ["
    print "{\"name\": \"a\", \"bridge_ms\": 10, \"bridge_kbps\": 100000},"
    print "{\"name\": \"b\", \"bridge_ms\": 10, " spare "},"
    print "{\"name\": \"c\", \"bridge_ms\": 10, " spare "}], \"meetings\": ["
    for (m = 0; m < 100; m++) {
      printf "%s{\"name\": \"m%d\", \"participants\": [", (m ? "," : ""), m
      for (i = 0; i < 20; i++) {
        delay = i == 19 ? far : 15
        printf "%s{\"name\": \"m%dp%d\", \"kbps\": 500,", (i ? "," : ""), m, i
        printf "\"watches\": [%s],", (i ? "\"m" m "p0\"" : "")
        printf "\"delay_ms\": {\"old\": 15, \"a\": 15, \"b\": %d, \"c\": %d}}\n", delay, delay
      }
      print "]}"
    }
    print "]}"
  }'
}

expect_text() {
  grep -qF -- "$1" out || { echo "expected '$1', but got: $(cat out)"; exit 1; }
}

# 200 people cross a bridge that's only wide enough for one room, and miss nothing.
meeting 200 4 '"bridge_kbps": 300' > rooms.json
"$PROGRAM" run rooms.json > out
expect_text '200 of 200 moved from old to new.'
expect_text '(4,488,000 packets played, 0 missed)'

# The largest search that's promised to be complete: all but one of 16 people fit.
code=0
meeting 16 16 '"bridge_kbps": 1500, "capacity_kbps": 22500' | "$PROGRAM" plan - > out || code=$?
[ "$code" = 1 ]
expect_text '15 of 16 can move from old to new.'
if grep -F 'Not every order was tried' out; then exit 1; fi

# A hundred meetings need both destinations, take turns on the bridges, and miss nothing.
meetings 100 '"bridge_kbps": 10000, "capacity_kbps": 250000' > meetings.json
"$PROGRAM" run meetings.json > out
expect_text '500 of 500 moved from old.'
expect_text '(2,960,000 packets played, 0 missed)'

# With too little room for them, both reports say that the search stopped early.
meetings 100 '"bridge_kbps": 10000, "capacity_kbps": 150000' > meetings.json
for command in plan run; do
  code=0
  "$PROGRAM" "$command" meetings.json > out || code=$?
  [ "$code" = 1 ]
  expect_text '375 of 500 '
  expect_text 'Not every order was tried'
done

# A hundred people move with just enough bridge and room for their two speakers, and miss nothing.
all_hands 100 '"duration_ms": 60000, "network": {"jitter_ms": 5, "signal_loss_percent": 10}' \
  '"bridge_kbps": 1600, "capacity_kbps": 158400' > all_hands.json
"$PROGRAM" run all_hands.json > out
expect_text '100 of 100 moved from old to new.'
expect_text ' packets played, 0 missed)'

# Spares that are too far or too small hold up neither report, and don't change it.
classes 15 '"bridge_kbps": 100000' > near.json
classes 450 '"bridge_kbps": 100000' > far.json
classes 15 '"bridge_kbps": 100000, "capacity_kbps": 8000' > small.json
for command in plan run; do
  "$PROGRAM" "$command" near.json > out
  expect_text '2000 of 2000 '
  for file in far.json small.json; do
    timeout 30 "$PROGRAM" "$command" "$file" | cmp - out
  done
done

# If a class has only those spares, both reports still say that their searches stopped early.
sed '/"m0p19"/s/"a": 15,//' far.json > stuck.json
for command in plan run; do
  code=0
  timeout 60 "$PROGRAM" "$command" stuck.json > out || code=$?
  [ "$code" = 1 ]
  expect_text '1980 of 2000 '
  expect_text 'Not every order was tried'
done

# A report that can't be written isn't a success.
code=0
meeting 2 2 '"bridge_kbps": 100' | "$PROGRAM" plan - > /dev/full 2> out || code=$?
[ "$code" = 3 ]
expect_text 'output was lost'
