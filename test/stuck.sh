#!/bin/sh
# A cell that's stuck logs one line over and over. $PROGRAM should take about a second for each log.
set -eu

for event in transfer; do
  awk -v event="$event" 'BEGIN {
    print "time,cell,number,event,peer_cell,peer_number"
    for (i = 0; i < 500000; i++)
      printf "2027-01-07T%02d:%02d:%02d.%dZ,A,1,%s,B,2\n",
        i / 36000, i / 600 % 60, i / 10 % 60, i % 10, event
  }' > stuck.csv

  timeout 30 "$PROGRAM" stuck.csv > out || { echo "$event: exit code $?"; exit 1; }
  grep -q '^1 handover attempt, and 0 drops' out
done
