#!/bin/sh
# A cell that's stuck logs one line over and over. $PROGRAM should take about a second for each log.
set -eu
log_awk=$(cat "$(dirname "$0")/log.awk")

# Takes the event, and how many attempts and drops it should give.
check() {
  awk -v event="$1" "$log_awk"'
    BEGIN { for (i = 0; i < 500000; i++) put(i * 100, "A,1," event ",B,2") }' > stuck.csv

  timeout 30 "$PROGRAM" stuck.csv > out || { echo "$1: exit code $?"; exit 1; }
  grep -Eq "^$2 handover attempts?, and $3 drops? " out || { echo "$1: $(head -1 out)"; exit 1; }
}

check connect 0 0
check prepare 500,000 0
check admit 45,455 0  # One in eleven is more than a second after the last that counted.
check reject 45,455 0
check cancel 45,455 0
check complete 45,455 0
check failure 0 1
check reconnect 0 45,455
check release 0 0
check transfer 1 0
