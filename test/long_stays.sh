#!/bin/sh
# A cell keeps changing two phones' numbers, for a million lines. $PROGRAM should take a few seconds.
set -eu
log_awk=$(cat "$(dirname "$0")/log.awk")
rounds=110000

awk -v rounds="$rounds" "$log_awk"'
  function offer(t, cell, before, after) {
    put(t, cell "," before ",prepare," cell ",")
    put(t + 10, cell "," after ",admit," cell "," before)
    put(t + 20, cell "," before ",transfer," cell "," after)
  }
  BEGIN {
    put(0, "B,0,admit,A,1");  put(50, "B,0,complete,,");  put(0, "C,0,connect,,")
    for (i = 1; i <= rounds; i++) {
      t = i * 1000
      # One stay that goes back and forth between two numbers.
      offer(t, "B", 1 - i % 2, i % 2)
      put(t + 60, "B," i % 2 ",complete,,");  put(t + 70, "B," (1 - i % 2) ",release,,")
      # One connection that takes none of its new numbers, though reconnections name them all.
      offer(t, "C", 0, i)
      put(t + 300, "D," i ",reconnect,C," i)
    }
    put(t + 500, "B," rounds % 2 ",failure,,");  put(t + 800, "A,2,reconnect,B," rounds % 2)
  }' > stays.csv

# With so long a window, the last drop still counts for the first handover.
timeout 30 "$PROGRAM" stays.csv --episodes --early 100h > out
[ "$(grep -c ',attempt,A,B,too_early,' out)" -eq 1 ]
[ "$(grep -c ',attempt,B,B,succeeded,' out)" -eq $rounds ]
[ "$(grep -c ',attempt,C,C,unknown,no_completion,' out)" -eq $((rounds - 1)) ]
[ "$(grep -c ',attempt,C,C,interrupted,' out)" -eq 1 ]
